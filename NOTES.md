# Notes

## Open questions
- **If the only gear that a closure spares is taken off the map, is it then closed to "all gear"?**
  It's read out so, since it covers all that the map has. But it was saved with only some gear, so
  until a change is saved, it won't cover gear that's added later. This falls short of rule 7. The
  file can't tell that case from the spared gear being renamed, where a ban would be wrong.

## Rules that must always hold
1. Where closures overlap, no reef or seagrass is counted twice.
2. Where closures overlap, no lost catch is counted twice.
3. A group is affected where the place, the month and the gear all match, and nowhere else.
4. A group that's left with no grounds in some month is always named, with the months, on the
   opening notice too.
5. The words that are read aloud describe the same water, months and gear that the bars count.
6. The meeting's proposals are never lost or changed without the facilitator being told.
7. A closure that was read out as closed to all gear stays closed to all gear until she changes it.
8. A saved proposal's edges and gear never change with the map without her being told which
   proposal, and why.

## Other rules that a user would notice
- Nobody is stranded in a month when they don't fish anyway.
- Protection is shown both ways: habitat under any closure at all, and the part of that which is
  closed all year to all gear.
- Every landmark on the map counts as visible from any boat.
- A square is in a closure if its middle is. One whose middle is exactly on a sight line is closed.
- A sight line carries on past both landmarks, and across land. So a closure takes in water behind a
  headland too, unless another edge cuts that off.
- A ground's catch is spread evenly over its squares, and is the same in each of its months. A
  place's paint on land is ignored.
- A group's share is the part of its own yearly catch that came from closed water. Nothing is
  assumed about where it would fish instead. The loss from each ground is rounded up to a gram, but
  not to its whole catch while any of it is open.
- Who gives up the most goes by that share, not by weight. Groups that show the same percentage are
  all named. Bars with exactly the same share stay in the map's order.
- 0% and 100% mean none and all. Anything else within 1% of them shows as <1% or >99%. Other
  shares go to the nearest percent, and a half rounds up.
- A new closure covers all year and all gear. One with no months or no gear closes nothing.
- An edge can't be fixed if it leaves its closure with no water, or only with squares whose middles
  are exactly on its edges.
- Stranded groups are named in a banner on every screen, for each proposal that's on that screen. If
  the names need more than half of it, the banner turns a page every 4 seconds.
- A group's name is never cut: if it doesn't fit beside its bar, it goes above it. A proposal's name
  is cut only if it needs more than the title's row, or than five rows of the comparison.
- The comparison goes by pages, and fills a short last page with the proposals just before it.
- If the groups' bars don't all fit beside the map, those that lose least are left out and counted,
  and a long list of groups that tie for giving up the most is counted too. The comparison and the
  words have them all.
- Where a character of the map spans several squares, it shows a ground if any of them is in it, and
  as lost if any of those is. Landmarks that would share a character are drawn side by side.
- Undo goes back as far as the start of this run.
- Ticks for months and gear are saved as they're made. Esc puts them back as they were at `t`, saves
  that, and leaves none of them to undo.
- Proposals refer to landmarks and gear by name, so they follow a landmark that's moved on the map.
  If a name that they use is gone, the program refuses to start, and leaves their file alone.
- The opening notice gives each proposal's position with its name, since blank or repeated names
  still load. Only Enter, Esc and `q` leave it. Its banner covers the proposals that it names, and
  the one in the title.
- Any save records the map for every proposal, even that of a change which is then taken back.
- If a save fails, or finds that another program has changed the proposals file, the screen says NOT
  SAVED and the meeting goes on. What's still unsaved at the end is printed, and the exit code is 1.
- A run that has saved anything looks at the file again every 2 seconds, and as it ends. If the file
  is gone, it's saved again. If another program has changed it, it's left alone, and the proposals
  count as unsaved.
- A run that only looked doesn't put back a proposals file that's removed.
