# Notes

## Open questions
- **Is a group "left with no grounds" in a month when it doesn't fish anyway?** We say no. It's
  named only for the months in which it has grounds and the proposal closes all of them.
- **Does a seasonal or single-gear closure "protect" habitat?** We show both readings: habitat under
  any closure at all, and the part of that which is closed all year to all gear.
- **Which landmarks can be seen from where?** The map doesn't say. Every landmark on it is taken to
  be visible from any boat, so list only those that are.
- **Should the facilitator be told when a corrected map changes a saved proposal?** She isn't. If a
  landmark is moved, its edges move, and a closure can even be left with no water. If gear is added,
  a closure that covered "all gear" no longer does. The bars and the words show the new state. To
  tell her, the proposals file would have to record the landmarks' places and the map's gear.
- **Should a run that has only looked put back a proposals file that's removed?** We say no, since
  it has made nothing and somebody may have moved the file on purpose. Any change saves it all.
- **Should a proposals file that's been edited by hand be held to the keys' rules?** It isn't. Blank
  or repeated names load, and so does a closure that has only the squares on its edges, which are
  counted. Refusing them would stop the meeting from starting.

## Rules that must always hold
1. Where closures overlap, no reef or seagrass is counted twice.
2. Where closures overlap, no lost catch is counted twice.
3. A group is affected where the place, the month and the gear all match, and nowhere else.
4. A group that's left with no grounds in some month is always named, with the months.
5. The words that are read aloud describe the same water, months and gear that the bars count.
6. The meeting's proposals are never lost or changed without the facilitator being told.
7. A closure that was read out as closed to all gear stays closed to all gear until she changes it.
8. A saved proposal's edges and gear never change with the map without her being told which
   proposal, and why.

## Other rules that a user would notice
- A square is in a closure if its middle is. One whose middle is exactly on a sight line is closed.
- A sight line carries on past both landmarks, and across land. So a closure takes in water behind a
  headland too, unless another edge cuts that off.
- A ground's catch is spread evenly over its squares, and is the same in each of its months. A
  place's paint on land is ignored.
- A group's share is the part of its own yearly catch that came from closed water. Nothing is
  assumed about where it would fish instead. The loss from each ground is rounded up to a gram, but
  not to its whole catch while any of it is open.
- Who gives up the most goes by that share, not by weight. Groups that show the same percentage are
  all named. Bars with exactly the same share stay in the map's order.
- 0% and 100% mean none and all. Anything else within 1% of them shows as <1% or >99%. Other
  shares go to the nearest percent, and a half rounds up.
- A new closure covers all year and all gear. One with no months or no gear closes nothing.
- An edge can't be fixed if it leaves its closure with no water, or only with squares whose middles
  are exactly on its edges.
- Stranded groups are named in a banner on every screen, for each proposal that's on that screen. If
  the names need more than half of it, the banner turns a page every 4 seconds.
- A group's name is never cut: if it doesn't fit beside its bar, it goes above it. A proposal's name
  is cut only if it needs more than the title's row, or than five rows of the comparison.
- The comparison goes by pages, and fills a short last page with the proposals just before it.
- If the groups' bars don't all fit beside the map, those that lose least are left out and counted,
  and a long list of groups that tie for giving up the most is counted too. The comparison and the
  words have them all.
- Where a character of the map spans several squares, it shows a ground if any of them is in it, and
  as lost if any of those is. Landmarks that would share a character are drawn side by side.
- Undo goes back as far as the start of this run.
- Ticks for months and gear are saved as they're made. Esc puts them back as they were at `t`, saves
  that, and leaves none of them to undo.
- Proposals refer to landmarks and gear by name, so they follow a landmark that's moved on the map.
  If a name that they use is gone, the program refuses to start, and leaves the proposals file alone.
- A closure that covered all of the map's gear at the last save covers gear that's added later too.
  One that covered only some gear keeps just that.
- The program opens on a notice if a saved proposal's edges use a landmark that's on another square
  than at the last save, it now covers a new kind of gear, or it has a closure whose water the keys
  would refuse. Such a closure still counts. The notice gives each such proposal's name and
  position, and why. Only Enter, Esc and `q` leave it, and reading it saves nothing. Its banner
  covers the proposals that it names, and the one in the title.
- If a save fails, or finds that another program has changed the proposals file, the screen says NOT
  SAVED and the meeting goes on. What's still unsaved at the end is printed, and the exit code is 1.
- A run that has saved anything looks at the file again every 2 seconds, and as it ends. If the file
  is gone, it's saved again. If another program has changed it, it's left alone, and the proposals
  count as unsaved.
