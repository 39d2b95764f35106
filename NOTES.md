# Notes

## Open questions
None.

## Rules that must always hold
1. Where closures overlap, no reef or seagrass is counted twice.
2. Where closures overlap, no lost catch is counted twice.
3. A group is affected where the place, the month and the gear all match, and nowhere else.
4. A group that's left with no grounds in some month is always named, with the months, on the
   opening notice too.
5. The words that are read aloud describe the same water, months and gear that the bars count.
6. The meeting's proposals and its limit are never lost or changed without the facilitator being
   told.
7. A closure that was saved with all gear stays closed to all gear until she changes it, and no
   other closure covers new gear.
8. A saved proposal's edges and gear never change with the map without her being told which
   proposal, and why.
9. Any group that's over the limit is named in the words and the comparison, with exactly those
   months, and no other group is.
10. A month shows 100% exactly when the group is named as having no grounds in it.
11. Changing the limit never changes a proposal or a figure.
12. The printed sheet says just what the words screen says of each proposal, and leaves no proposal
    out.
13. Printing never makes or changes a file.
14. A key held with Alt never changes a proposal or the limit.
15. A group that was on the map at the last save never goes missing without her being told.
16. However small the map is drawn, no reef and no closed water is drawn as plain open water.
17. Groups' bars that are left out beside the map are always counted.

## Other rules that a user would notice
- Nobody is stranded in a month when they don't fish anyway.
- Protection is shown both ways: habitat under any closure at all, and the part of that which is
  closed all year to all gear.
- Every landmark on the map counts as visible from any boat.
- A square is in a closure if its middle is. One whose middle is exactly on a sight line is closed.
- A sight line carries on past both landmarks, and across land. So a closure takes in water behind a
  headland too, unless another edge cuts that off.
- A ground's catch is spread evenly over its squares, and is the same in each of its months. A
  place's paint on land is ignored.
- A group's share is the part of its own yearly catch that came from closed water. Nothing is
  assumed about where it would fish instead. The loss from each ground is rounded up to a gram, but
  not to its whole catch while any of it is open.
- A month's share is counted and rounded in the same way, from that month's catch on all of the
  group's grounds. A group has no share in a month when it doesn't fish.
- Who gives up the most goes by the yearly share, not by weight. Groups that show the same
  percentage are all named. Bars with exactly the same share stay in the map's order.
- A group's worst months are all those that show its highest figure. A month is over the limit when
  the figure shown is above it, so 50% isn't over 50, <1% is never over, and >99% always is.
- The sentences on the worst months, and every list of who's over the limit, go by the worst figure
  shown, highest first. Ties stay in the map's order.
- The limit may be typed with spaces around it or with a % sign, and spaces alone count as an empty
  answer. An answer that's refused stays there to be corrected. Setting the same limit is no change.
- The limit forbids nothing, and never brings up the opening notice. If the file has a limit that
  isn't from 1 to 99, the program refuses to start, and leaves the file alone.
- The map's row on the limit follows an unfixed edge and the ticks. It names the first groups, as
  many as fit whole, and counts the rest.
- At 80 by 24 or more, the practice map keeps its place and its scale unless the banner's height
  changes. The list of edges gives up rows to a notice. Only NOT SAVED, or a notice of several
  rows, can need more room than that leaves.
- 0% and 100% mean none and all. Anything else within 1% of them shows as <1% or >99%. Other
  shares go to the nearest percent, and a half rounds up.
- A new closure covers all year and all gear. One with no months or no gear closes nothing.
- An edge can't be fixed if it leaves its closure with no water, or only with squares whose middles
  are exactly on its edges.
- Stranded groups are named in a banner on every screen, for each proposal that's on that screen. If
  the names need more than half of it, the banner turns a page every 4 seconds.
- A group's name is never cut: if it doesn't fit beside its bar or its months, it goes above them,
  and the heading above the map takes more rows from the map. A proposal's name is cut only if it
  needs more than the title's row, or than five rows of the comparison.
- The comparison goes by pages, and fills a short last page with the proposals just before it.
- If the groups' bars don't all fit beside the map, those that lose least are left out and counted,
  and a long list of groups that tie for giving up the most is counted too. The comparison and the
  words have them all.
- Where rows are short beside the map, they go first to that count, then to who gives up the most,
  which is said whole or not at all, then to the groups' heading, the habitat and the groups' bars.
  The habitat loses its key first, then the seagrass, and then the reef. What's below the map is cut
  short only to leave room for the count and the map's heading.
- Where a character of the map spans several squares, it shows a ground if any of them is in it, and
  as lost if any of those is. Landmarks that would share a character are drawn side by side.
- A character spans the squares whose middles are in it. Closed habitat is hatched on every other
  character, and always where no closed character is beside it, so that it shows without color.
- Esc twice at once is Alt-Esc, and does nothing. Keys that are pressed while the program is busy
  with a very large map reach it together, so an Esc among them is read as Alt for the next.
- Undo goes back as far as the start of this run.
- Ticks for months and gear are saved as they're made. Esc puts them back as they were at `t`, saves
  that, and leaves none of them to undo.
- Proposals refer to landmarks and gear by name, so they follow a landmark that's moved on the map.
  If a name that they use is gone, the program refuses to start, and leaves their file alone.
- The opening notice gives each proposal's position with its name, since blank or repeated names
  still load. Only Enter, Esc and `q` leave it. Its banner covers the proposals that it names, and
  the one in the title.
- Any save records the map for every proposal, even that of a change which is then taken back.
- If a save fails, or finds that another program has changed the proposals file, the screen says NOT
  SAVED and the meeting goes on. What's still unsaved at the end is printed, and the exit code is 1.
- A run that has saved anything looks at the file again every 2 seconds, and as it ends. If the file
  is gone, it's saved again. If another program has changed it, it's left alone, and the proposals
  count as unsaved.
- A run that only looked doesn't put back a proposals file that's removed.
- `--print` writes the opening notice's reasons to standard error, each with its proposal, so that
  rule 8 holds there too. Groups that are gone come first, in their old order, as on the notice.
  None of that is on the sheet, and the exit code is still 0.
- A file that lists no proposals prints as it opens, with a blank Proposal 1.
- A name is printed as the screen draws it: a tab becomes spaces, a line break starts a new line
  (except in the title), a direction mark is left out, and any other control character is `?`.
- If the sheet can't all be written, `--print` says why, and the exit code is 1.
