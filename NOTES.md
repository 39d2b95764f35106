# Notes

## Open questions
None.

## Rules that must always hold
1. Where closures overlap, no reef, seagrass or lost catch is counted twice.
2. A group is affected where the place, the month and the gear all match, and nowhere else.
3. A group that's left with no grounds in some month is always named, with the months, on the
   opening notice too. Those are exactly the months that show 100%.
4. The words that are read aloud describe the same water, months and gear that the bars count.
5. The meeting's proposals and its limit are never lost or changed without the facilitator being
   told. A key held with Alt never changes them.
6. A closure that was saved with all gear stays closed to all gear until she changes it, and no
   other closure covers new gear.
7. A corrected map never changes a saved proposal's edges or gear without her being told which
   proposal, and why. Nor does a group of the last save go missing without her being told. README.md
   says what an older file can't tell.
8. Any group that's over the limit is named in the words and the comparison, with exactly those
   months, and no other group is.
9. Changing the limit never changes a proposal or a figure.
10. The printed sheet says just what the words screen says of each proposal, and leaves no proposal
    out.
11. Printing never makes or changes a file.
12. However small the map is drawn, no reef and no closed water is drawn as plain open water.
13. Groups' bars that are left out beside the map are counted, if there's even one row there.

## Other rules that a user would notice
**Closures**
- Every landmark on the map counts as visible from any boat.
- A sight line carries on past both landmarks, and across land. So a closure takes in water behind a
  headland too, unless another edge cuts that off.
- A square is in a closure if its middle is. One whose middle is exactly on a sight line is closed.
  But an edge can't be fixed if it leaves its closure with no water, or with only such squares.
- A new closure covers all year and all gear. One with no months or no gear closes nothing.
- Ticks for months and gear are saved as they're made. Esc saves them as they were before, and
  leaves none of them to undo.

**Figures**
- Protection is shown both ways: habitat under any closure at all, and the part of that which is
  closed all year to all gear.
- A ground's catch is spread evenly over its squares. A place's paint on land is ignored.
- A group's share, of a year or of a month, is the part of its own catch that came from closed
  water. Nothing is assumed about where it would fish instead. The loss from each ground is rounded
  up to a gram, but not to its whole catch while any of it is open.
- In a month when a group doesn't fish, it isn't stranded.
- A share that's within 1% of none or all, without being either, shows as <1% or >99%. In rounding
  any other, a half goes up.
- The bars, and who gives up the most, go by the yearly share. The sentences on the worst months,
  and every list of who's over the limit, go by the worst figure shown. The highest comes first, and
  ties stay in the map's order.

**The limit**
- It's compared with the figure shown, so 50% isn't over 50, <1% is never over, and >99% always is.
- It may be typed with spaces around it or with a % sign, and spaces alone count as an empty answer.
  An answer that's refused stays there to be corrected. Setting the same limit is no change.
- Its row below the map follows an unfixed edge and the ticks. It names the first groups, as many as
  fit whole, and counts the rest.

**The screen**
- Stranded groups are named in a banner on every screen, for each proposal that's on that screen.
  The opening notice's banner covers the proposals that it names, and the one in the title. If the
  names need more than half of the screen, the banner turns a page every 4 seconds.
- A group's name is never cut: if it doesn't fit beside its bar or its months, it goes above them,
  and the heading above the map takes more rows from the map. A proposal's name is cut only if it
  needs more than the title's row, or than five rows of the comparison.
- The comparison goes by pages, and fills a short last page with the proposals just before it.
- Where rows are short, they give way like this:
  - The list of edges gives up rows to a message before the map does. So at 80 by 24 or more, the
    practice map keeps its place and its scale unless the banner's height changes. Only NOT SAVED,
    or a message of several rows, can need more room than that leaves.
  - What's below the map is cut short only to leave room for the map's heading and the count of the
    bars that are left out.
  - Beside the map, rows go first to that count, then to who gives up the most, then to the groups'
    heading, the habitat and the groups' bars. Who gives up the most is said whole or not at all,
    and a long list of groups that tie for it is counted. The habitat loses its key first, then the
    seagrass, and then the reef. The bars that are left out are those of the groups that lose least.
    The comparison and the words have them all.
- Esc twice at once is Alt-Esc, and does nothing. Keys that are pressed while the program is busy
  with a very large map reach it together, so an Esc among them is read as Alt for the next.

**The map's picture**
- A character spans the squares whose middles are in it. It shows a ground if any of those is in it,
  or the square under its own middle is, and shows it as lost if any such square is lost.
- Closed habitat is hatched on every other character, and always where no closed character is beside
  it, so that it shows without color.
- A landmark whose character is taken is drawn in the nearest free one of its row, if there is one.
  A double-width mark is given just one column too, which is why its neighbor can hide it.

**Files**
- The opening notice gives each proposal's position with its name, since blank or repeated names
  still load. Groups that are gone are in their old order. Only Enter, Esc and `q` leave it.
- Any save records the map for every proposal, even that of a change which is then taken back.
- A proposals file that's refused is left alone. One with a limit that isn't from 1 to 99 is
  refused, and one that lists no proposals opens and prints with a blank Proposal 1.
- If a save fails, or finds that another program has changed the proposals file, the screen says NOT
  SAVED and the meeting goes on. If anything is still unsaved at the end, the exit code is 1.
- A run that has saved anything looks at the file again every 2 seconds, and as it ends. If the file
  is gone, it's saved again. If another program has changed it, it's left alone, and the proposals
  count as unsaved. A run that only looked doesn't put back a file that's removed.
- `--print` exits with 0 even if it has a notice to give. If the sheet can't all be written, it says
  why, and the exit code is 1.
- A name is printed as the screen draws it: a tab becomes spaces, a line break starts a new line
  (except in the title), a direction mark is left out, and any other control character is `?`.
