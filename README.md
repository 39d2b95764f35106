# Village Reserve Drawing Table

A full-screen terminal program for a village meeting. Draw no-fishing areas whose edges are sight
lines through pairs of landmarks, and see how much reef and seagrass each proposal protects, what
share of each group's catch it displaces, and whether it leaves anyone with nowhere to fish.

    stet build
    tmp/main maps/kelapa-bay.map proposals.json

The proposals are saved in the second file as they change, and are there the next time. The screen
fits in 80 by 24, and a larger one shows more of the map's detail.

Where one character spans several squares, it shows reef if any of them is reef, and otherwise
seagrass if any is. It's drawn as closed if any water in it is closed in the months shown. So a
small map overstates these areas. The bars and the words are exact.

## A first closure
1. Press `n`, then `a` and `f`. The edge snaps to the line through the mosque and the white cliff.
   The arrows move a pointer that it snaps to instead, and Space closes the other side.
2. Press Enter to fix it. A closure is all the water on the closed side of every one of its edges,
   so `e` adds another edge to cut it down. For a bent shape, overlap two closures.
3. Press `t` to tick the months and gear that it covers, and Enter when you're done. Esc puts them
   back as they were.
4. Press `d` to try a change on a copy, `c` to compare the proposals side by side, and `w` for the
   words to read aloud.

`g` shows a group's grounds, `s` goes through the months, `u` undoes, and `?` lists every key.

A key that's held with Alt does nothing, except that it may edit a name or a limit that's being
typed, as Alt-Backspace deletes a word. A terminal can't tell it from Esc and that key sent
together, so those are treated alike. Esc, and another key a quarter of a second later, are two
keys.

## The hardest months
The bars are yearly, and a small yearly share can hide a month with almost nothing left. `h` shows
the share of each month's catch that each group gives up, with `-` where it doesn't fish. The
comparison has each group's worst figure, and the words say which months show it.

`l` sets a limit on what anyone may lose in a month, from 1 to 99%, and an empty answer removes it.
One limit serves all the proposals. It's saved with them, and `u` undoes it. It forbids nothing: a
month whose figure is above it is marked `!` in the table, and its group is named below the map, in
the comparison and in the words. Earlier versions of the program can't read a file that has a limit.

## Printing the words
    tmp/main --print maps/kelapa-bay.map proposals.json > sheet.txt

`--print` writes a sheet to standard output, for a file or a printer: the map's title, and then each
proposal as `w` shows it, in the order of the comparison. It's plain text, and no line is wrapped.
It needs no terminal and changes no file, so it can be used while the meeting is still open.

It refuses the files that the program won't start with, and also a proposals file that doesn't
exist. If the map has been corrected, what the opening notice would say goes to standard error, so
it stays off the sheet. Read that before you pin the sheet up.

## Making a map
A map is a text file like this one. Lines that begin with `//` are comments.

    title: Cove
    gear: nets, traps
    chart:
      ##A##C
      **.*""
      **.*""
      ##B###
    landmark: A the mast
    landmark: B the rock
    landmark: C the palm
    places:
      ######
      aa.bbb
      aa.bbb
      ######
    group: Netters
    fishes: a; nets; Nov-Feb; 100
    fishes: a b; traps; May, Jul-Sep; 300

- `chart:` has an indented row of squares for each line, with north at the top. `#` is land, `.` is
  open water, `*` is reef and `"` is seagrass. Any other character is a landmark, on land.
- `places:` is a copy of the chart with fishing places painted over it in letters of your choice.
  Where places overlap, add another `places:`.
- `fishes:` gives one ground of the group above it: its places, the gear, the months (or
  `all year`), and the catch in kg in each of those months.

## Correcting a map
Edges follow their landmarks. A closure covers new gear only if it was saved with all gear. One that
was saved with only some keeps just that, even if the gear that it spared has since been taken off
the map, so that it's read out as "all gear". The program opens on a notice that names each proposal
concerned, with:
- each landmark that its edges use, and that's on another square than at the last save;
- each new kind of gear that it now covers;
- each closure that has no room for a boat, whose edges the keys would refuse. It still counts.

Before any proposal, the notice names each group that was on the map at the last save and is gone.
Groups go by name, so one that's renamed counts as gone. New groups, and changed grounds or catches,
bring no notice.

Enter or Esc goes on to the map. Reading the notice saves nothing, so a group that's gone, a moved
landmark or new gear is reported at every start until a change is saved. A closure with no room is
reported until it's mended or removed. If a landmark or gear that a proposal uses is gone, the
program won't start.

A proposals file from before this notice existed can't tell what the map was. Its closures keep just
the gear that they list, and only those with no room are reported. One from before groups were
recorded can't tell that a group is gone. So open an older file and save a change before you next
correct the map. Earlier versions of the program can't read it after that.

## What's proved
These hold for any map and any closures, whenever the code returns an answer. The proofs start once
the map and the proposals have been read. Reading those two files is only tested.

**The figures**
- Each square of reef or seagrass is counted once, however many closures cover it.
- No ground lists a square or a month twice, so its catch depends only on which of them it has.
- The catch that a group loses depends only on where, when and with what it may not fish, and not on
  how the closures overlap. It's never more than the group catches, and it's all of that only if
  every ground is closed in every month that it's fished.
- A group loses catch if and only if the place, the month and the gear all match one closure.
- A group is listed as stranded in exactly those months when it has grounds and all are closed to
  it.
- A percentage is the nearest whole one, or <1% or >99%, and 0% and 100% mean none and all. A bar's
  length is worked out to within one cell of the truth.
- Groups are ranked by the share of their own catch that they lose. Those who give up the most are
  exactly those who lose something and show the same percentage as the worst hit. No group is passed
  over for one that loses a smaller share, or the same one.
- A group has a share in just the months when it fishes. That's the part of the month's catch, over
  all its grounds, that came from closed water. It shows as 100% exactly when the group is listed as
  stranded in that month.
- A group's worst months are all those that show its highest figure.
- The months that are over the limit are exactly those whose figure is above it, and the groups that
  are over are exactly those with such a month. They go by their worst figure, and ties by the map's
  order.

These are about the figures as they're worked out, with each ground's loss rounded up to a gram.
That the bars, the table and the sentences show the right figure is only tested.

**The text**
- The banner's text has every stranded group's name, for the proposal that's shown, for each one on
  the comparison's page, or for each one that the opening notice names.
- The comparison's page has the current proposal, and leaves out none that there's room for.
- A sight line passes through both of its landmarks, and the point of the compass that's chosen for
  it leads into its closed side, within 23 degrees of straight in.
- A closure's description has a line for each edge, with both landmarks and that point of the
  compass. If the closure is in force, it names each kind of gear that's banned, or says "all gear"
  when all are.
- The sentence about who gives up the most names each of those groups.
- Each group that's over the limit has a sentence with its months, and no other group has one.

The rest of the text is only tested:
- that months and directions are put into the right words, wherever they appear;
- the sentences on habitat, on each group's catch and on the worst months, even that they're there;
- that the comparison and the row below the map name the groups that are over the limit;
- that nothing false is added, except in the sentences on the limit.

**The sheet**
- With `--print`, files are only read, and neither the keys nor the terminal's controls are used.
- The sheet is written only once the files have loaded, and a print that succeeds has all of it.
- The sheet starts with the map's title, and every line of every proposal's words is somewhere on
  it. A line with a control character in it is only tested.
- A proposal's words have its name, each closure's description, each stranded group with its months,
  and the sentences on the limit if there is one.

It's only tested that each line is in its place under its own proposal, that nothing is added, that
the right files are refused, and that the notice reaches standard error.

**The proposals**
- The figures that are kept with a proposal are always its own, even after an undo.
- Changing a proposal's closures or its name leaves every other proposal alone, and so does adding
  or removing one.
- Until the program ends, every change can be undone, which restores exactly what was there.
- A new name is refused only if it's blank or another proposal's, and is otherwise kept as it was
  typed, without the spaces around it.
- Changing the limit leaves every proposal and figure alone, and can be undone. Setting the same
  limit is no change, and no change to a proposal touches the limit.
- Ticking a box changes that month or that kind of gear, and nothing else.

Which of those changes a key makes is only tested, as are the figures for an edge that isn't fixed
yet, and reading the limit that's typed.

**A corrected map**
- A closure that had all gear at the last save gets all of today's gear. Any other keeps just what
  it had.
- The list that's made for the notice has each moved landmark that a proposal's edges use, and each
  new kind of gear that it covers. It has just those closures that fail the check for room for a
  boat. That check itself is only tested.
- If a group that was recorded at the last save isn't on the map, the meeting begins at the notice,
  and the list that's made for it has that group.

It's only tested that the file records the map's gear, landmarks and groups, and that loading it
applies these rules. So is the notice itself: that it opens for a proposal, shows the whole list in
order, and reports nothing else.

## What's only tested
- **The screen.** No proof reaches it. Tests read the bars, the banner and the words back off it,
  beside the map and on each page of the comparison, for set and for random proposals. They also
  try long names, and more groups and landmarks than there's room for. They read the table of months
  too, and check that its marks, the map's row, the comparison and the words all agree with it.
- **That a crowded screen** counts the bars that it leaves out, says whole who gives up the most
  wherever there's room, and has the group's whole name above the map, for random crowds and sizes.
- **That the practice map holds still,** for random keys on screens of 80 by 24 and larger.
- **That the words mean what the bars count.** A listener, who has only the map and the text on the
  screen, has to redraw the same closures and get the same figures. It's also tried on every set of
  months, and on every choice of gear and every sight line of a sample map.
- **That the sheet is the words screen,** line for line, for random proposals and limits, and for
  names with control characters. Printing is also tried during a meeting and on a narrow terminal.
- **Saving** the proposals and the limit, with a failing disk, a power cut and two programs on one
  file, and the proposals with a file that's removed or replaced.
- **Meetings with corrections in between,** on the whole program, for random moves, new gear and
  changes to the groups.
- That Esc leaves no trace of an edge, a name, a limit or ticks.
- That a key held with Alt changes nothing but what's being typed, on every screen, for each key
  of ASCII, the arrows and the other editing keys.
- Snapping, and refusing an edge that leaves no water.
- Drawing the map at any scale, with no reef, closed water, ground or landmark left off it.

## What's checked at run time
Overflow and indexes that aren't proved safe are checked as the program runs. So, where they aren't
proved, are the conditions that an edge's landmarks differ, that a ground has squares and months,
that a share lies between none and all of its whole, and that a limit is from 1 to 99.
