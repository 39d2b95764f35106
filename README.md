# Village Reserve Drawing Table

This is a full-screen terminal program for a village that's deciding where not to fish. At the
meeting, a facilitator draws no-fishing areas, called closures, whose edges are sight lines through
pairs of landmarks. The program shows how much reef and seagrass each proposal protects, what share
of each group's catch it displaces, and whether it leaves anyone with nowhere to fish. Afterward it
prints the proposals in words, to read aloud and pin up.

## From a first closure to a printed sheet
Build the program, and start it on the practice map in a terminal of at least 80 by 24. The second
file will hold your proposals, and shouldn't exist yet.

    stet build
    tmp/main maps/kelapa-bay.map proposals.json

1. Press `n` to begin a closure. The landmarks are listed below the map, each with its letter.
2. Press `a` and then `f`. The edge snaps to a line, and the screen says "Closing west of the sight
   line through the mosque and the white cliff". The closed water is hatched with `/`.
3. Press Enter to fix the edge. The bars show 46% for Seagrass, 70% for Gleaners and 45% for Trap
   setters, and below them is "Gleaners would give up the most."
4. Press `q` to quit. Proposals are saved as they change, and are there the next time.

Now print the sheet. To keep it in a file, add `> sheet.txt`.

    tmp/main --print maps/kelapa-bay.map proposals.json

You should see this:

    Kelapa Bay

    Proposal 1 has 1 closure.

    Closure 1 is all the water that lies
      west of the sight line through the mosque and the white cliff.
    It runs out to the edge of the map.
    It is closed to all gear all year.

    0% of the reef is under a closure, and 0% is closed all year to all gear.
    46% of the seagrass is under a closure, and 46% is closed all year to all gear.
    Gleaners would give up 70% of their catch, or about 2,091 kg a year.
    Trap setters would give up 45% of their catch, or about 1,866 kg a year.
    Net crews would give up nothing.
    Hand liners would give up nothing.
    Spear divers would give up nothing.
    Gleaners would give up the most.

    At worst, Gleaners would give up 97% of a month's catch, from the start of November to the end of March.
    At worst, Trap setters would give up 60% of a month's catch, from the start of October to the end of April.

## At the meeting
Press `?` for a list of every key. `u` undoes changes, as far back as the start of this run.

**Drawing.** While you draw an edge, Space closes the other side, and the arrows move a pointer that
the edge snaps to. A closure is all the water on the closed side of every one of its edges, so `e`
adds another edge to cut it down. For a bent shape, overlap two closures. Press `t` to tick the
months and gear that a closure covers, and then Enter to keep the ticks or Esc to take them back.

**Comparing.** Press `d` to try a change on a copy, `c` to see the proposals side by side, and `w`
for the words to read aloud. Groups that tie for giving up the most, by the percentage shown, are
all named.

**Reading the map.** `g` shows a group's grounds, and `s` goes through the months. Where one
character spans several squares, it shows reef if any of them is reef, and otherwise seagrass if any
is. It's drawn as closed if any water in it is closed in the months shown. So a small map overstates
these areas, and a larger window shows more detail. The bars and the words don't depend on its size.

**The hardest months.** The bars are yearly, and a small yearly share can hide a month with almost
nothing left. `h` shows the share of each month's catch that each group gives up, with `-` where it
doesn't fish. The comparison has each group's worst figure, and the words name every month that
shows it.

**The limit.** `l` sets a limit on what anyone may lose in a month, from 1 to 99%, and an empty
answer removes it. One limit serves all the proposals, and is saved with them. It forbids nothing. A
month whose figure is above it is marked `!` in the table, and its group is named below the map, in
the comparison and in the words.

**Alt.** A key that's held with Alt does nothing, except that it may edit a name or a limit that's
being typed, as Alt-Backspace deletes a word. A terminal can't tell it from Esc and that key sent
together, so leave a quarter of a second after Esc.

**Printing.** The sheet has the map's title, and then each proposal as `w` shows it, in the order of
the comparison. It's plain text, and no line is wrapped. `--print` needs no terminal and changes no
file, so you can use it while the meeting is still open. It refuses the files that the program won't
start with, and also a proposals file that doesn't exist.

## Making a map
A map is a text file like this one. Lines that begin with `//` are comments.

    title: Cove
    gear: nets, traps
    chart:
      ##A##C
      **.*""
      **.*""
      ##B###
    landmark: A the mast
    landmark: B the rock
    landmark: C the palm
    places:
      ######
      aa.bbb
      aa.bbb
      ######
    group: Netters
    fishes: a; nets; Nov-Feb; 100
    fishes: a b; traps; May, Jul-Sep; 300

- `chart:` has an indented row of squares for each line, with north at the top. `#` is land, `.` is
  open water, `*` is reef and `"` is seagrass. Any other character is a landmark, on land.
- `places:` is a copy of the chart with fishing places painted over it in letters of your choice.
  Where places overlap, add another `places:`.
- `fishes:` gives one ground of the group above it: its places, the gear, the months (or
  `all year`), and the catch in kg in each of those months.

## Correcting a map
Proposals refer to landmarks and gear by name. So an edge follows a landmark that you move, and a
closure covers new gear if it was saved with all gear. After a correction, the program opens on a
notice. This first names each group that was on the map at the last save and is gone, which includes
one that's renamed. Then it names each proposal that's concerned, with:
- each landmark that its edges use, and that's on another square than at the last save;
- each new kind of gear that it now covers;
- each closure that has no room for a boat, whose edges the keys would refuse. It still counts.

Nothing else brings a notice, not even changed grounds or catches. Enter or Esc goes on to the map.
The notice comes back at every start until a change is saved, and a closure with no room is reported
until it's mended or removed. `--print` gives the same reasons on standard error.

## Known limits
- **Older versions can't read newer files.** This version reads the proposals files of all earlier
  ones. But once it has saved a file, a version from before groups were recorded refuses it, as any
  version refuses a file with something that it doesn't know. Use the newest version everywhere, or
  keep a copy of the older file.
- **An older file can't tell what the map was.** One from before the notice existed reports only
  closures with no room, and its closures keep just the gear that they list. One from before groups
  were recorded can't report a group that's gone. Open it and save a change before you next correct
  the map.
- **Respelling or removing gear that a closure lists stops the program from starting** or printing,
  and a closure of all gear lists every kind. The same goes for a landmark that an edge uses. Put
  the old name back on the map, and all is as it was. To respell a name, quit and replace it
  throughout the proposals file too, with a text editor.
- **Taking a spared gear off the map can make a closure "all gear", with no notice.** That happens
  if the closure covers all the gear that's left, and after the next save it covers new gear too.
  Leave the gear on the `gear:` line, even if no group uses it any more.
- **Work that's NOT SAVED has no spare file, and is only printed at the end.** Don't close the
  window. The program keeps trying to save, so mend the cause if you can. Otherwise press `q`, and
  copy what's printed, from the first `{` to the last `}`, into a new proposals file.
- **The sheet doesn't itself say that an edge has moved, and no key brings the notice back.** Read
  what `--print` writes to standard error before you pin the sheet up. To see the notice again, quit
  and restart before you change anything, since any save ends the warning.
- **A landmark that's marked with a double-width character, such as `寺`, can be hidden by its
  neighbor.** It's still listed while you draw, and can still be chosen. Mark it with a plain
  letter, or make the window larger.
- **Proposals' names can look blank or alike,** as when one is an invisible character, or two spell
  an accent in different ways. Tell them apart by the position in the title, such as "(2 of 3)", and
  press `r` to give each a plain name before you print.

## What's proved and what's only tested
What's proved holds for any map and any closures, whenever the code returns an answer. What's only
tested has been tried on set cases, and much of it on random ones. The proofs start once the map and
the proposals have been read, and stop before anything is drawn. So **reading and saving the files,
what each key does, snapping an edge, and all that appears on the screen are only tested.**

**The figures are proved,** with each ground's loss rounded up to a gram.
- No reef, seagrass or lost catch is counted twice, however closures overlap.
- A group loses catch exactly where the place, the month and the gear all match one closure.
- A group is listed as stranded in exactly those months when it has grounds and all are closed to
  it, and those are the months whose share is 100%.
- A percentage is the nearest whole one, or <1% or >99%, and 0% and 100% mean none and all.
- Who gives up the most, each group's worst months and who's over the limit follow from those
  percentages, with nobody passed over.

It's only tested that the bars, the table and the sentences show the right figure.

**The words are proved not to leave these things out.**
- The banner's text names every group that's stranded by a proposal on the screen. A proposal's
  words name each group that it strands too.
- A closure's description has each edge, with both landmarks and a point of the compass that leads
  into its closed side. If the closure is in force, it names the banned gear or says "all gear".
- The sentence about who gives up the most names each of those groups. Each group that's over the
  limit has a sentence that says so, and no other group has one.
- The sheet has every line of every proposal's words, unless the line has a control character in it.
  Printing only reads files, and a print that succeeds has the whole sheet.

The rest is only tested, including that the other sentences are there and in order, how months and
directions are spelled out, and that nothing false is added. One test has a listener redraw the
closures from the words alone and get the same figures. Another compares the sheet with the screen,
line for line.

**It's proved that every change can be undone exactly,** and that a change to one proposal leaves
the others alone. The figures that are kept with a proposal are always its own, and changing the
limit changes no proposal or figure. Saving is only tested, with a failing disk, a power cut and a
second program on the same file.

**The rules for a corrected map are proved.** A closure that had all gear gets all of today's gear,
and any other keeps just what it had. The list that's made for the notice has each group that's
gone, each moved landmark that an edge uses and each new kind of gear that's covered. It's only
tested that the file records the map, that loading applies these rules, that the notice shows its
whole list, and whether a closure has room for a boat.

Overflow, indexes and a few conditions on values, such as that a limit is from 1 to 99, are checked
as the program runs wherever they aren't proved. For a programmer, `stet prove --list-claims` lists
every claim, `stet prove` proves them, and `stet test --scripts` runs the tests.
