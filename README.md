# Village Reserve Drawing Table

A full-screen terminal program for a village meeting. Draw no-fishing areas whose edges are sight
lines through pairs of landmarks, and see how much reef and seagrass each proposal protects, what
share of each group's catch it displaces, and whether it leaves anyone with nowhere to fish.

    stet build
    tmp/main maps/kelapa-bay.map proposals.json

The proposals are saved in the second file as they change, and are there the next time. The screen
fits in 80 by 24, and a larger one shows more of the map's detail.

## A first closure
1. Press `n`, then `a` and `f`. The edge snaps to the line through the mosque and the white cliff.
   The arrows move a pointer that it snaps to instead, and Space closes the other side.
2. Press Enter to fix it. A closure is all the water on the closed side of every one of its edges,
   so `e` adds another edge to cut it down. For a bent shape, overlap two closures.
3. Press `t` to tick the months and gear that it covers, and Enter when you're done.
4. Press `d` to try a change on a copy, `c` to compare the proposals side by side, and `w` for the
   words to read aloud.

`g` shows a group's grounds, `s` goes through the months, `u` undoes, and `?` lists every key.

## Making a map
A map is a text file like this one. Lines that begin with `//` are comments.

    title: Cove
    gear: nets, traps
    chart:
      ##A##C
      **.*""
      **.*""
      ##B###
    landmark: A the mast
    landmark: B the rock
    landmark: C the palm
    places:
      ######
      aa.bbb
      aa.bbb
      ######
    group: Netters
    fishes: a; nets; Nov-Feb; 100
    fishes: a b; traps; May, Jul-Sep; 300

- `chart:` has an indented row of squares for each line, with north at the top. `#` is land, `.` is
  open water, `*` is reef and `"` is seagrass. Any other character is a landmark, on land.
- `places:` is a copy of the chart with fishing places painted over it in letters of your choice.
  Where places overlap, add another `places:`.
- `fishes:` gives one ground of the group above it: its places, the gear, the months (or
  `all year`), and the catch in kg in each of those months.

## What's proved
For any map and any closures, the figures behind the bars follow these rules:
- Each square of reef or seagrass is counted once, however many closures cover it.
- The catch that a group loses depends only on where, when and with what it may not fish, and not on
  how the closures overlap. It's never more than the group catches.
- A group loses catch if and only if the place, the month and the gear all match one closure.
- A group is listed as stranded in exactly those months when it has grounds and all are closed to it.
- A sight line passes through both of its landmarks, and the compass direction that's read aloud
  leads into its closed side.

The rest is only tested: reading the map, snapping, the sentences, the percentages, ranking who gives
up the most, undo, saving, and putting the figures and the stranded groups' names on the screen.
Overflow and indexes that aren't proved safe are checked at run time.
