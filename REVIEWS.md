# Reviews

## 2027-01-07, of commit 5ce6eb6
Two small bugs, both in what's drawn on the map's screen. I found no wrong figure, no panic, and no
work lost without a warning.

### Bugs, worst first
**1. A group's name is cut above the map, so two groups' grounds can't be told apart.**
- Input: in the practice map, rename Gleaners to `Women gleaners of Kelapa North`, and Net crews to
  `Women gleaners of Kelapa South`. Start at 80 by 24, and press `g` twice.
- Right answer: each heading has the whole name. NOTES.md says "A group's name is never cut", and
  nothing else on the screen says whose grounds are drawn.
- What it did: both headings are `All year: grounds of Women gleaners of Kelap…`.

**2. A landmark that's marked with a double-width character is hidden by its neighbor.**
- Input: in the practice map's chart, change `A#` to `寺山`. Replace the mosque's line with
  `landmark: 寺 the mosque` and `landmark: 山 the hill`. Start at 80 by 24, or at 100 by 30.
- Right answer: both are drawn, as they are with `A` and `H`. README.md allows any character as a
  landmark, and NOTES.md says that those "that would share a character are drawn side by side".
- What it did: it draws a blank and `山`. `寺` isn't anywhere on the screen. At 160 by 50 both show.

### For the owner to decide
I saw each of these. None breaks a stated rule, but each could hurt. Unless it says otherwise, each
starts from the practice map, with `n a f Enter` saved.
1. **A map that's cut short can load without a word.** Cut it just before `group: Trap setters`. The
   sheet leaves out two groups, one of which gives up 45%, and the exit code is 0. No change to the
   groups, grounds or catches brings up the notice. Should a group that's gone be reported?
2. **Respelling or removing any gear locks out every proposal.** A new closure lists all the gear.
   So after `hand lines` becomes `handlines`, the program neither starts nor prints. The only ways
   back are to restore the name, or to edit the JSON. Should a closure of all gear just follow?
3. **Work that's NOT SAVED is lost if the window is closed.** Start with `nodir/p.json`, in a folder
   that doesn't exist. The warning comes with the first change, but there's no way to save somewhere
   else, and the last copy is printed to the terminal that's gone. Should it go to a spare file?
4. **Taking a spared gear off the map makes a closure "all gear", with no notice.** Untick spears,
   and then take spears and their group off the map. The seagrass that's "closed all year to all
   gear" goes from 0% to 46%. Save any change, such as a limit, and put spears back: they're now
   banned. The notice does report that last step.
5. **A sheet can be pinned up with nothing on it to say that an edge has moved.** Move the mosque
   four squares west. The boundary's words are the same, and Gleaners go from 70% to 53%. `--print`
   warns only on standard error. After any save it doesn't warn at all, even if that was just a tick
   that Esc took back. With a proposals file from before the notice existed, it never does.

### What I tried
- **Figures:** about 1,500 random maps and proposals, printed and checked against a separate model
  in exact fractions. They had overlapping places and closures, seasons across the new year, limits,
  catches from 1 kg to the most allowed, CR LF and non-ASCII letters. All agree once losses are
  rounded up to a gram, as NOTES.md says. That rounding can add a point for a ground of a few kg.
- **The screen:** 120 sessions of random keys, pastes and resizes from 1 by 1 to 300 by 90. Also
  long names, names in other scripts or with control characters, and 42 stranded groups at once.
- **Files:** symbolic, dangling and hard links; two programs on one file; a file that's moved,
  emptied or cut short; a map replaced during a meeting; four signals, Ctrl-C and a closed terminal
  straight after a change; mistyped catches and months; and printing to a full disk or into itself.
- **Size:** a map of 900 by 600 squares with 96 closures starts or prints in 5 s, and a snap takes
  1.5 s. 3,000 proposals print in 0.3 s, each with its notice.

## 2027-01-07, a second look, of commit 028d987
Two more bugs, of which the first changes a saved proposal. I worked the built program in a real
terminal, and looked where the review above didn't. Its bugs and questions are all still open.

### Bugs, worst first
**1. Alt-Backspace, in a name or a limit, removes an edge from the proposal and saves that.**
- Input: on the practice map, press `n d f Enter` and `e a g Enter`. Press `r`, type `West bya`, and
  press Alt-Backspace, the usual key for deleting a word. The terminal sends Esc and Backspace
  together. Then press `q`. It's the same with `l 5 5` in place of the name.
- Right answer: the closure keeps both edges, whatever becomes of the typing. She was only
  correcting a word, and NOTES.md's rule 6 says that proposals are never changed without her being
  told.
- What it did: the prompt closed, and the second edge was removed. The map and the bars were
  redrawn, but no message said that an edge had gone, and the exit code was 0. On the sheet,
  Gleaners go from 24% to 96%, with nowhere to fish from November to March. `u` brings the edge
  back, but only until she quits. Alt-D in a name acts on the map too: it adds a proposal.

**2. On a crowded screen, the groups' bars are left out without being counted.**
- Input: add 16 groups to the practice map, from `Household 1 of the north shore` to
  `Household 16 of the north shore`, each with `fishes: w; gleaning; all year; 10`. Start at 80 by
  24, and press `n d g Space Enter` and `l 5 0 Enter`.
- Right answer: `and 21 more in the comparison`, and who gives up the most. NOTES.md says that bars
  which don't fit "are left out and counted", and that a long list of tied groups is counted too.
- What it did: `Share of catch displaced` has nothing under it: no bar, no count, no verdict and no
  `…`. With 13 such groups the count and the verdict both show. The count also goes while an edge is
  drawn among 40 landmarks, or while 35 kinds of gear are ticked. The banner is right throughout.

### For the owner to decide
I saw each of these. None breaks a stated rule, but each could hurt.
1. **A whole reef, or a whole closure, can be missing from the map.** Make a map of 120 by 80
   squares whose only reef is 30 wide and 5 high, in rows 42 to 46. At 80 by 24 it's drawn as open
   water. A closure of those rows shows its sight lines and no hatching, though it takes 100% of the
   reef. On the practice map, press `n a d Enter` and `n b e Enter`: nothing shows of the first
   closure, which has 4 squares. Should habitat and closures show at any scale, as grounds and
   landmarks do?
2. **One Enter too many loses the opening notice.** Save `n a f Enter`, and move the mosque four
   squares west. Start the program with a double tap on Enter, a tenth of a second apart. It's then
   on the map, with no sign of the notice and no key to bring it back. Set a limit, and no later
   start or print tells of the move. Should the map's screen keep a reminder?
3. **Proposals can have names that look blank, or look the same.** A zero-width space is taken as a
   name. So is `Café` twice, if one has its accent as a separate character, as pasted text may. The
   comparison then has two columns headed `Café`. Should those be refused?

### What else I tried, and found right
- **Keys:** Tab, the arrows and Ctrl keys in a name; scrolling the words and the comparison, and
  turning to another proposal while scrolled; Enter pressed while a large map loads; and Ctrl-Z
  straight after a change, followed by closing the terminal or leaving the shell.
- **Terminals:** 16 colors, `NO_COLOR`, `TERM=dumb` and the C locale. With 40 long names, the
  banner's pages reach them all.
- **Files:** README.md's sample map; maps with no sea or no groups, in Latin-1 or UTF-16, or pasted
  in twice; proposals with a byte order mark, a repeated or unknown key, or a merge marker, or
  pasted in twice; and a folder, `-`, a pipe or a name of 255 bytes as the file. Each works or is
  refused with a reason.
- **Size:** on a map of 900 by 600 squares with 96 closures, scrolling the comparison takes 0.14 s a
  row at 200 by 50, and the words and the seasons take less.
