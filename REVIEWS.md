# Reviews

## 2027-01-07, of commit 5ce6eb6
Two small bugs, both in what's drawn on the map's screen. I found no wrong figure, no panic, and no
work lost without a warning.

### Bugs, worst first
**1. A group's name is cut above the map, so two groups' grounds can't be told apart.**
- Input: in the practice map, rename Gleaners to `Women gleaners of Kelapa North`, and Net crews to
  `Women gleaners of Kelapa South`. Start at 80 by 24, and press `g` twice.
- Right answer: each heading has the whole name. NOTES.md says "A group's name is never cut", and
  nothing else on the screen says whose grounds are drawn.
- What it did: both headings are `All year: grounds of Women gleaners of Kelap…`.

**2. A landmark that's marked with a double-width character is hidden by its neighbor.**
- Input: in the practice map's chart, change `A#` to `寺山`. Replace the mosque's line with
  `landmark: 寺 the mosque` and `landmark: 山 the hill`. Start at 80 by 24, or at 100 by 30.
- Right answer: both are drawn, as they are with `A` and `H`. README.md allows any character as a
  landmark, and NOTES.md says that those "that would share a character are drawn side by side".
- What it did: it draws a blank and `山`. `寺` isn't anywhere on the screen. At 160 by 50 both show.

### For the owner to decide
I saw each of these. None breaks a stated rule, but each could hurt. Unless it says otherwise, each
starts from the practice map, with `n a f Enter` saved.
1. **A map that's cut short can load without a word.** Cut it just before `group: Trap setters`. The
   sheet leaves out two groups, one of which gives up 45%, and the exit code is 0. No change to the
   groups, grounds or catches brings up the notice. Should a group that's gone be reported?
2. **Respelling or removing any gear locks out every proposal.** A new closure lists all the gear.
   So after `hand lines` becomes `handlines`, the program neither starts nor prints. The only ways
   back are to restore the name, or to edit the JSON. Should a closure of all gear just follow?
3. **Work that's NOT SAVED is lost if the window is closed.** Start with `nodir/p.json`, in a folder
   that doesn't exist. The warning comes with the first change, but there's no way to save somewhere
   else, and the last copy is printed to the terminal that's gone. Should it go to a spare file?
4. **Taking a spared gear off the map makes a closure "all gear", with no notice.** Untick spears,
   and then take spears and their group off the map. The seagrass that's "closed all year to all
   gear" goes from 0% to 46%. Save any change, such as a limit, and put spears back: they're now
   banned. The notice does report that last step.
5. **A sheet can be pinned up with nothing on it to say that an edge has moved.** Move the mosque
   four squares west. The boundary's words are the same, and Gleaners go from 70% to 53%. `--print`
   warns only on standard error. After any save it doesn't warn at all, even if that was just a tick
   that Esc took back. With a proposals file from before the notice existed, it never does.

### What I tried
- **Figures:** about 1,500 random maps and proposals, printed and checked against a separate model
  in exact fractions. They had overlapping places and closures, seasons across the new year, limits,
  catches from 1 kg to the most allowed, CR LF and non-ASCII letters. All agree once losses are
  rounded up to a gram, as NOTES.md says. That rounding can add a point for a ground of a few kg.
- **The screen:** 120 sessions of random keys, pastes and resizes from 1 by 1 to 300 by 90. Also
  long names, names in other scripts or with control characters, and 42 stranded groups at once.
- **Files:** symbolic, dangling and hard links; two programs on one file; a file that's moved,
  emptied or cut short; a map replaced during a meeting; four signals, Ctrl-C and a closed terminal
  straight after a change; mistyped catches and months; and printing to a full disk or into itself.
- **Size:** a map of 900 by 600 squares with 96 closures starts or prints in 5 s, and a snap takes
  1.5 s. 3,000 proposals print in 0.3 s, each with its notice.
