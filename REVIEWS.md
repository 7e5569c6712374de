# Reviews

## 2027-01-09, at 3d8044b
**No bug found.** I read the game's code, and played the built program on a terminal.

What I tried:
- **z.** 48 random games of 220 turns, in practice and with a casebook, mixing habits, boxes, tests, hints, Tab, quitting and kills. After each z, the room, habits and tape on the screen were those from before the move. The stars were always right, and Tab lost no room.
- **Casebooks.** Cut short at eight lengths, doubled, and reached through a link, a chain of links, a dangling link and a loop. A folder, a pipe, devices, odd names, and a casebook that's named like another's lock. Two games on one casebook, and a folder that's deleted during play.
- **Stopping.** SIGHUP, SIGINT, SIGQUIT, SIGTERM and SIGKILL during a test, closing the terminal, and piping the game into itself.
- **Sizes.** A casebook of 1,000 cases, the highest seed and case, windows from 0 by 0 to 500 by 200 during a test, and pasted text. The slowest of 2,800 deals, 400 at each level, took 0.14 s.

### For the owner to decide
None of these breaks a written rule, but each could hurt a player. The worst is first.

1. **A casebook that's replaced during play is overwritten without a word.** Start `--casebook one`, copy a casebook of 1,000 cases over `one`, as a sync tool or a restored backup would, and press q. The game says that it's saved, and `one` is back at case 1. A text file that's put there is overwritten too. So is a second game's work, if the `.lock` file is deleted while the first is running. Should the game stop when the file isn't the one that it last saved?
2. **A ghost that's marked wrong at home can still win.** With `--seed 104 --case 3`, enter "every bump → turn right" and then "every 3rd rug → turn left", and press e: step 12 is marked. Press t: it's solved with three stars, and the secret is shown in the other order. SPEC.md and NOTES.md allow this. Among guesses with one habit changed or two neighbors swapped, some such guess passes the first test in 4 of 400 seeds at case 2, and in 45 of 400 at case 7. Should the home room count too?
3. **A slip is final once the game is left.** Enter a habit, select it, press x and q, and start again: the habit is gone, and z has nothing to take back. The ticket asks for this, but rule 10 in NOTES.md says "never".

## 2027-01-09, at 4a191fc
**No bug found.** I read the game's code, and played the built program where the review above didn't.

What I tried:
- **The rules, from the screen alone.** In 140 cases, 20 at each level, a separate simulator of the help page read the room off the screen. With a near miss for a ghost and up to four box moves, it agreed at all 120 steps with both robots, the lamps, the tape and the mark. The secret that giving up shows won each case with three stars.
- **Leaving and older versions.** 16 random games were each played twice: in one sitting, and with q or Ctrl-C after each of 40 turns. About two in five of those sittings used the build from before z. The room, habits, tape and stars always matched, and so did the final casebooks, byte for byte.
- **The usual place.** `HOME`, `XDG_DATA_HOME` and `LOCALAPPDATA` unset, empty or odd, and links at the file and at the folders above it. Also a hard link, a private casebook's mode, long names and bad options.
- **A failing disk.** A write that's cut short on a test, a hint, giving up and a box. A failed sync, rename and lock, and Ctrl-C during a slow save. Nothing was shown before it was saved, and the casebook was never damaged.
- **Keys and sizes.** Function keys, control keys, mouse reports, a terminal's replies, broken UTF-8, an arrow that arrives in two parts, and Ctrl-Z and `fg` during a test. After 1,000 tests in one case, z took 0.03 s and opening the casebook took 0.2 s.

### For the owner to decide
These are in addition to the three above, and none breaks a written rule. The worst is first.

4. **One z too many can't be undone.** In a new casebook, enter "every rug → reverse" and "every bump → turn left", erase the second, and press z twice. The first press brings the habit back, and the second removes it for good. Holding z down takes back the whole sitting's work on the case, and that's saved at once. The ticket says "no redo", but this is a slip that costs a habit. Should there be one after all?
5. **In a few cases, no experiment can make sure of three stars.** With `--seed 83 --case 7`, enter "every bump → turn left", "end of crumbs → reverse", "every rug → turn right" and "step after rug → turn right". That matches all 120 steps at home, but fails the test and costs a star. With the middle two swapped, it wins. Their order matters only where a crumb lies next to a rug, and none does at home, so no box can show it. I looked for this one pattern alone, and found it in 2 of 400 seeds at case 7 (83 and 146), and in none at cases 5 and 6. Should the home room have to settle the order of the habits?
6. **A relative `XDG_DATA_HOME` gives each folder its own casebook.** With `XDG_DATA_HOME=data`, close case 1, quit, and start the game from another folder: it's at case 1 again. Nothing is lost, and README.md allows it, but the XDG convention is to ignore a relative path.
