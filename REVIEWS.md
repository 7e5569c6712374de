# Reviews

## 2027-01-09, at 3d8044b
**No bug found.** I read the game's code, and played the built program on a terminal.

What I tried:
- **z.** 48 random games of 220 turns, in practice and with a casebook, mixing habits, boxes, tests, hints, Tab, quitting and kills. After each z, the room, habits and tape on the screen were those from before the move. The stars were always right, and Tab lost no room.
- **Casebooks.** Cut short at eight lengths, doubled, and reached through a link, a chain of links, a dangling link and a loop. A folder, a pipe, devices, odd names, and a casebook that's named like another's lock. Two games on one casebook, and a folder that's deleted during play.
- **Stopping.** SIGHUP, SIGINT, SIGQUIT, SIGTERM and SIGKILL during a test, closing the terminal, and piping the game into itself.
- **Sizes.** A casebook of 1,000 cases, the highest seed and case, windows from 0 by 0 to 500 by 200 during a test, and pasted text. The slowest of 2,800 deals, 400 at each level, took 0.14 s.

### For the owner to decide
None of these breaks a written rule, but each could hurt a player. The worst is first.

1. **A casebook that's replaced during play is overwritten without a word.** Start `--casebook one`, copy a casebook of 1,000 cases over `one`, as a sync tool or a restored backup would, and press q. The game says that it's saved, and `one` is back at case 1. A text file that's put there is overwritten too. So is a second game's work, if the `.lock` file is deleted while the first is running. Should the game stop when the file isn't the one that it last saved?
2. **A ghost that's marked wrong at home can still win.** With `--seed 104 --case 3`, enter "every bump → turn right" and then "every 3rd rug → turn left", and press e: step 12 is marked. Press t: it's solved with three stars, and the secret is shown in the other order. SPEC.md and NOTES.md allow this. Among guesses with one habit changed or two neighbors swapped, some such guess passes the first test in 4 of 400 seeds at case 2, and in 45 of 400 at case 7. Should the home room count too?
3. **A slip is final once the game is left.** Enter a habit, select it, press x and q, and start again: the habit is gone, and z has nothing to take back. The ticket asks for this, but rule 10 in NOTES.md says "never".
