# What Is the Vacuum Thinking

This is a deduction game for the terminal. A robot vacuum roams a furnished room, obeying one to four secret habits such as "every 2nd bump → turn left". Your job is to work them out.

You watch the vacuum's trail and its sensor lamps, and you can drop a box in its way to see what it does. Then you pick habits from a menu for a ghost robot that drives beside it, and the game marks the first step where the two disagree. You solve the case when your ghost matches every step in three rooms that you haven't seen.

## Your first case
You need Stet, and a terminal of at least 80 columns by 24 rows. In this folder, build the game, which takes a few minutes, and start a practice case. These options give the same case every time.

    stet release -o out/vacuum
    out/vacuum --seed 1 --case 1

1. The game opens on its help page, which gives the rules that both robots follow. Press **Enter** to close it, and the vacuum sets off. Press **s** to go back to the start and pause. The clue under the panels says "It has one plain habit."

2. Press **→** eight times. The panel under the room is the tape, which now shows this:

   ```
   ╭ Steps 1 to 9. L is left, R is right and U is reverse ────────────────────────╮
   │ bump            1   2   │                                                    │
   │ rug             ┊   ┊   │                                                    │
   │ crumbs    1     ┊   ┊   │                                                    │
   │ wall            ┊   ┊   │                                                    │
   │ vacuum  · · · · L · L · ·                                                    │
   │ ghost                                                                        │
   ╰──────────────────────────────────────────────────────────────────────────────╯
   ```

   Each column is a step, and a lit lamp shows how many times it has been lit, from 1 to 6 and round again. The vacuum went straight over the crumbs, and turned at both of its bumps.

3. Try a wrong guess first. Press **Enter** to open the menu, **←** to go round to its last column, **↓** to choose "turn right", and **Enter** to keep the habit "every bump → turn right". The screen says "× At step 5 the vacuum turns left, but your ghost turns right."

4. Now put that right. Press **↑** to select the habit and **Enter** to edit it, and then **←**, **↑** and **Enter** to make it "every bump → turn left". The screen says "Your ghost matches as far as step 9."

5. Try an experiment. Press **b** to hold the box in front of the vacuum, and **b** again to drop it. The vacuum bumps into it and turns left. Press **e** to go to the end of the run, and the screen says "Your ghost matches as far as step 120."

6. Press **t** to test your ghost. Watch it cross the three rooms, or press **Enter** to skip to the result. The screen says "Solved! Your ghost matched every step in all 3 rooms." and "It took you 1 test. You've earned 3 stars."

Press **n** for the next case, or **q** to quit. To play with your progress saved, run `out/vacuum` with no options.

## How to play
| Key | What it does |
|-|-|
| Space | Plays or pauses |
| ←, → | Goes back or forward one step |
| s or Home, e or End | Goes to the start or the end of the run |
| d | Goes to the first disagreement |
| Enter | Adds a habit, or edits the selected one |
| ↑, ↓ | Selects a habit |
| x, u | Erases the selected habit, or moves it up |
| b | Picks up the box. The arrows then aim it, b drops it and x takes it away |
| z | Takes back your last move |
| t | Tests the ghost in three new rooms |
| Tab | Switches between your home and the rooms where a test failed |
| h | Shows your hints, and offers another |
| c | Lists your closed cases and their stars |
| g | Gives up, and shows the secret |
| ?, q | Opens the help, or quits |

A run is 120 steps long. At each step, the first habit that's due picks the turn, and the robot goes straight if none is. You have five slots for habits. The cases get harder up to the seventh, and go on for as long as you like.

### Stars, tests and hints
Each case is worth three stars. A failed test or a hint costs one, but a solved case earns at least one. Giving up earns none, and boxes are free. A hint names the timing and the lamp of a habit that you lack, and leaves its turn for you to work out.

Any habits win if they make the vacuum's turns in the test rooms, however they're phrased. The test rooms alone decide, so a ghost that's marked wrong at home still wins if it matches them. If a test fails, the room where it failed becomes yours to study, and the next test has new ones.

**You never lose a star over an order that your home can't show.** If the vacuum's own habits in another order match its whole run at home, both with no box and after every possible single drop of it, that order passes every test. An order that one drop would expose may fail, and so may any other guess that fits the home.

### Taking a move back
A move is anything that changes the case, and looking around isn't one. z puts you back just before your last move, paused, with the room, step, habits, boxes and tape that you had. Press it again for the move before. It's free, and it works wherever h does.

z goes only as far back as the start of the case or of this sitting, and there's no redo. **A test or a hint takes one press of z, and still counts.** You keep the hint or the room where the test failed, and you don't get the star back.

## Your casebook
The game is saved in a casebook as you play, and you come back to where you left it. A test counts as soon as you press t. A new casebook opens on the help page at every start, until you've closed that page once.

The casebook is `~/.local/share/vacuum/casebook`, or `vacuum/casebook` under `$XDG_DATA_HOME` or else `%LOCALAPPDATA%` if one of those is set. A value that isn't a full path counts as not set, and that goes for `$HOME` too. If none of the three is left, the game exits with code 1. `--casebook FILE` names another, by any path, and quitting says which was used. **To start afresh,** quit, and then delete or move that file, or name a new one. The empty `.lock` file beside it keeps a second game out, and can be left there.

A casebook that's damaged or open in another game is refused with exit code 1, and so is any other file. If a save fails, the game stops the same way, before it shows what it couldn't record.

**If something else changes the casebook while you play,** such as a backup that you restore, the game leaves the file as it is. At its next save, quitting included, it stops as for a failed save and says why, and the next start opens or refuses whatever is there. Only the contents count, and a casebook that's deleted is written again. The limit is that the game looks at the file just before it replaces it, so a change in the instant between the two can still be lost.

With `--seed` or `--case` the game is practice, and has no casebook. Quitting prints the seed and the case to come back to. That starts the case over, with the same rooms and the same tests.

## What's proved, and what's only tested
Stet's prover has shown that what's called proved here holds in every game, while a test tries only some games. The proofs are about the game's state. They stop short of the keys and the screen, and they don't say that the game can't crash. To check it all again, run `stet prove --thorough` and then `stet test --thorough --scripts`.

### Do the robots follow the rules?
**Proved.** The help page's rules are written out again in src/rulebook.stet, which calls none of the game's code, and both robots do exactly what those rules say. That covers where a robot drives, when each lamp lights, how it's counted, which habit decides and which way the robot then faces. A robot is never in a wall or in furniture. It moves at most one tile, the way that it faces, and never into the box, though the box can land on the ghost.

**Only tested.** Tests check that the help page's words match the rulebook, and that the tape shows enough to work out every turn.

### Can I trust my experiments?
**Proved.** The ghost drives by all of your habits, with the menu's in the selected slot while that's open, and it meets the same room and box as the vacuum. The step that's marked is the first where the two differ, and there they have the same lamps and take different turns. It's never beyond the steps that you've watched, and playing pauses at it. If there's no mark, they agree as far as you've watched.

The box is refused only on furniture or on the vacuum. However you rewind, move it, change rooms or take moves back, it's never on either at any step. Dropping it or taking it away changes nothing that the vacuum did up to the step that you're on.

**Only tested.** Tests check that the box is in sight on every free tile, and that Tab and tests keep your rooms, with their boxes and tape.

### Is a test fair, and can I always win?
**Proved.** A test judges all of your habits. It's passed exactly when the ghost matches every step in its three rooms, and that solves the case. The secret itself passes, and so does any phrasing that makes the same turns there, while one wrong turn fails. A secret has one to four habits, so it fits in your slots, and neither a test nor giving up changes it. Giving up isn't a win.

**Checked as the game runs.** Each room is drawn again until it passes a check, and three things are proved of the rooms that do. A room isn't among those that the case has dealt, which a casebook keeps and practice forgets when you quit. At three steps or more, the vacuum would turn another way without any one of its habits, so a ghost that has the secret less one habit fails in every room. And a test room passes every order of the vacuum's habits that your home can't show, as described above.

**Only tested.** It isn't proved that dealing ever finds a secret and such rooms. Tests check that it does, that each of the 80 habits can be picked from the menu, and that every level can be won that way. They check that a level's clue is true of its secret, that the vacuum keeps getting around in its rooms, and that test rooms don't depend on your guess. They also check that the rule about orders passes over no other rooms, that a test is acted out in the rooms that were judged, and that there's no test once the secret has been shown.

### Are my stars and hints right?
**Proved.** A case's stars follow from its failed tests and its hints, as described above. A test counts as soon as it starts, but the stars that you're shown don't change then. No test or hint is taken back. A closed case stays as it is and is listed once, and going on to the next case leaves the list as it was.

Every hint that names a timing and a lamp is true of the secret. It comes from the first secret habit whose timing and lamp aren't together in one of yours or in an earlier hint, and "nothing new" means that there's no such habit.

**Checked as the game runs.** A test, a hint and giving up each check that the case is still open.

**Only tested.** Tests check that the stars give nothing away while a test is acted out, that the offer of a hint doesn't give the hint away, and that none is offered once all have been named.

### Does z bring back what I had?
**Proved.** Each move is remembered once, with the habits, selected slot, rooms, steps, boxes and tape from just before it. The moves are tests, hints, and changes to your habits or the box. Looking around isn't one, and nor is an edit or a box that changes nothing. A new case begins with no moves to take back, and so does coming back.

Taking a move back restores exactly what was remembered for the newest one, paused, and leaves the earlier ones to be taken back next. It changes no star, test or hint, and loses no room. With no move to take back, it changes nothing but the message.

**Only tested.** Tests check that z works wherever h does, that its messages stay until the next key, and that it leaves no room under Tab twice.

### Are my work and my files safe?
**Proved.** What the game sets out to save has the whole case, your closed cases, your habits and your other rooms. Outside a test it has the room that you're in too, and during a test that fails it has the room and the step where that happens. Coming back restores all of that, paused.

Opening a casebook only reads it and takes its lock. Apart from making folders and taking a lock, the game changes files only by saving. A save asks Stet's library to write the casebook only if it's missing or holds the bytes that the game has on record, and opening and saving each record just what they read or wrote.

**Checked as the game runs.** A casebook's checksum is checked as it's read, and so is whether its rooms, boxes and hints fit its secret.

**Only tested.** It isn't proved that your work gets to the file and back. Tests check that it does, that each change is saved before it's shown, and that no move is lost to a signal, a kill, a power cut or a failed save. They check that a bad or busy casebook is refused, and that if something else has changed the casebook, the game leaves it alone, stops and says so. They also check that the usual casebook is the same one from any folder, that a new one opens on the help until you've closed that, and that one from an older version of the game still opens, without the help.

### Does the screen show what's happening?
**Only tested.** Nothing is proved about the keys or the screen. Long random games are played beside a plain model of the rules, with z among the moves, and after each move the room, the tape, the mark, your habits and the stars are read back from the screen. Other tests play the first case above, and check that `--seed` and `--case` repeat a game and leave the casebook alone, that the command for coming back is accepted, and that the terminal is put back. Colors aren't tested.
