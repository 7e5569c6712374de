# What Is the Vacuum Thinking

A deduction game for the terminal. A robot vacuum roams a furnished room, obeying a few secret habits such as "every 2nd bump → turn left". Watch its trail and its lamps, drop a box in its way, and pick habits from a menu for a ghost that drives beside it. The first step where they disagree is marked. You win when the ghost matches every step in three rooms that you haven't seen.

```
╭ Steps 2 to 35. L is left, R is right and U is reverse ───────────────────────╮
│ bump            ┊       1 2 3   4 5 6                 1 2 3       4 5 6   1  │
│ rug           1 2 3         ┊       ┊                     ┊           ┊   │  │
│ crumbs      1   ┊           ┊       ┊   2         3       ┊           ┊ 4 │  │
│ wall            ┊           ┊       ┊                     ┊           ┊   │  │
│ vacuum  · · · · R · · · · · L · · · L · · · · · · · · · · L · · · · · L · ·  │
│ ghost   · · · · ·×                                                           │
╰──────────────────────────────────────────────────────────────────────────────╯
```

That's the tape, under the room. Each column is a step, and a lit lamp shows its count. This vacuum seems to turn left at every third bump, and has views on rugs.

## Running it
It needs a terminal of at least 80 by 24.

    stet release -o out/vacuum
    out/vacuum
    out/vacuum --casebook FILE
    out/vacuum --seed 11 --case 4

The cases get harder up to the seventh, and go on for as long as you like. Each is worth three stars. A failed test or a hint costs one, but a solved case earns at least one. Giving up earns none, and boxes are free.

**You never lose a star over an order that your home can't show.** If the vacuum's own habits in another order match its whole run at home, both with no box and after every possible single drop of it, that order passes every test. An order that one drop would expose may fail, and so may any other guess that fits the home. The test rooms alone decide, so a ghost that's marked wrong at home still wins if it matches them.

| Key | What it does |
|-|-|
| Space, ← →, s, e | Play or pause, step, go to the start, go to the end |
| Enter | Add or edit a habit |
| ↑ ↓, x, u | Select a habit, erase it, raise it. The first habit that's due decides |
| d | Go to the first disagreement |
| b | Aim the box, and b again drops it |
| z | Take back your last move. Press it again for the move before |
| t | Test the ghost in three new rooms |
| Tab | Switch between your home and the rooms where a test failed |
| h | Show your hints, and offer another: the timing and lamp of a habit that you lack |
| c | List your closed cases and their stars |
| g, ?, q | Give up, help, quit |

A move is anything that changes the case, and looking around isn't one. z puts you back just before it, paused, with the room, step, habits, boxes and tape that you had. It's free, it works wherever h does, and it goes as far back as the start of the case or of this sitting. There's no redo. **A test or a hint takes one press of z, and still counts:** you keep the hint or the room where the test failed, and you don't get the star back.

## Your casebook
The game is saved as you play, and you come back to where you left it. A test counts as soon as you press t. A new casebook opens on the help page at every start, until you've closed that page once.

The casebook is `~/.local/share/vacuum/casebook`, or `vacuum/casebook` under `$XDG_DATA_HOME` or else `%LOCALAPPDATA%` if one of those is set. A value that isn't a full path counts as not set, and that goes for `$HOME` too. If none of the three is left, the game exits with code 1. `--casebook FILE` names another, by any path, and quitting says which was used. **To start afresh,** quit, and then delete or move that file, or name a new one. The empty `.lock` file beside it keeps a second game out, and can be left there.

A casebook that's damaged or open in another game is refused with exit code 1, and so is any other file. If a save fails, the game stops the same way, before it shows what it couldn't record.

**If something else changes the casebook while you play,** such as a backup that you restore, the game leaves the file as it is. At its next save, quitting included, it stops as for a failed save and says why, and the next start opens or refuses whatever is there. Only the contents count, and a casebook that's deleted is written again. The limit is that the game looks at the file just before it replaces it, so a change in the instant between the two can still be lost.

With `--seed` or `--case` the game is practice, and has no casebook. Quitting prints the seed and the case to come back to. That starts the case over, with the same rooms and the same tests.

## What's proved
The help page's rules are written out again in src/rulebook.stet, which calls none of the game's code. The proofs are about the game's state. They stop short of the keys and the screen, and don't say that the game can't crash.

- The vacuum and the ghost do exactly what those rules say, and nothing else. That covers where a robot drives, when each lamp lights, how it's counted, when each habit is due, which habit decides and which way the robot then faces.
- A robot is never in a wall or furniture. It moves at most one tile, the way that it faces, and never into the box. The box can land on the ghost, though.
- The box is refused only on furniture or the vacuum. However you rewind, move it, change rooms or take moves back, it's never on either at any step. Dropping it or taking it away changes nothing that the vacuum did up to the step that you're on.
- The ghost drives by all of your habits, with the menu's in the selected slot while that's open, and meets the same room and box as the vacuum.
- The step that's marked is the first where the two robots differ, and there they have the same lamps and take different turns. It's never beyond the steps that you've watched, and playing pauses at it. If there's no mark, they agree as far as you've watched.
- A test judges all of your habits. It's passed exactly when the ghost matches every step in its three rooms, and that solves the case. The secret itself passes, and so does any phrasing that makes the same turns there. One wrong turn fails.
- The vacuum's own habits pass every test in any order that matches its whole run at home, both with no box and after every possible single drop.
- A secret has one to four habits, so it fits in your slots, and neither a test nor giving up changes it. Giving up isn't a win.
- A case's stars follow from its failed tests and its hints, as above. A test counts as soon as it starts, but the stars that you're shown don't change then.
- Every hint that names a timing and lamp is true of the secret. It comes from the first secret habit whose timing and lamp aren't together in one of yours or in an earlier hint, and "nothing new" means that there's no such habit.
- No test or hint is taken back, and a case remembers which rooms it has dealt. A closed case stays as it is and is listed once, and going on to the next case leaves the list as it was.
- Each move is remembered once, with the habits, selected slot, rooms, steps, boxes and tape from just before it. The moves are tests, hints, and changes to your habits or the box. Looking around isn't one, and nor is an edit or a box that changes nothing. A new case begins with no moves to take back, and so does coming back.
- Taking a move back restores exactly what was remembered for the newest one, paused, and leaves the earlier ones to be taken back next. It changes no star, test or hint, and loses no room. With no move to take back, it changes nothing but the message.
- What the game sets out to save has the whole case, your closed cases, your habits and your other rooms. Outside a test it has the room that you're in too, and during a test that fails it has the room and step where that happens. Coming back restores all of that, paused. That it gets to the file and back is only tested.
- Opening a casebook only reads it and takes its lock.
- Apart from making folders and taking a lock, the game changes files only by saving. A save asks Stet's library to write the casebook only if it's missing, or holds the bytes that the game has on record, and opening and saving each record just what they read or wrote. That any other file is then left alone is only tested.

## What's checked as it runs
Each room is drawn again until it passes a check. It's proved that a room that passes isn't among those that the case has dealt, which a casebook keeps and practice forgets when you quit, and that at three steps or more the vacuum would turn another way without any one of its habits. So a ghost that has the secret less one habit fails in every room. The rule about orders is checked on every test room in the same way: one that would fail such an order is drawn again. That dealing ever finds a secret and such rooms is only tested.

A test, a hint and giving up each check that the case is open. A casebook is checked as it's read: its checksum, and that its rooms, boxes and hints fit its secret.

## What's only tested
- That each of the 80 habits can be picked from the menu, and that every level can be won that way.
- That a level's clue is true of its secret, that the vacuum keeps getting around in the rooms that are dealt, and that test rooms don't depend on your guess.
- That the rule about orders passes over no other rooms, so a seed keeps its tests up to the first room that breaks it (src/orders.tests).
- That a test is acted out in the rooms that were judged, and that there's none once the secret has been shown.
- That Tab and tests keep your rooms, with their boxes and tape.
- The keys and the screen. Long random games are played beside a plain model (src/model.tests), with z among the moves, and after each one the room, the tape, the mark, your habits and the stars are read back from the screen (src/scene.tests). The box is checked to be in sight on every free tile. Colors aren't tested.
- That z works wherever h does, that its messages stay until the next key, and that it leaves no room under Tab twice.
- That the help page's words match the rulebook, and that the tape shows enough to work out every turn.
- Saving: that a casebook reads back as it was written, that each change is saved before it's shown, and that nothing is lost to a signal, a kill, a power cut or a failed save (src/saving.tests). Also that a bad or busy casebook is refused, and that the game stops and says so if something else has changed its casebook.
- That the usual casebook is the same one from any folder.
- That a new casebook opens on the help until you've closed it, and that one from an older version of the game still opens, without the help.
- That the offer of a hint doesn't give it away, and that none is offered once all have been named.
- That `--seed` and `--case` repeat a game and leave the casebook alone, that the command for coming back is accepted, and that the terminal is put back.
