# What Is the Vacuum Thinking

A deduction game for the terminal. A robot vacuum roams a furnished room, obeying a few secret habits such as "every 2nd bump → turn left". Watch its trail and its lamps, drop a box in its way, and pick habits from a menu for a ghost that drives beside it. The first step where they disagree is marked. You win when the ghost matches every step in three rooms that you haven't seen.

```
╭ Steps 2 to 35. L is left, R is right and U is reverse ───────────────────────╮
│ bump            ┊       1 2 3   4 5 6                 1 2 3       4 5 6   1  │
│ rug           1 2 3         ┊       ┊                     ┊           ┊   │  │
│ crumbs      1   ┊           ┊       ┊   2         3       ┊           ┊ 4 │  │
│ wall            ┊           ┊       ┊                     ┊           ┊   │  │
│ vacuum  · · · · R · · · · · L · · · L · · · · · · · · · · L · · · · · L · ·  │
│ ghost   · · · · ·×                                                           │
╰──────────────────────────────────────────────────────────────────────────────╯
```

That's the tape, under the room. Each column is a step, and a lit lamp shows its count. This vacuum seems to turn left at every third bump, and has views on rugs.

## Running it
It needs a terminal of at least 80 by 24.

    stet release -o out/vacuum
    out/vacuum
    out/vacuum --seed 11 --case 4

The cases get harder up to the seventh, and go on for as long as you like. Nothing is saved, but when you quit it prints the seed and the case to come back to. That starts the case over, with the same rooms and the same tests.

| Key | What it does |
|-|-|
| Space, ← →, s, e | Play or pause, step, go to the start, go to the end |
| Enter | Add or edit a habit |
| ↑ ↓, x, u | Select a habit, erase it, raise it. The first habit that's due decides |
| d | Go to the first disagreement |
| b | Aim the box, and b again drops it |
| t | Test the ghost in three new rooms |
| Tab | Switch between your home and the rooms where a test failed |
| g, ?, q | Give up, help, quit |

## What's proved
The help page's rules are written out again in src/rulebook.stet, which calls none of the game's code. The proofs are about the game's state. They stop short of the keys and the screen, and don't say that the game can't crash.

- The vacuum and the ghost do exactly what those rules say, and nothing else. That covers where a robot drives, when each lamp lights, how it's counted, when each habit is due, which habit decides and which way the robot then faces.
- A robot is never in a wall or furniture. It moves at most one tile, the way that it faces, and never into the box. The box can land on the ghost, though.
- The box is refused only on furniture or the vacuum. However you rewind, move it or change rooms, it's never on either at any step. Dropping it or taking it away changes nothing that the vacuum did up to the step that you're on.
- The ghost drives by all of your habits, with the menu's in the selected slot while that's open, and meets the same room and box as the vacuum.
- The step that's marked is the first where the two robots differ, and there they have the same lamps and take different turns. It's never beyond the steps that you've watched, and playing pauses at it. If there's no mark, they agree as far as you've watched.
- A test judges all of your habits. It's passed exactly when the ghost matches every step in its three rooms, and that solves the case. The secret itself passes, and so does any phrasing that makes the same turns there. One wrong turn fails.
- A secret has one to four habits, so it fits in your slots, and neither a test nor giving up changes it. Giving up isn't a win.

## What's checked as it runs
Each room is drawn again until it passes a check. It's proved that a room that passes hasn't been dealt since you opened this case, and that at three steps or more the vacuum would turn another way without any one of its habits. So a ghost that has the secret less one habit fails in every room. That dealing ever finds a secret and such rooms is only tested.

## What's only tested
- That each of the 80 habits can be picked from the menu, and that every level can be won that way.
- That a level's clue is true of its secret, that the vacuum keeps getting around in the rooms that are dealt, and that test rooms don't depend on your guess.
- That a test is acted out in the rooms that were judged, and that there's none once the secret has been shown.
- The keys and the screen. Long random games are played beside a plain model (src/model.tests), and after each move the room, the tape, the mark and your habits are read back from the screen (src/scene.tests). The box is checked to be in sight on every free tile. Colors aren't tested.
- That the help page's words match the rulebook, and that the tape shows enough to work out every turn.
- That `--seed` and `--case` repeat a game, that the command for coming back is accepted, and that the terminal is put back.
