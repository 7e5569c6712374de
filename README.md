# What Is the Vacuum Thinking

A deduction game for the terminal. A robot vacuum roams a furnished room, obeying a few secret habits such as "every 2nd bump → turn left". Watch its trail and its lamps, drop a box in its way, and pick habits from a menu for a ghost that drives beside it. The first step where they disagree is marked. You win when the ghost matches every step in three rooms that you haven't seen.

```
╭ Steps 2 to 35. L is left, R is right and U is reverse ───────────────────────╮
│ bump            ┊       1 2 3   4 5 6                 1 2 3       4 5 6   1  │
│ rug           1 2 3         ┊       ┊                     ┊           ┊   │  │
│ crumbs      1   ┊           ┊       ┊   2         3       ┊           ┊ 4 │  │
│ wall            ┊           ┊       ┊                     ┊           ┊   │  │
│ vacuum  · · · · R · · · · · L · · · L · · · · · · · · · · L · · · · · L · ·  │
│ ghost   · · · · ·×                                                           │
╰──────────────────────────────────────────────────────────────────────────────╯
```

That's the tape, under the room. Each column is a step, and a lit lamp shows its count. This vacuum seems to turn left at every third bump, and has views on rugs.

## Running it
It needs a terminal of at least 80 by 24.

    stet release -o out/vacuum
    out/vacuum
    out/vacuum --seed 11 --case 4

The cases get harder up to the seventh, and go on for as long as you like. Nothing is saved, but when you quit it prints the seed and the case to come back to.

| Key | What it does |
|-|-|
| Space, ← →, s, e | Play or pause, step, go to the start, go to the end |
| Enter | Add or edit a habit |
| ↑ ↓, x, u | Select a habit, erase it, raise it. The first habit that's due decides |
| d | Go to the first disagreement |
| b | Aim the box, and b again drops it |
| t | Test the ghost in three new rooms |
| Tab | Switch between your home and the rooms where a test failed |
| g, ?, q | Give up, help, quit |

## What's proved
- At each step a robot takes the turn of its first habit that's due, going only by its lamps and its memory of them, or else goes straight.
- A robot is never in a wall or furniture. It moves at most one tile, the way that it faces, and never into the box.
- The box is refused only on furniture or the vacuum. Dropping it changes nothing that the vacuum has done so far, and the vacuum never gets onto its tile.
- The step that's marked is the first where the two robots differ. If there's no mark, they agree as far as you've watched.
- A test is passed exactly when the ghost matches every step in its three rooms, and that solves the case. The secret itself passes, and so does any phrasing that makes the same turns there.

## What's checked as it runs
Each room is drawn again until it's new to the case, and leaving out any one secret habit would change at least three of the vacuum's turns in it.

## What's only tested
- When each lamp lights, how it's counted, when each kind of habit is due, and which way each turn points.
- That every habit can be picked from the menu, and that every level can be won that way.
- That dealing finds a secret that fits the level's clue, and rooms for it.
- The screen and the keys, including that the ghost is given your habits, that the mark is drawn where it belongs, and that the tape shows enough to work out every turn.
