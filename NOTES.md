# Notes

## Open questions
None.

## What must always hold
1. **The vacuum has no other secrets.** Each turn follows from its habits, the lamps that I can see and a small memory of them. It never moves at random.
2. **Every case can be solved.** I can build any secret from my menu, and it wins.
3. **Only behavior is judged.** My habits win if the ghost matches every step in the test rooms, however I phrased them, and they lose if it doesn't.
4. **The mark is honest.** It's on the first step where the ghost and the vacuum differ, and there's none if they don't.
5. **A test is a real test.** Outside practice, its rooms are ones that I haven't seen in this case, however often I've left and come back. In practice, that holds for one sitting. Every secret habit makes a difference in each of them.
6. **With the vacuum's own habits, I never fail a test over an order** that neither watching nor one drop of the box at home could have shown me. A drop is on any free tile at any step, and the box then stays there to the end of the run. What a box could show in the room of a failed test doesn't count.
7. **Solid things are solid.** The vacuum never drives through a wall, furniture or my box, and the box never lands on it. Neither the ghost nor a trail hides the box.
8. **An experiment doesn't rewrite the past.** A box changes only what happens after I drop it.
9. **Every hint is true** of the vacuum's secret.
10. **z takes back my moves one at a time, newest first,** however much I've looked around in between. It brings back exactly the habits and box moves that I had, in their order. That has two limits: there's no redo, so a z too many is final, and z doesn't reach back past the moment that I started the game.
11. **Leaving never changes my score.** However the game is stopped, I keep my stars, and no test, hint or giving up is ever undone, even by z.
12. **The game doesn't write over anything that it hasn't itself read or saved.**
13. **I can always get back to my casebook.** One that an earlier version saved opens, and the usual one is the same whichever folder I start from.

## Other rules
### Robots and rooms
- All lamps are dark at a run's first step.
- A robot turns and drives in the same step, and "reverse" turns it round.
- A lamp is counted whenever it's lit, whichever habit decides.
- The ghost appears with its first habit, and there's no test without one. It has its own lamps and crumbs, and passes through the vacuum. Once the two have parted, the box may be dropped on the ghost, which can drive out of it. Until it does, the tile shows both, as in `B▷X`.
- Each room has one box. Moving or removing it holds from the current step to the end, replaces any later moves, and wipes the tape after that step. Test rooms have no box.
- A room is dealt only if the vacuum keeps getting around in it, when there's no box: it visits at least 32 tiles, at least 8 in each sixth of the run, and never spends more than 4 steps in a row on one.

### Tests and hints
- The casebook can't be opened until a test has been acted out.
- Tab, h, c and z work while a failed test's result is shown, and put that message away, unless z has nothing to take back. If I leave while it's shown, I come back to it.
- A hint that finds nothing new is about the habits that I had then, so a later one may still name a pairing. Such hints are listed together, as a count.

### Taking moves back
- z puts every room back as it was, and not just the one on the screen. A room where a test has failed since then comes last under Tab.
- Dropping the box where it already is counts as a move only if that wipes some tape or a later box move. Raising a habit above its twin isn't a move.
- z says when a test or a hint still counts, and when there's nothing to take back. That takes the place of the level's clue until my next key, whether or not that key does anything.

### The casebook, practice and the window
- A case is in the casebook from the moment that it's closed.
- A game that's killed may forget the step that I was on and how far I'd watched, but nothing else.
- A folder or a pipe that's put in the casebook's place during play counts as a change to it, and so does an earlier save of the same game.
- Help that I open with ? isn't open when I come back. If I come back to the help of a new casebook, the vacuum is paused when I close it.
- An empty file isn't a casebook. The folder of a casebook that `--casebook` names has to exist.
- `--case` without `--seed` is practice with a drawn seed, which the way back shows.
- Case numbers go up to 4294967295, and the case after that is case 7 again.
- In a window smaller than 80 by 24, the game waits.
