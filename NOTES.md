# Notes

## Open questions
- The spec doesn't say whether a ghost has to match in the watched room before it may be tested. It doesn't have to: the test rooms alone decide, since "any rules that match every step in the test rooms win". So a ghost that's marked wrong at home can be told "Solved!". With `--seed 104 --case 3`, "every bump → turn right" above "every 3rd rug → turn left" is marked at step 12, and wins. From case 4 on, about one case in ten has such a guess within one edit of its secret. Should a ghost have to match at home first?
- Coming back to a case with `--seed` and `--case` deals the same test rooms in the same order, so a player can be tested in a room that they studied before they quit. Should a seed repeat the tests too, as it does now, or should they be new each time?

## What must always hold
1. **The vacuum has no other secrets.** Each turn follows from its habits, the lamps that I can see and a small memory of them. It never moves at random.
2. **Every case can be solved.** I can build any secret from my menu, and it wins.
3. **Only behavior is judged.** My habits win if the ghost matches every step in the test rooms, however I phrased them, and they lose if it doesn't.
4. **The mark is honest.** It's on the first step where the ghost and the vacuum differ, and there's none if they don't.
5. **A test is a real test.** Its rooms are ones that I haven't seen since I opened this case, and every secret habit makes a difference in each of them.
6. **Solid things are solid.** The vacuum never drives through a wall, furniture or my box, and the box never lands on it. Neither the ghost nor a trail hides the box.
7. **An experiment doesn't rewrite the past.** A box changes only what happens after I drop it.

## Other rules
- A run is 120 steps long, both when it's watched and in a test. All lamps are dark at its first step.
- A robot turns and drives in the same step, and "reverse" turns it round.
- A secret has one to four habits, and the player has five slots.
- A lamp is counted whenever it's lit, whichever habit decides.
- The ghost appears with its first habit, and there's no test without one. It has its own lamps and crumbs, meets the same box, and passes through the vacuum. Once the two have parted, the box may be dropped on the ghost, which can drive out of it. Until it does, the tile shows both, as in `B▷X`.
- Playing pauses at the first disagreement. Nothing is marked beyond the steps that have been watched.
- Each room has one box. Moving or removing it holds from the current step to the end, replaces any later moves, and wipes the tape after that step. Test rooms have no box.
- Test rooms are dealt without looking at the guess, so a guess that differs from the secret only in ways that they don't bring out still wins. A failed test costs nothing but its count.
- A room is dealt only if the vacuum keeps getting around in it, when there's no box: it visits at least 32 tiles, at least 8 in each sixth of the run, and never spends more than 4 steps in a row on one.
- Case numbers go up to 4294967295, and the case after that is case 7 again.
- In a window smaller than 80 by 24, the game waits.
