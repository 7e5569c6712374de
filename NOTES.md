# Notes

## Open questions
- The spec doesn't say whether a ghost has to match in the watched room before it may be tested. It doesn't have to: the test rooms alone decide, since "any rules that match every step in the test rooms win".

## What must always hold
1. **The vacuum has no other secrets.** Each turn follows from its habits, the lamps that I can see and a small memory of them. It never moves at random.
2. **Every case can be solved.** I can build any secret from my menu, and it wins.
3. **Only behavior is judged.** My habits win if the ghost matches every step in the test rooms, however I phrased them, and they lose if it doesn't.
4. **The mark is honest.** It's on the first step where the ghost and the vacuum differ, and there's none if they don't.
5. **A test is a real test.** Its rooms are ones that I haven't seen in this case, and every secret habit makes a difference in each of them.
6. **Solid things are solid.** The vacuum never drives through a wall, furniture or my box, and the box never lands on it.
7. **An experiment doesn't rewrite the past.** A box changes only what happens after I drop it.
