# Reviews

## 2027-01-07, at 38d3cbf
One bug, which costs time. I saw no wrong answer, no lost heat, and no abort but the one that README.md describes.

### Bug: a long idle run turns 40 times slower, if a sink has no part on it
**Input.** The room is at 25 C, the tick is 10 s and the still film is 8.
- The board is 60 columns by 75 rows of 4 mm, with coverage 0.5, 1.5 mm of laminate and 0.14 mm of copper.
- Its one part has 5 J/K and no mount. It's 2 K/W from the 8 by 8 cells at column 20, row 20.
- One fan of 50 CFM has a minimum speed of 1, spins up in 4 s, and has one path, [0, 1], of share 1.
- Zone 0 sweeps the whole board, with a film of 40 at 50 CFM. Zone 1 sweeps nothing.
- One sink has no part on it, like a bracket or a drive cage in the exhaust. It has 350 J/K, loses 0.4 W/K in
  still air, and has fins of 0.5 W/K at 50 CFM in zone 1.

Give the part 10 W for 60 ticks, and then 0 W for 24 hours (8,640 ticks).

**Right answer.** About 15 s of work, with each hour as quick as the first. README.md says that steps and traced
parts set the cost, and neither changes. The same run takes 15 s with the part mounted on that sink at 1 K/W, and
16 s with an idle load of 1e-9 W in place of 0.

**What it did.** It took 317 s. Each of the first 12 idle hours took about 0.6 s, and each from the 14th on about
28 s, with no recovery. The part and the sink read 25 C at the end, as they should. A like board whose fan was
stopped by hand slowed just as much, from its 41st idle hour.

### For the owner to decide
README.md or NOTES.md allows each of these, but each could mislead someone. 1 to 3 are the likeliest to be met.

1. **A manual speed isn't always obeyed, though the call succeeds.** The ticket says that a fan on manual "aims for
   that speed". With the ticket's fan and its part at 80 C, setting 0.3 or 0 leaves the target at 0.8 (curve). With a
   floor of 0.3, setting 0.1 gives 0.3 (floor). So you can't try a stalled fan, or sweep fixed speeds, without taking
   the curves out of the design. Only the target and its cause show it. This is the open question in NOTES.md.
2. **On manual, the curves still act but their hysteresis doesn't, so a fan can chatter.** In README.md's "start at
   55 C, stop below 45 C", the fan starts twice in 15 minutes. Set it to 0 before the first tick, and it starts 27
   times. That's neither a stopped fan nor the settings that you ship. Manual also goes under the minimum speed.
3. **Two calls with no tick between them can cancel a kick.** Take the ticket's case 5, set the fan to 0.3 and run a
   tick. The next speeds are 0.5, 0.6, 0.35 and 0.3. If you first set 0 and at once 0.3 again, they're all 0.3, and
   the fan never reaches its start speed.
4. **A ramp that fills a tick can be far more than README.md's "10 degrees out", on the cool side.** Take the design
   in 2, with no curve, a part of 2.86 J/K and a sink of 50 J/K, at 200 W with the fan settled at 1. Set it to 0, with
   a tick and a spin-down time of 60 s. The part reads 106.7 C after that tick, and 138.4 C with ticks of 10 ms. With
   0.57 J/K, 10 J/K and 10 s, it's 105.5 C for 130.6 C. A trip can come a tick late, or be missed if the load then drops.
5. **A near-perfect mount is very slow.** On a board like the bug's, with a tick of 0.1 s and a 15 J/K sink, a mount of
   1e-6 K/W takes 7,408 steps a tick, where 0.001 takes 8 and 1.5 takes 2. Only `steps_per_tick` warns of it.

### What I tried
All from C, against a release build.
- 5,000 made-up designs with fan calls, bad calls and bad loads among the ticks, including -0, 5e-324, NaN and the
  extremes of int64_t. Targets, causes, speeds, starts, noise and throttles all matched a model of my own.
- 2,000 designs with neither call, against the build from before the ticket. They matched bit for bit.
- 12,000 designs with steady fans, against the model's exact answer by a matrix exponential. Temperatures, peaks and
  warmings used at most 41% of README.md's allowance, and the warmings added up to within 3e-8 C.
- 27,000 designs with numbers at the ends of their ranges. None was out of balance, not finite or colder than the room.
- A million cells, 10,000 zones in a row, 1,000 zones with loops, and the longest delay with a call before every
  tick. Each was as quick as README.md says. Valgrind found no leak or bad access in 30 of the made-up designs.
- The other stated gaps: a room above the trip, two parts that trade a load, and a number out of range. They behave
  as described. I ran an insulated board for 1.4e8 steps, which drifted by a trillionth, and not for the 1e10.
