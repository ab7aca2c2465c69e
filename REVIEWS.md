# Reviews

## 2027-01-07, at 38d3cbf
One bug, which costs time. I saw no wrong answer, no lost heat, and no abort but the one that README.md describes.

### Bug: a long idle run turns 40 times slower, if a sink has no part on it
**Input.** The room is at 25 C, the tick is 10 s and the still film is 8.
- The board is 60 columns by 75 rows of 4 mm, with coverage 0.5, 1.5 mm of laminate and 0.14 mm of copper.
- Its one part has 5 J/K and no mount. It's 2 K/W from the 8 by 8 cells at column 20, row 20.
- One fan of 50 CFM has a minimum speed of 1, spins up in 4 s, and has one path, [0, 1], of share 1.
- Zone 0 sweeps the whole board, with a film of 40 at 50 CFM. Zone 1 sweeps nothing.
- One sink has no part on it, like a bracket or a drive cage in the exhaust. It has 350 J/K, loses 0.4 W/K in
  still air, and has fins of 0.5 W/K at 50 CFM in zone 1.

Give the part 10 W for 60 ticks, and then 0 W for 24 hours (8,640 ticks).

**Right answer.** About 15 s of work, with each hour as quick as the first. README.md says that steps and traced
parts set the cost, and neither changes. The same run takes 15 s with the part mounted on that sink at 1 K/W, and
16 s with an idle load of 1e-9 W in place of 0.

**What it did.** It took 317 s. Each of the first 12 idle hours took about 0.6 s, and each from the 14th on about
28 s, with no recovery. The part and the sink read 25 C at the end, as they should. A like board whose fan was
stopped by hand slowed just as much, from its 41st idle hour.

### For the owner to decide
README.md or NOTES.md allows each of these, but each could mislead someone. 1 to 3 are the likeliest to be met.

1. **A manual speed isn't always obeyed, though the call succeeds.** The ticket says that a fan on manual "aims for
   that speed". With the ticket's fan and its part at 80 C, setting 0.3 or 0 leaves the target at 0.8 (curve). With a
   floor of 0.3, setting 0.1 gives 0.3 (floor). So you can't try a stalled fan, or sweep fixed speeds, without taking
   the curves out of the design. Only the target and its cause show it. This is the open question in NOTES.md.
2. **On manual, the curves still act but their hysteresis doesn't, so a fan can chatter.** In README.md's "start at
   55 C, stop below 45 C", the fan starts twice in 15 minutes. Set it to 0 before the first tick, and it starts 27
   times. That's neither a stopped fan nor the settings that you ship. Manual also goes under the minimum speed.
3. **Two calls with no tick between them can cancel a kick.** Take the ticket's case 5, set the fan to 0.3 and run a
   tick. The next speeds are 0.5, 0.6, 0.35 and 0.3. If you first set 0 and at once 0.3 again, they're all 0.3, and
   the fan never reaches its start speed.
4. **A ramp that fills a tick can be far more than README.md's "10 degrees out", on the cool side.** Take the design
   in 2, with no curve, a part of 2.86 J/K and a sink of 50 J/K, at 200 W with the fan settled at 1. Set it to 0, with
   a tick and a spin-down time of 60 s. The part reads 106.7 C after that tick, and 138.4 C with ticks of 10 ms. With
   0.57 J/K, 10 J/K and 10 s, it's 105.5 C for 130.6 C. A trip can come a tick late, or be missed if the load then drops.
5. **A near-perfect mount is very slow.** On a board like the bug's, with a tick of 0.1 s and a 15 J/K sink, a mount of
   1e-6 K/W takes 7,408 steps a tick, where 0.001 takes 8 and 1.5 takes 2. Only `steps_per_tick` warns of it.

### What I tried
All from C, against a release build.
- 5,000 made-up designs with fan calls, bad calls and bad loads among the ticks, including -0, 5e-324, NaN and the
  extremes of int64_t. Targets, causes, speeds, starts, noise and throttles all matched a model of my own.
- 2,000 designs with neither call, against the build from before the ticket. They matched bit for bit.
- 12,000 designs with steady fans, against the model's exact answer by a matrix exponential. Temperatures, peaks and
  warmings used at most 41% of README.md's allowance, and the warmings added up to within 3e-8 C.
- 27,000 designs with numbers at the ends of their ranges. None was out of balance, not finite or colder than the room.
- A million cells, 10,000 zones in a row, 1,000 zones with loops, and the longest delay with a call before every
  tick. Each was as quick as README.md says. Valgrind found no leak or bad access in 30 of the made-up designs.
- The other stated gaps: a room above the trip, two parts that trade a load, and a number out of range. They behave
  as described. I ran an insulated board for 1.4e8 steps, which drifted by a trillionth, and not for the 1e10.

## 2027-01-07, at 4e0b94a
A second look, where the review above didn't go. One new bug, which is small and takes an unusual design. The slow
idle run above is still there, and it can also strike a busy board.

### Bug: a part far down a long air path is more than 1 C out, though its sink moves slowly
**Input.** The room is at 25 C, the tick is 50 ms and the still film is 8.
- The board is one 20 mm cell, with coverage 0.5, 1.5 mm of laminate and 0.14 mm of copper.
- One fan of 2 CFM has a minimum speed of 1, spins up in 1 ms, and has one path of share 1, through zones 0 to 299 in
  order. No zone sweeps anything.
- Each zone has a sink, with fins of 1 W/K at 2 CFM and no loss in still air. Sink 0 has 1 J/K, and the rest 0.06 J/K.
- Part 0 has 1e-3 J/K, and is mounted on sink 0 at 0.1 K/W. Part 1 has 1e-6 J/K, and is mounted on sink 299 at
  100 K/W. Both are 1e9 K/W from the board.

Run two idle ticks, so that the fan is steady. Then give part 0 55 W and part 1 nothing, for 305 ticks.

**Right answer.** Part 1 reads within 1 C of 31.62 C, by rule 9 of NOTES.md and README.md's "Accuracy". Its cell is
still, and its sink never moves by 0.5 C a tick, either exactly (0.44 at most) or as read (0.49). The 31.62 is from a
matrix exponential, and the library itself gives 31.60 with ticks of 1 ms.

**What it did.** Part 1 read 30.34 C, which is 1.27 C too cool, and it was over 1 C out in 61 ticks. With 1,000 zones
it's 1.59 C out, while its sink moves by only 0.32 C a tick. With 100 zones and 40 W, it kept within the rule.

### More on the slow idle run: the board needn't be idle
It's enough that one traced part is. Take that bug's design, trace its part, and add a like part, untraced, at column
40, row 40. Give both 10 W for 60 ticks, and then only the second. Each of the next 13 hours took about 1.2 s, and the
three after that took 17, 27 and 29 s. Each should take about 1.2 s. With no part traced, all 16 took about 0.7 s.

### For the owner to decide
README.md, NOTES.md or the header allows each of these, but each could mislead someone.

1. **Air that has stopped reads as the room's, however hot it is there.** Take the design in README.md's "start at
   55 C, stop below 45 C", with no curve, at 30 W for an hour. At a minimum speed of 0.0001, the zone reads 66.4 C beside
   a sink at 97.1 C. At 0, it reads 25.0 C beside a sink at 97.4 C. So a plot shows the air at its coolest when the fan
   stops. Only the header says so.
2. **A long tick lets a part run far past its trip, and "at any tick length" doesn't warn of it.** The chip in
   README.md's first example trips at 90 C. It peaks at 90.1 C with ticks of 0.1 s, 97.4 C with 10 s, and 125.5 C with 60 s.
3. **A throttle whose `release_celsius` is left out never resumes.** C fills in 0, which is under the room's temperature,
   and the design is accepted. The same chip then slows once, and stays at its limit for the rest of the run.
4. **The readings can't always tell you whether the 1 C holds.** Take two 1 mm cells of the bug's board and a tick of
   20 ms. Give 7 W to a part of 1e-4 J/K, at 10 K/W from the first. After a tick, a part of 1e-6 J/K at 100 K/W from the
   second reads 25.0 C for an exact 27.9 C. Its cell has really moved, but it too reads 25.0 C.
5. **A zone for each cell, as from an airflow solver, is slow.** On 244 by 304 cells of 1 mm, a tick of 0.1 s takes
   0.6 ms with one zone, 6 ms with zones of 4 by 4 cells, and over 200 ms with one for each cell. That's over 20 minutes
   for a ten-minute run. README.md says that each zone "adds a little", and `steps_per_tick` is 4 for all three.

### What I tried
All from C, against a release build, with an exact model of my own.
- A search that kept changing small designs to make their error worse, in 4.7 million tries. A burst's peak was at most
  0.55% short, against the stated 1%. Three cells, parts and sinks could be pushed to 1.27 times the allowed error, by
  a trade of loads that I worked out as the difference of two runs. 20,000 fine boards with bursts used at most 59% of it.
- 9,600 designs with ramping fans, manual calls, throttles and crossing paths, on cells of 20 mm or more. Every part,
  sink, cell and zone was within 0.07 C of the exact answer at the fans' mean speeds, and the zones' warmings added up.
- Each of those again, rotated, renumbered, untraced and with its paths split in two. They agreed to within 3e-13 C.
- Hosts with other rounding modes, flush-to-zero or floating-point traps, four threads on 128 KB stacks, and a
  simulation that's moved between threads. All gave the same bits. The header compiles as C99, C11 and C++.
- Refused designs beside a running one, rubbish in unused options, no parts at all, and 200,000 ticks. Memory didn't grow.
- An insulated board for 7e9 steps. It drifted by 1.7e-7 of the heat supplied, which is inside the tolerance.
- The sample board's times, 2,000 parts, 100 traced parts and bare laminate. Each was as quick as README.md says.
