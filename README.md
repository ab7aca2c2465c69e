# boardheat

This is a library for trying fan settings on a circuit board before a prototype exists. It spreads heat
through the board and its heat sinks, while the fans speed up and hot parts throttle, which means that they
slow down to cool.

You call it from C. You give it a grid of copper coverage, and the parts, sinks, fans and airflow paths.
You then run it in ticks of simulated time, and give it each part's power load for each tick. It gives back
temperatures, noise estimates, the moments when parts slow down and resume, and which part warms which.

## Try it

You need `stet` and a C compiler. In this folder, build the library and the demo, and then run the demo.

    stet release boardheat.stet --lib c -o out
    cc -O2 -iquote out hosts/c/demo.c out/boardheat_rt.c out/boardheat_try.c out/libboardheat.a -pthread -lm -o out/demo
    out/demo

The demo runs an invented ATX board for ten minutes with quiet fans. It prints the temperatures each
minute, and each moment at which a part slows down or resumes. Its output begins like this.

```text
time         CPU     VRM  memory     GPU     SSD chipset    CPU fan  front fan     noise
  60.0 s    31.5    29.8    30.3    30.5    29.4    44.4    500 rpm    375 rpm   9.4 dBA
 120.0 s    81.6    50.8    38.9    31.4    31.4    55.1   1077 rpm    808 rpm  26.0 dBA
 180.0 s    92.5    59.9    45.1    31.8    32.2    59.0   1249 rpm    937 rpm  29.2 dBA
 214.2 s    CPU slows down
 229.7 s    CPU resumes
```

It then shows which part warms which, and ends with a map of the board and the heat's balance.

```text
Degrees by which the part on the left has warmed each part:
             CPU     VRM  memory     GPU     SSD chipset
CPU         29.5     5.6     2.4     0.0     0.1     0.2
VRM          0.3    18.9     0.6     0.0     0.1     0.1
memory       0.2     0.3    24.4     0.0     0.1     0.4
GPU          0.0     0.2     0.3    49.6     6.1     4.2
SSD          0.0     0.0     0.0     0.0    33.2     0.3
chipset      0.0     0.0     0.2     0.2     0.4    42.2
```

Run `out/demo 70` to try fans that reach top speed when the CPU is at 70 C. They're about 10 dB louder
under load, and it no longer prints `CPU slows down`.

To describe a board of your own, start from hosts/c/sample_board.h. out/boardheat.h has every field,
with its unit and its range.

## Calling it

A program describes its design, starts a simulation, and then runs it a tick at a time. This one gives 5 W
to a chip on a small board with no fan. The chip slows down to 1 W when it reaches 90 C, and resumes once it
has been below 75 C for 20 ticks.

```c
#include <stdio.h>
#include "boardheat.h"

int main(void) {
  double coverage[] = {0.9, 0.9, 0.5, 0.5};
  boardheat_Part chip = {
    .footprint = {.column = 0, .row = 0, .columns = 1, .rows = 1},
    .heat_capacity = 2, .board_resistance = 4,
    .throttle = {.is_some = true,
                 .value = {.trip_celsius = 90, .release_celsius = 75, .release_ticks = 20, .limit_watts = 1}},
  };
  boardheat_Design design = {
    .room_celsius = 25, .tick_seconds = 0.1, .still_film = 8,
    .board = {.columns = 2, .rows = 2, .cell_mm = 20, .laminate_mm = 1.5, .copper_mm = 0.14,
              .coverage = {.data = coverage, .size = 4}},
    .parts = {.data = &chip, .size = 1},
  };
  boardheat_SimulationOrBadDesign made;
  if (boardheat_try_Simulation_new(NULL, &design, &made) != boardheat_RETURNED) return 1;
  if (made.kind != boardheat_SimulationOrBadDesign_ok) return 1;

  double watts = 5;
  for (int tick = 0; tick < 1500; tick++) {
    boardheat_EventListOrTickProblem ran = boardheat_Simulation_tick(&made.ok, (boardheat_F64Slice){&watts, 1});
    if (ran.kind != boardheat_EventListOrTickProblem_ok) return 1;
    for (size_t i = 0; i < ran.ok.size; i++) {
      boardheat_Event event = ran.ok.data[i];
      printf("%.1f s: %s\n", event.seconds, event.change == boardheat_Change_throttled ? "slows" : "resumes");
    }
    boardheat_drop_EventList(&ran.ok);
  }
  boardheat_drop_Simulation(&made.ok);
}
```

Save it as out/example.c, and then build and run it. The later examples are run in the same way.

    cc -O2 -iquote out out/example.c out/boardheat_rt.c out/boardheat_try.c out/libboardheat.a -pthread -lm -o out/example
    out/example

It prints these three lines.

```text
59.7 s: slows
107.3 s: resumes
119.2 s: slows
```

These are all of the library's calls.

| `boardheat_Simulation_…` | Gives |
|-|-|
| `new`, `tick` | A simulation, and the parts that slowed down or resumed in a tick |
| `set_fan_manual`, `set_fan_automatic` | Nothing, or why the fan couldn't be put on a manual speed or returned from one |
| `part_readings`, `sink_celsius`, `zone_readings`, `board_celsius` | Temperatures, with each part's power and each zone's airflow |
| `fan_readings`, `noise_dba` | Each fan's demand, target and its cause, speed, starts and noise, and their noise together |
| `warming_by` | The degrees that one part has added to each part, sink, zone and cell. Set its `is_traced` first |
| `balance` | The joules supplied, stored and carried away |
| `seconds`, `steps_per_tick` | The simulated time, and how finely a tick is divided |

- Free each list or Warming that you're given with its `boardheat_drop_…`. The library keeps no history.
- Items that don't fit together, and bad loads, come back as failures. **A number in a design that's
  outside its range aborts `boardheat_Simulation_new`.** For designs that people type in, call
  `boardheat_try_Simulation_new`, as the example does, and it returns a status instead.
- Simulations share nothing, so each fan setting can run on a thread of its own.

## How far to trust it

- **The main rules for fans and throttles are proved,** for every design and load. A shared fan aims for at
  least the highest demand among its parts. A part is throttled when its peak in a tick reaches its trip
  temperature, and resumes only once its peaks have been below its release temperature for the full count of
  ticks. It's also proved that once a design is accepted, no load or fan call can abort your program, short
  of 2^56 ticks or running out of memory.
- **The heat's balance is checked on every tick.** A tick fails unless the heat supplied equals the heat
  stored plus the heat carried away, to within a millionth plus a microjoule.
- **The temperatures and their peaks are only tested,** against textbook cases and the model's exact answer.
  The noise, which part warms which, and the calls from C are only tested too. Nothing has been compared with
  a real board.

The full lists are under [What's proved, checked and tested](#whats-proved-checked-and-tested).

## Limits to know about

The library gives no warning of any of these. A good check on any result is to run it again with a shorter tick.

- **A long tick lets a part run far past its trip,** since a throttle acts only at the end of a tick. The chip
  above trips at 90 C. With ticks of 0.1 s, it peaks at 90.01 C in the tick that first throttles it. With ticks
  of 50 s, it isn't throttled until 100 s, and by then it has reached 115.47 C.
- **A throttled part never resumes if its release temperature is at or under the room's,** since nothing gets
  colder than the room. If you leave `release_celsius` out, C makes it 0. The chip above then slows down once,
  and is still held to 1 W after an idle hour has cooled it to 25 C.
- **A fan's ramp that fills a tick can put a part tens of degrees out, and on the cool side,** since a fan cools
  at one mean speed for a whole tick. When a fan spins down for all of a 60 s tick, a part that draws 200 W can
  read 106.71 C, where ticks of 10 ms give 138.44 C. So a trip can come late, or be missed.
- **The readings can't always show that a temperature is [within 1 C](#accuracy).** That promise needs the cells
  under a part to move slowly, but a cell beside a burst can read no movement when it has really moved. After a
  20 ms burst of 7 W on one 1 mm cell, the next cell and a light part on it can both read 25.00 C, for an
  exact 27.93 and 27.90 C. A shorter tick shows it, and with ticks of 0.2 ms they read 27.91 and 27.88 C.
- **A near-perfect mount is very slow.** On a sink of 15 J/K, a tick of 0.1 s has 2 steps with a mount of 0.1 K/W,
  and 7,408 with one of 1e-6 K/W. Read `steps_per_tick` before a long run. A design that would need steps of under
  a microsecond is refused as `too_stiff`, as that mount is on a sink of 1 J/K.
- **A zone of air for each cell is very slow too,** and `steps_per_tick` doesn't warn of it. On 74,000 cells, a
  tick took 270 ms that way, against 0.4 ms with one zone.

## Fan settings

Each of these is off at zero, which is what you get by leaving it out.

| Field | Of a | Range |
|-|-|-|
| `hysteresis` | curve | 0 to 200 C |
| `step_down_ticks`, the delay | fan | 0 to a million ticks |
| `running_floor`, `start_speed` | fan | 0 to 1, as fractions of top speed |

A fan's target is worked out at the start and after each tick, in six steps that can only raise it.

1. **`minimum`.** It begins at the fan's minimum speed, or at its `manual` speed if you've set one.
2. **`curve`.** It's raised to each curve's speed at its part's temperature, which is the one at the tick's
   end and not the peak. The highest of those and the minimum speed is the fan's `demand`.
3. **`hysteresis`.** Each curve remembers a temperature, which moves as little as it takes to be no lower
   than its part's, and no more than the hysteresis above it. The target is raised to each curve's speed there.
4. **`delay`.** With a delay of N, it's raised to the highest that steps 2 and 3 asked for the N previous times.
5. **`floor`.** If it's above zero, it's raised to the running floor. The fan still passes through lower
   speeds on its way up or down.
6. **`kick`.** A fan at rest whose target is above zero aims for at least its start speed, until it gets
   there or step 5 gives zero. One that's still turning begins no kick.

A reading's `cause.kind` is the last step that strictly raised the target, such as `boardheat_Cause_delay`.
For steps 2 and 3, `cause.curve` or `cause.hysteresis` is the part whose curve did it, taking the earliest
curve in a tie. `starts` counts the ticks that the fan began at rest and ended turning. A long delay takes
hardly more time than none, and up to about 16 bytes for each of its ticks.

To enter **"start at 55 C, stop below 45 C"**, give the fan a minimum speed of 0, and a curve that steps
up from 0 at 55 C, with a hysteresis of 10.

```c
#include <stdio.h>
#include "boardheat.h"

int main(void) {
  boardheat_CurvePoint step[] = {{.celsius = 55, .speed = 0}, {.celsius = 55, .speed = 0.5}};
  boardheat_Curve curve = {.part = 0, .points = {.data = step, .size = 2}, .hysteresis = 10};
  boardheat_Fan fan = {
    .top_rpm = 2000, .top_cfm = 50, .top_dba = 38, .spin_up_seconds = 4, .spin_down_seconds = 10,
    .min_speed = 0, .curves = {.data = &curve, .size = 1},
  };

  // The fan blows through one zone, which holds the processor's heat sink.
  double coverage = 0.5;
  int64_t first_zone = 0;
  boardheat_Zone zone = {0};
  boardheat_AirPath path = {.fan = 0, .share = 1, .zones = {.data = &first_zone, .size = 1}};
  boardheat_Sink sink = {
    .heat_capacity = 350, .still_conductance = 0.4,
    .fins = {.is_some = true, .value = {.zone = 0, .conductance = 7, .rated_cfm = 60}},
  };
  boardheat_Part cpu = {
    .footprint = {.columns = 1, .rows = 1}, .heat_capacity = 20, .board_resistance = 4,
    .mount = {.is_some = true, .value = {.sink = 0, .resistance = 0.1}},
  };
  boardheat_Design design = {
    .room_celsius = 25, .tick_seconds = 0.1, .still_film = 8,
    .board = {.columns = 1, .rows = 1, .cell_mm = 20, .laminate_mm = 1.5, .copper_mm = 0.14,
              .coverage = {.data = &coverage, .size = 1}},
    .parts = {.data = &cpu, .size = 1}, .sinks = {.data = &sink, .size = 1},
    .fans = {.data = &fan, .size = 1}, .zones = {.data = &zone, .size = 1},
    .paths = {.data = &path, .size = 1},
  };
  boardheat_SimulationOrBadDesign made;
  if (boardheat_try_Simulation_new(NULL, &design, &made) != boardheat_RETURNED) return 1;
  if (made.kind != boardheat_SimulationOrBadDesign_ok) return 1;

  double watts = 30;
  bool was_on = false;
  for (int tick = 0; tick < 9000; tick++) {
    boardheat_EventListOrTickProblem ran = boardheat_Simulation_tick(&made.ok, (boardheat_F64Slice){&watts, 1});
    if (ran.kind != boardheat_EventListOrTickProblem_ok) return 1;
    boardheat_FanReadingList fans = boardheat_Simulation_fan_readings(&made.ok);
    boardheat_PartReadingList parts = boardheat_Simulation_part_readings(&made.ok);
    bool is_on = fans.data[0].target > 0;
    if (is_on != was_on) printf("%s at %.1f C\n", is_on ? "starts" : "stops", parts.data[0].celsius);
    was_on = is_on;
    boardheat_drop_PartReadingList(&parts);
    boardheat_drop_FanReadingList(&fans);
    boardheat_drop_EventList(&ran.ok);
  }
  boardheat_drop_Simulation(&made.ok);
}
```

It prints each time that the fan starts or stops in those fifteen minutes.

```text
starts at 55.0 C
stops at 45.0 C
starts at 55.0 C
stops at 45.0 C
```

## Setting a fan by hand

Before the first tick or between any two, `set_fan_manual` puts a fan on a manual speed, from 0 to 1 of its
top speed. It stays on that until you set another, or return it with `set_fan_automatic`. Its reading shows
the new target at once, and the next tick moves toward it.

- **A manual speed takes the minimum speed's place in step 1,** with the cause `manual`. Steps 2 to 6 follow
  as on automatic, so it can't hold a fan under what its curves, their hysteresis, its delay or its floor call
  for. The cause tells you when one of them has raised it.
- It can be under the fan's minimum speed. So 0 stops a fan for which steps 2 to 4 ask nothing, and a target
  can be under a `demand` that's just the minimum speed.
- The delay never holds on to a manual speed, so a fan that's returned aims at once for what the six steps give.
- Between two ticks, or before the first, only the last successful call for a fan counts. So you can clear
  your settings and enter them again without losing a kick. A tick that's run with a target of 0 ends one.
- Neither call takes simulated time, or counts toward a delay. Returning an automatic fan does nothing.
- A fan that doesn't exist is refused as `unknown_fan`, and otherwise a speed that isn't from 0 to 1 as
  `bad_speed`. A refused call changes nothing, and never aborts.

To enter **the power-on burst**, set the fan to 1 before the first tick, and return it when the burst is
over. This one lasts five seconds.

```c
#include <stdio.h>
#include "boardheat.h"

int main(void) {
  double coverage = 0.5;
  boardheat_Part chip = {.footprint = {.columns = 1, .rows = 1}, .heat_capacity = 2, .board_resistance = 4};
  boardheat_Fan fan = {
    .top_rpm = 2000, .top_cfm = 50, .top_dba = 38, .spin_up_seconds = 4, .spin_down_seconds = 4,
    .min_speed = 0.2,
  };
  boardheat_Design design = {
    .room_celsius = 25, .tick_seconds = 1, .still_film = 8,
    .board = {.columns = 1, .rows = 1, .cell_mm = 20, .laminate_mm = 1.5, .copper_mm = 0.14,
              .coverage = {.data = &coverage, .size = 1}},
    .parts = {.data = &chip, .size = 1}, .fans = {.data = &fan, .size = 1},
  };
  boardheat_SimulationOrBadDesign made;
  if (boardheat_try_Simulation_new(NULL, &design, &made) != boardheat_RETURNED) return 1;
  if (made.kind != boardheat_SimulationOrBadDesign_ok) return 1;

  if (boardheat_Simulation_set_fan_manual(&made.ok, 0, 1).kind != boardheat_NothingOrFanProblem_ok) return 1;

  double watts = 1;
  for (int tick = 0; tick < 9; tick++) {
    if (tick == 5) {
      if (boardheat_Simulation_set_fan_automatic(&made.ok, 0).kind != boardheat_NothingOrFanProblem_ok) return 1;
    }
    boardheat_EventListOrTickProblem ran = boardheat_Simulation_tick(&made.ok, (boardheat_F64Slice){&watts, 1});
    if (ran.kind != boardheat_EventListOrTickProblem_ok) return 1;
    boardheat_FanReadingList fans = boardheat_Simulation_fan_readings(&made.ok);
    printf("%.0f rpm\n", fans.data[0].rpm);
    boardheat_drop_FanReadingList(&fans);
    boardheat_drop_EventList(&ran.ok);
  }
  boardheat_drop_Simulation(&made.ok);
}
```

It prints the fan's speed after each second.

```text
500 rpm
1000 rpm
1500 rpm
2000 rpm
2000 rpm
1500 rpm
1000 rpm
500 rpm
400 rpm
```

## The model

- **The board** is one layer of square cells, each mixing copper and FR-4 by its coverage. Both faces
  lose heat to the room. Its edges lose none.
- **A part** has one temperature, a resistance to its footprint, and perhaps another to a sink. Parts may
  share a sink. A sink loses heat to the room, and through its fins to a zone's air.
- **Air** comes from the room, follows a path through zones, and leaves. It's well mixed in each zone,
  so a sink there sees the air as it leaves. Paths may merge and cross. Cooling grows as the flow to the
  power of 0.8. Each fan draws from the room, and there's no model of pressure. A path that comes back
  to a zone by way of another passes through it twice. One that names a zone twice in a row is refused
  as `path_repeats_zone`, even if its share is zero.
- **Still air** carries no heat. A zone through which none moved in the last tick reads the mean of its
  sinks and the cells that it sweeps, each weighted by the conductance that it would have to that air at
  1 CFM. With no weight at all, it reads the room's temperature. Its warmings are the same mean of theirs.
- **A fan** aims for the highest of its parts' curves and its own minimum or manual speed, as its settings
  raise that. It gets there at a steady rate. Its flow follows its speed, and its noise is
  `top_dba + 50 log10(speed)`.
- **In a tick,** the fans move toward the targets from its start, heat flows at their mean speeds, and
  then each throttle looks at the hottest that its part was during the tick.

A tick is divided into steps of at most 50 ms, and as short as the board needs to stay stable. Ten
minutes of the sample board take about 1 s on one core in 2 mm cells, and 10 s in 1 mm cells (74,000 of
them). Each traced part adds as much again. Each part and each swept zone adds to the time too, which matters
when there are many. With 2,000 parts, 1 mm cells take about ten times as long as with six, and a zone for each
cell takes hundreds of times as long as one zone. Air that loops back among hundreds of zones is slow to solve.
A tick takes about as long late in an idle spell as early in it, whichever parts are idle or traced.

### Accuracy
With the fans steady, and while a part's sink and the cells under it move by less than 0.5 C a tick, its
temperature, its peak and its warming are **within 1 C of this model's exact answer.** That holds at any
tick length, however light the part is, and a light part needs no extra steps.

That goes by how far the cells really move, which their readings can't always show, as
[the limits above](#limits-to-know-about) explain.

There's one more limit: **the zones' temperatures must change by less than 0.5 C a tick, all added together.**
Each sink or cell that the air passes adds to the error downstream. To check a run, add up how far each zone's
`celsius` went up or down in each tick. Go on for one tick after the one that you care about, since a zone
can show a change a tick late. The sample board never reaches 0.04 C.

**Beyond that limit, shorten the tick** until the sum is under 0.5 C. With 55 W at the head of a path of 300
light sinks, ticks of 50 ms give a sum of 46 C, and a part at its end reads 30.34 C for an exact 31.62 C.
Ticks of 0.5 ms are inside the limit, and it reads 31.61 C.

- **If its sink, its cells or that sum move faster,** allow twice the most that any of them has moved in one
  tick: 1 C for each 0.5 C. That error fades as they settle, and not as soon as they slow down. It's
  usually far less, and a part's peak in a burst of its own from cold is under 1% short of its true rise.
- **A warming goes by its own share of that movement,** in the zones too. When two parts on one sink trade a
  load, their shares move while the sink stays still. If they trade 200 W at once on a sink that loses 4 W/K,
  with a tick of 50 ms, their warmings are 0.4 C out if the sink has 5 J/K, and 2 C if it has 1 J/K.
- **None of this holds while a fan ramps.** It cools at one mean speed for a whole tick, so a ramp that fills
  a single tick can leave a part over 30 degrees too cool. That's an example, and not a bound.

A shorter tick lessens each of these, so check a result by trying one.

## What's proved, checked and tested

### Proved
No proof says that a temperature is right. The proofs are about the Stet source, so the C interface is only
tested, and that includes its check of each number in a design.

**Designs and loads**
- Each number in a design is within the range that model/ranges.stet gives. So none is a NaN or
  infinite, and none that's divided by is zero.
- Such a design is accepted exactly when its items fit each other and it isn't too stiff. A refusal
  gives a fault that it really has. No path that's accepted names a zone twice in a row. Finding the
  time constant that makes it too stiff is only tested.
- Loads are refused exactly when their count is wrong or one isn't from 0 to a million watts, and then
  nothing changes.
- Once a design is accepted, no load or fan call can abort the program, short of 2^56 ticks or running out
  of memory. There's no limit on how long a tick takes.
- The design never changes. A part has a warming exactly when it's traced.

**Heat**
- The heat supplied starts at zero. Each tick adds the watts that the parts drew, times its length.
- A tick with good loads succeeds exactly when the heat balances, by the check below. That it does
  balance is only tested, and so are the figures for the heat stored and carried away.

**Fans**
- A curve demands its first speed below its first point, and its last speed from its last point on.
  In between it's within 1e-14 of the straight line. If its speeds never fall, a hotter part never
  demands less.
- A fan's demand is the highest of its minimum speed and its curves' demands, at the temperatures in
  `part_readings`.
- Its target is at least what each of its curves and their hysteresis call for now, and called for within its
  delay. It's never above zero and below its running floor. Both hold on manual too.
- Its target is the speed that the six steps give, from its minimum speed or its manual speed. On automatic,
  that's at least its demand, and each earlier demand within its delay. With all four settings at zero, it's
  then just the demand.
- `starts` counts the ticks that it began at rest and ended turning. The cause of its target, and the part
  that the cause names, are only tested.
- A fan begins on automatic, and only your calls change that or its manual speed. Its hysteresis and delay
  go by its parts and its settings alone.
- Setting or returning a fan is refused exactly when the fan doesn't exist or the speed isn't from 0 to 1.
  If both are wrong, the fan is reported. A refused call changes nothing.
- A call that succeeds changes only that fan's manual speed, so only the last one between two ticks counts.
  Returning a fan that's already automatic changes nothing.
- In each tick a fan moves toward the target that the tick began with. It never passes that, and only
  its spin-up or spin-down time holds it back. It keeps to that rate, except to close a last gap of up to
  a billionth of top speed.
- A fan's mean speed over a tick lies between its speeds at the two ends. If it ramps up or down for the
  whole tick, that's halfway between them, to within 2e-14. That the board is cooled at that speed is only tested.

**Throttles,** in each tick that succeeds
- A running part is throttled exactly when its peak reaches its trip temperature. It resumes exactly when
  its last `release_ticks` peaks were all below its release temperature.
- A part's peak is at least its temperature at the tick's start and end. So a part that reads at or above
  its trip temperature is throttled, and one that reads at or above its release temperature doesn't resume.
  That the peak is exactly the highest of the tick's steps is only tested.
- A part that was throttled when the tick began is given its load or its limit, whichever is less. Any other
  is given its whole load for the whole tick, even if it passes its trip temperature partway through.
- The tick reports each part that slowed down or resumed, once, and no other. So does a tick that fails as
  `out_of_balance`.

### Checked on every tick
The heat supplied equals the heat stored plus the heat carried away, **to within a millionth of the heat
supplied plus a microjoule.** A tick fails with `out_of_balance` otherwise. It has still run, and the
failure holds its events, which you drop. On the sample board the error is under a trillionth. A board
that loses almost no heat can drift out of the tolerance by rounding, in some 1e10 steps.

### Only tested
These are tried by tests, and aren't proved.

- That the heat balances, that nothing is colder than the room, and that the warmings add up. These are
  tried on made-up designs, including short runs with numbers at the ends of their ranges.
- The temperatures, against textbook cases, a plain model and a finer grid. The plain model also checks
  the peaks, each part's warming, the heat stored and the heat carried away.
- The accuracy above, against the model's exact answer on made-up designs, with parts from 1e-9 J/K up and
  ticks from 1 ms to 3 s, and on one die at the shortest and longest ticks. Its limit is tried on made-up air
  paths of up to 32 sinks, and on one of 300.
- That a burst which takes a part's exact temperature past its trip throttles it.
- That air carries heat only downstream, and each zone's flow and heat balance.
- What still air reads, and its warmings, against worked cases and the plain model.
- A fan's mean speed in a tick in which it reaches its target early, and that heat flows at the mean speeds.
- The cause of each target and its part, against worked cases and a plain model of the six steps and of
  manual speeds.
- That a fan on manual runs and cools exactly as it would with that minimum speed.
- That a tick takes about as long with the longest delay as with none, late in a cooling and in a burst after it.
- That a tick takes about as long late in an idle spell as early in it. That's timed for up to a day on one
  board, and made-up designs are checked for the subnormal floats that would slow it.
- That a step is short enough to be stable.
- The figures under "Limits to know about", except for the exact answers beside a burst and the times with
  a zone for each cell, which no test checks.
- Noise.
- That the examples on this page print what it says.
- The calls from C, including a bad number in each field, and several threads at once.
