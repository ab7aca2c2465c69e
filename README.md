# boardheat

A library for C that spreads heat through a circuit board and its heat sinks, while fans and
throttling respond. You give it a grid of copper coverage, parts, sinks, fans and airflow paths, and
then each tick's power loads. It gives back temperatures, noise estimates, the moments when parts slow
down and resume, and which part warms which.

## Try it

    stet release boardheat.stet --lib c -o out
    cc -O2 -iquote out hosts/c/demo.c out/boardheat_rt.c out/boardheat_try.c out/libboardheat.a -pthread -lm -o out/demo
    out/demo        # quiet fans, with which the CPU throttles
    out/demo 70     # fans that reach top speed at 70 C

The demo runs an invented ATX board for ten minutes. It prints the temperatures, each throttling, a
map of the board, and how many degrees each part on the left has added to each of the others:

                 CPU     VRM  memory     GPU     SSD chipset
    CPU         29.5     5.6     2.4     0.0     0.1     0.2
    GPU          0.0     0.2     0.3    49.6     6.1     4.2

To describe a board of your own, start from hosts/c/sample_board.h. out/boardheat.h has every field,
with its unit and its range.

## Calling it

This is one chip on a small board, with no fan. Build it as the demo is built.

```c
#include <stdio.h>
#include "boardheat.h"

int main(void) {
  double coverage[] = {0.9, 0.9, 0.5, 0.5};
  boardheat_Part chip = {
    .footprint = {.column = 0, .row = 0, .columns = 1, .rows = 1},
    .heat_capacity = 2, .board_resistance = 4,
    .throttle = {.is_some = true,
                 .value = {.trip_celsius = 90, .release_celsius = 75, .release_ticks = 20, .limit_watts = 1}},
  };
  boardheat_Design design = {
    .room_celsius = 25, .tick_seconds = 0.1, .still_film = 8,
    .board = {.columns = 2, .rows = 2, .cell_mm = 20, .laminate_mm = 1.5, .copper_mm = 0.14,
              .coverage = {.data = coverage, .size = 4}},
    .parts = {.data = &chip, .size = 1},
  };
  boardheat_SimulationOrBadDesign made;
  if (boardheat_try_Simulation_new(NULL, &design, &made) != boardheat_RETURNED) return 1;
  if (made.kind != boardheat_SimulationOrBadDesign_ok) return 1;

  double watts = 5;
  for (int tick = 0; tick < 1500; tick++) {
    boardheat_EventListOrTickProblem ran = boardheat_Simulation_tick(&made.ok, (boardheat_F64Slice){&watts, 1});
    if (ran.kind != boardheat_EventListOrTickProblem_ok) return 1;
    for (size_t i = 0; i < ran.ok.size; i++) {
      boardheat_Event event = ran.ok.data[i];
      printf("%.1f s: %s\n", event.seconds, event.change == boardheat_Change_throttled ? "slows" : "resumes");
    }
    boardheat_drop_EventList(&ran.ok);
  }
  boardheat_drop_Simulation(&made.ok);
}
```

| `boardheat_Simulation_…` | Gives |
|-|-|
| `new`, `tick` | A simulation, and the parts that slowed down or resumed in a tick |
| `part_readings`, `sink_celsius`, `zone_readings`, `board_celsius` | Temperatures, with each part's power and each zone's airflow |
| `fan_readings`, `noise_dba` | Each fan's target, speed and noise, and their noise together |
| `warming_by` | The degrees that one part has added to each part, sink, zone and cell. Set its `is_traced` first |
| `balance` | The joules supplied, stored and carried away |
| `seconds`, `steps_per_tick` | The simulated time, and how finely a tick is divided |

- Free each list or Warming that you're given with its `boardheat_drop_…`. The library keeps no history.
- Items that don't fit together, and bad loads, come back as failures. **A number in a design that's
  outside its range aborts `boardheat_Simulation_new`.** For designs that people type in, call
  `boardheat_try_Simulation_new`, as the example does, and it returns a status instead.
- Simulations share nothing, so each fan setting can run on a thread of its own.

## The model

- **The board** is one layer of square cells, each mixing copper and FR-4 by its coverage. Both faces
  lose heat to the room. Its edges lose none.
- **A part** has one temperature, a resistance to its footprint, and perhaps another to a sink. Parts may
  share a sink. A sink loses heat to the room, and through its fins to a zone's air.
- **Air** comes from the room, follows a path through zones, and leaves. It's well mixed in each zone,
  so a sink there sees the air as it leaves. Paths may merge and cross. Cooling grows as the flow to the
  power of 0.8. Each fan draws from the room, and there's no model of pressure.
- **A fan** aims for the highest of its parts' curves and its own minimum, and gets there at a steady
  rate. Its flow follows its speed, and its noise is `top_dba + 50 log10(speed)`.
- **In a tick,** the fans move toward what was demanded at its start, heat flows at their mean speeds, and
  then each throttle looks at the hottest that its part was during the tick.

A tick is divided into steps of at most 50 ms, and as short as the board needs to stay stable. Ten
minutes of the sample board take about 1 s on one core in 2 mm cells, and 10 s in 1 mm cells (74,000 of
them). Each traced part adds as much again. Each part and each swept zone adds a little too, so that
2,000 parts on 1 mm cells take about ten times as long as six. Air that loops back among hundreds of
zones is slow to solve.

**Choose a tick that's short beside what you want to see,** and check it by trying a shorter one. Fans
cool at one mean speed for a whole tick, so a ramp that fills a single tick can put a part 10 degrees
out. A light part lags a change in its load: one with a time constant of 20 ms reads 82 C after a burst
of 50 ms in one tick, and 100 C in ticks of 0.5 ms. None of this has been compared with a real board.

## What's proved, checked and tested

### Proved
**Designs and loads**
- Each number in a design is within the range that model/ranges.stet gives. So none is a NaN or
  infinite, and none that's divided by is zero. A number from C is checked on its way in.
- Such a design is accepted exactly when its items fit each other and it isn't too stiff. A refusal
  gives a fault that it really has. Finding the time constant that makes it too stiff is only tested.
- Loads are refused exactly when their count is wrong or one isn't from 0 to a million watts, and then
  nothing changes.
- No accepted design and no load can take an index or a number out of range, short of 2^56 ticks. Running
  out of memory still stops the call, and there's no limit on how long a tick takes.
- The design never changes. Just the parts that it traces have a warming.

**Heat**
- The heat supplied starts at zero. Each tick adds the watts that the parts drew, times its length.
- A tick with good loads succeeds exactly when the heat balances, by the check below. That it does
  balance is only tested.

**Fans**
- A curve demands its first speed below its first point, and its last speed from its last point on.
  In between it's within 1e-14 of the straight line. If its speeds never fall, a hotter part never
  demands less.
- A fan's target is the highest of its minimum speed and its curves' demands, at the temperatures in
  `part_readings`.
- In each tick a fan moves toward the target that the tick began with. It never passes that, and only
  its spin-up or spin-down time holds it back. It keeps to that rate, except to close a last gap of up to
  a billionth of top speed.

**Throttles,** in each tick that succeeds
- A running part is throttled exactly when its peak reaches its trip temperature. It resumes exactly when
  its last `release_ticks` peaks were all below its release temperature.
- A part's peak is at least its temperature at the tick's start and end. So a part that reads at or above
  its trip temperature is throttled, and one that reads at or above its release temperature doesn't resume.
  That the peak is exactly the highest of the tick's steps is only tested.
- A throttled part is given its load or its limit, whichever is less, and any other part its whole load.
- The tick reports each part that slowed down or resumed, once, and no other. So does one that's out
  of balance.

No proof says that a temperature is right. The proofs are about the Stet source, and not the C interface.

### Checked on every tick
The heat supplied equals the heat stored plus the heat carried away, **to within a millionth of the heat
supplied plus a microjoule.** A tick fails with `out_of_balance` otherwise. It has still run, and the
failure holds its events, which you drop. On the sample board the error is under a trillionth. A board
that loses almost no heat can drift out of the tolerance by rounding, in some 1e10 steps.

### Only tested
- That the heat balances, that nothing is colder than the room, and that the warmings add up. These are
  tried on made-up designs, including short runs with numbers at the ends of their ranges.
- The temperatures, against textbook cases, a plain model and a finer grid. The plain model also checks
  the peaks, each part's warming, the heat stored and the heat carried away.
- That air carries heat only downstream, and each zone's flow and heat balance.
- A fan's mean speed over a tick. It's proved only to lie between the speeds at the tick's two ends.
- That a step is short enough to be stable.
- Noise.
- The calls from C, including a bad number in each field, and several threads at once.
