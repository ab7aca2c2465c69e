# Notes

## Open questions
None.

## Rules that must always hold
1. The heat that I supplied is either stored or was carried away, within a millionth of the heat
   supplied plus a microjoule. Drift after some 1e10 steps on an insulated board is a stated limit.
2. A shared fan follows the highest demand among its parts, so a cool part never slows a hot part's fan.
3. A fan never changes speed faster than its spin-up and spin-down times allow, except that it
   arrives once it's within a billionth of top speed of its target.
4. A part that reaches its trip temperature is throttled, and resumes only after staying below its
   release temperature for the full count of ticks. I'm told each time that either happens.
5. Nothing gets colder than the room, and air carries heat only downstream.
6. The warming that's blamed on each part adds up to the temperatures that I see.
7. A design or a load that makes no sense is refused, and a refused load changes nothing. A number in
   a design that's out of range aborts the plain call, and the `try_` form is how to have it refused.
8. A part that a burst takes clearly past its trip temperature is throttled, however light it is.
9. With the fans steady, and while a part's sink and the cells under it move by less than 0.5 C a tick,
   its temperature, its peak and the warming blamed on it are within 1 C of the model's exact answer,
   at any tick length. README.md gives the limits.

## Other rules
- A tick counts toward release only if the part is strictly below its release temperature throughout, so
  the tick in which it crosses on the way down doesn't count.
- A warming is a share of the present temperature, with the fans and throttles as they really ran. It
  isn't what would happen with that part switched off.
- Noise has no floor, so a 40 dBA fan at a tenth of its speed reads -10 dBA.
- A tick's work has no limit, and it can't be interrupted. A caller can read `steps_per_tick` first.
- Fans start at rest, and parts start unthrottled, even in a room that's above their trip temperature.
  Such a part is throttled at the end of the first tick.
- Throttling doesn't itself speed up a fan. Only the curves do.
- A release temperature may equal the trip temperature, but not exceed it.
- Footprints may overlap, and so may the areas that zones sweep, as on the two faces of a board. A cell
  under a part still loses heat to the air, which stands for the top of the part.
- A fan's paths may take less than all of its air. The rest cools nothing. A path with under 1e-100 CFM
  has none.
- A load of under 1e-100 W warms nothing, and the last 1e-100 J of an idle board is dropped. Both count as
  carried away.
- A fan's shares may add up to a billionth over 1, to allow for rounding.
- A design that would need steps of under a microsecond is refused as `too_stiff`. A part's
  heat capacity has no bearing on that, or on the number of steps.
- A design that repeats a zone and whose items don't fit in some other way is refused for the other
  reason. One that's also too stiff is refused for the repeat.
- The reasons for refusing a design keep their numbers in C.
