# Notes

## Open questions
None.

## Rules that must always hold
1. The heat that I supplied is either stored or was carried away, within a millionth of the heat
   supplied plus a microjoule. Drift after some 1e10 steps on an insulated board is a stated limit.
2. Nothing gets colder than the room, and air carries heat only downstream. Still air carries none.
3. The warming that's blamed on each part adds up to the temperatures that I see, in still air too.
4. With the fans steady, and while a part's sink and the cells under it move by less than 0.5 C a tick,
   its temperature, its peak and the warming blamed on it are within 1 C of the model's exact answer,
   at any tick length. That's so long as the zones' temperatures change by less than 0.5 C a tick, all added
   together, which the sample board's do. README.md says what to do beyond that.
5. A part that reaches its trip temperature is throttled, and so is one that a burst takes clearly past it,
   however light it is. It resumes only after staying below its release temperature for the full count of
   ticks. I'm told each time that either happens.
6. A shared fan follows the highest demand among its parts, so a cool part never slows a hot part's fan.
   It aims at least as high as its curves and their hysteresis call for, at once and for the whole of its
   delay afterwards. An automatic fan whose four settings are all zero aims for just its demand.
7. A manual speed takes the place of the fan's minimum speed, and the other five steps follow as on automatic.
   The delay never holds on to it. Between two ticks, or before the first, only the last successful call to
   set or return a fan counts, and it changes no reading but that fan's target and cause.
8. A fan never aims for a speed above zero and below its running floor.
9. A fan never changes speed faster than its spin-up and spin-down times allow, except that it
   arrives once it's within a billionth of top speed of its target.
10. A design, a load or a fan call that makes no sense is refused, and changes nothing. Of these, only a number
    in a design that's out of range aborts the plain call, and the `try_` form is how to have it refused.
11. Reading changes nothing, and only a tick that runs counts toward a delay.
12. A tick takes about as long with the longest delay as with none, even late in a long, slow cooling. It
    takes about as long late in any idle spell as early in it, whichever parts are idle or traced.

## Other rules
- A warming is a share of the present temperature, with the fans and throttles as they really ran. It
  isn't what would happen with that part switched off.
- A zone's flow goes by the fans' present speeds. So after the tick in which its fan comes to rest, it reads
  0 CFM with the temperature of the air that moved.
- Noise has no floor, so a 40 dBA fan at a tenth of its speed reads -10 dBA.
- A tick can't be interrupted.
- Fans start at rest, and parts start unthrottled, even in a room that's above their trip temperature.
  Such a part is throttled at the end of the first tick.
- Throttling doesn't itself speed up a fan.
- A tick that fails as `out_of_balance` counts toward a delay, a kick and the starts.
- A kick ends when the speed that I read is at least the start speed, with no allowance for rounding. A
  fan that's a rounding short of it, on its way to a higher target, is still in its kick for that tick.
- Once a tick has left a fan with a target of 0, a call that sets it going while it's still turning doesn't
  bring its kick back.
- A release temperature may equal the trip temperature, but not exceed it.
- Footprints may overlap, and so may the areas that zones sweep, as on the two faces of a board. A cell
  under a part still loses heat to the air, which stands for the top of the part.
- A fan's paths may take less than all of its air, and the rest cools nothing. Their shares may add up to a
  billionth over 1, to allow for rounding. A path with under 1e-100 CFM has none.
- A load of under 1e-100 W warms nothing, and the last 1e-100 J of an idle board is dropped. Both count as
  carried away. Any one rise or warming that fades to under 1e-200 C becomes zero.
- A part's heat capacity has no bearing on the number of steps, or on whether a design is too stiff.
- A design that repeats a zone and whose items don't fit in some other way is refused for the other
  reason. One that's also too stiff is refused for the repeat.
- The reasons for refusing a design keep their numbers in C.
