# Notes

## Open questions
- **What is a tick spent "below the release temperature"?** Here the part has to be strictly below it
  for the whole tick, so the tick in which it crosses on the way down doesn't count. Counting the
  readings at the ends of ticks would resume it one tick sooner.
- **What is the "stated tolerance"?** SPEC.md gives no number. It's a millionth of the heat supplied,
  plus a microjoule.
- **What does "which part warms which" measure?** Here it's how many degrees of each part's present
  temperature came from another part's heat, with the fans and throttles as they really ran. It isn't
  what would happen with that part switched off, since the fans would then run differently.
- **How accurate must a short burst be?** SPEC.md gives no accuracy. Steps are only as short as stability
  needs, so a light part can read low and miss its trip unless the caller shortens the tick (see
  README.md). Fitting the steps to the lightest part would mend that, and slow the whole board.
- **Must the balance hold for 1e10 steps on an insulated board?** A part that holds a megajoule rounds
  away a load of 0.1 mW at steps of a microsecond, and its ticks would fail as `out_of_balance` after
  2.5 simulated hours. Carrying each temperature's rounding forward would mend that, and slow every step.
- **May a path name a zone twice in a row?** Here each mention is a pass, so `[0, 0]` gives the zone 8 CFM
  from a 4 CFM fan, and cools it to match. It could count once, or be refused.
- **Should noise have a floor?** The fan law has none, so a 40 dBA fan at a tenth of its speed reads
  -10 dBA. A real one would have motor noise, and a speed below which it stalls.
- **Should a number that's out of range be an ordinary refusal?** Here it aborts `Simulation_new`, and the
  `try_` form names its unit but not its field. Naming the field would mean taking the ranges out of the
  header's types.
- **Should a tick's work be limited?** An hour's tick on the stiffest board is 3.6e9 steps, and can't be
  interrupted. A caller can read `steps_per_tick` first.

## Rules that must always hold
1. The heat that I supplied is either stored or was carried away, within the tolerance.
2. A shared fan follows the highest demand among its parts, so a cool part never slows a hot part's fan.
3. A fan never changes speed faster than its spin-up and spin-down times allow, except that it
   arrives once it's within a billionth of top speed of its target.
4. A part that reaches its trip temperature is throttled, and resumes only after staying below its
   release temperature for the full count of ticks. I'm told each time that either happens.
5. Nothing gets colder than the room, and air carries heat only downstream.
6. The warming that's blamed on each part adds up to the temperatures that I see.
7. A design or a load that makes no sense is refused, and a refused load changes nothing.

## Other rules
- Fans start at rest, and parts start unthrottled, even in a room that's above their trip temperature.
  Such a part is throttled at the end of the first tick.
- Throttling doesn't itself speed up a fan. Only the curves do.
- A release temperature may equal the trip temperature, but not exceed it.
- Footprints may overlap, and so may the areas that zones sweep, as on the two faces of a board. A cell
  under a part still loses heat to the air, which stands for the top of the part.
- A fan's paths may take less than all of its air. The rest cools nothing. A path with under 1e-100 CFM
  has none.
- A load of under 1e-100 W warms nothing, and the last 1e-100 J of an idle board is dropped. Both count as
  carried away.
- A fan's shares may add up to a billionth over 1, to allow for rounding.
- A design that would need steps of under a microsecond is refused as `too_stiff`.
