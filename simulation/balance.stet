// Checks that the heat balances, as each tick has to.

part of boardheat

// The tolerance as README.md states it. The numbers are written out, so that the constants can't
// drift from them.
spec fn is_balanced(heat: Balance) -> Bool {
  (heat.supplied - (heat.stored + heat.carried_away)).abs() <= 1e-6 * heat.supplied + 1e-6
}

fn Balance.is_within_tolerance(self) -> Bool {
  claim result == is_balanced(self)
  claim if result { @stored == @stored }  // A NaN never balances.

  error = (@supplied - (@stored + @carried_away)).abs()
  error <= balance_tolerance * @supplied + balance_tolerance_joules
}
