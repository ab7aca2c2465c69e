// Follows each traced part's heat by itself, to show what it warms.

part of boardheat

// Where one part's heat has gone. At given fan speeds the network is linear, so that part's share
// of the heat moves just as if it were alone.
type Trace { source: Size, heat: Heat }

fn run_traces(edit traces: [Trace], network: Network, watts: [Watts], moving_air: Cooling) {
  proved require watts.size == network.design.parts.size and moving_air.fits(network.design)
  proved require every traced in traces {
    traced.source < watts.size and network.holds(traced.heat)
  }

  for edit traced in traces {
    var own_watts: List<Watts> = List.filled(watts.size, 0.0)
    own_watts[traced.source] = watts[traced.source]
    network.run_tick(edit traced.heat, own_watts, moving_air)
  }
}
