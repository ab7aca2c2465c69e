// Solves the zones' heat balances together, by sparse Gaussian elimination. A zone's balance is
//
//     rise * (fixed + the sum of its inflows) = watts + the sum of each inflow * its source's rise
//
// Zones are taken out one at a time, and the air that passed through each then goes straight from
// its sources to its destinations. Nothing is subtracted, so no digits cancel.

import ./fading { has_faded }

// What a zone's air is joined to, in W/K.
type Junction {
  // Fresh air and surfaces, whose temperatures aren't being solved for.
  fixed: F64,
  // Each stream is listed at both of its ends, under the zone at its other end.
  inflows: Map<Size, F64> = Map(),
  outflows: Map<Size, F64> = Map(),
}

// Returns the most streams that taking it out could add.
fn Junction.cost(self) -> F64 { F64(@inflows.size) * F64(@outflows.size) }

pub type Balances { junctions: List<Junction> }
  claim every junction in @junctions {
    (every from, _ in junction.inflows { from < @junctions.size })
      and every to, _ in junction.outflows { to < @junctions.size }
  }

pub spec fn Balances.zone_count(self) -> Int { @junctions.size }

// Starts with still air, given the W/K between each zone and the surfaces that it touches.
pub fn Balances.new(conductances: [F64]) -> Balances {
  Balances { junctions: conductances.map(fixed => Junction { fixed }) }
}

pub fn Balances.add_fresh_air(edit self, zone: Size, watts_per_kelvin: F64) {
  proved require zone < @zone_count()

  @junctions[zone].fixed += watts_per_kelvin
}

pub fn Balances.add_stream(edit self, from: Size, to: Size, watts_per_kelvin: F64) {
  proved require from < @zone_count() and to < @zone_count()

  // Air that's at rest, or that comes straight back, changes no balance.
  if watts_per_kelvin == 0.0 or from == to { return }
  @junctions[from].outflows.get_or_insert(to, 0.0) += watts_per_kelvin
  @junctions[to].inflows.get_or_insert(from, 0.0) += watts_per_kelvin
}

// One zone's share in another's watts, or in its rise.
pub type Share { from: Size, to: Size, share: F64 }

spec fn are_within(shares: [Share], zone_count: Int) -> Bool {
  every its in shares { its.from < zone_count and its.to < zone_count }
}

// The steps that turn any watts into rises, in the order that the zones were taken out.
pub type Solution {
  pub readonly watt_shares: List<Share> = [],
  pub readonly watts_per_kelvin: List<F64>,
  pub readonly rise_shares: List<Share> = [],
}
  claim are_within(@watt_shares, @watts_per_kelvin.size)
    and are_within(@rise_shares, @watts_per_kelvin.size)

pub spec fn Solution.zone_count(self) -> Int { @watts_per_kelvin.size }

// Takes the cheapest zone each time. Unless air can get back to a zone, there's always one that
// adds no streams.
pub fn Balances.solve(take self) -> Solution {
  // Still air that touches nothing has no balance to solve, and keeps this 1 W/K to the room.
  var solution = Solution { watts_per_kelvin: List.filled(@junctions.size, 1.0) }
  var queue: Heap<(F64, Size)> = Heap()
  for zone, junction in @junctions { queue.push((junction.cost(), zone), is_cheaper) }

  while queue.pop(is_cheaper) is some((cost, zone)) {
    invariant every entry in queue.items() { entry.1 < @junctions.size }

    // A zone is queued again whenever it changes, so this entry may be out of date.
    if cost != @junctions[zone].cost() { continue }
    for neighbor in @take_out(zone, edit solution) {
      queue.push((@junctions[neighbor].cost(), neighbor), is_cheaper)
    }
  }

  solution
}

fn is_cheaper(a: (F64, Size), b: (F64, Size)) -> Bool { a.0 < b.0 }

// Returns the zones that it was joined to. Taking a zone out a second time does nothing.
fn Balances.take_out(edit self, zone: Size, edit solution: Solution) -> List<Size> {
  proved require zone < @zone_count() == solution.zone_count()

  claim @zone_count() == (old self).zone_count() == solution.zone_count()
  claim every neighbor in result { neighbor < @zone_count() }

  Junction { fixed, inflows, outflows } = replace(edit @junctions[zone], Junction { fixed: 0.0 })
  total = fixed + inflows.values().sum()
  if total == 0.0 { return [] }

  solution.watts_per_kelvin[zone] = total
  for from, inflow in inflows {
    @junctions[from].outflows.swap_remove(zone)
    solution.rise_shares.push(Share { from, to: zone, share: inflow / total })
  }

  for to, outflow in outflows {
    share = outflow / total
    @junctions[to].inflows.swap_remove(zone)
    @junctions[to].fixed += share * fixed
    for from, inflow in inflows { @add_stream(from, to, share * inflow) }
    solution.watt_shares.push(Share { from: zone, to, share })
  }

  inflows.keys() + outflows.keys()
}

pub fn Solution.rises(self, take watts: List<F64>) -> List<F64> {
  proved require watts.size == @zone_count()

  for its in @watt_shares {
    if not has_faded(watts[its.from]) { watts[its.to] += its.share * watts[its.from] }
  }

  var rises = watts
  for zone, watts_per_kelvin in @watts_per_kelvin { rises[zone] /= watts_per_kelvin }
  for its in reverse @rise_shares {
    if not has_faded(rises[its.from]) { rises[its.to] += its.share * rises[its.from] }
  }

  rises
}
