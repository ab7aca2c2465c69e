// Moves all the fans through a tick, and says what a call to set one may change.

part of boardheat

fn Simulation.next_fan_speeds(self) -> List<Fraction> {
  List.filled_by(@network.design.fans.size, at => {
    target = @controllers[at].target().speed
    @network.design.fans[at].next_speed(@fan_speeds[at], target, @network.design.tick_seconds)
  })
}

fn mean_speeds(design: Design, earlier: [Fraction], later: [Fraction]) -> List<Fraction> {
  proved require earlier.size == later.size == design.fans.size

  claim result.size == later.size
  claim every at, fan in design.fans {
    result[at] == fan.mean_speed(earlier[at], later[at], design.tick_seconds)
  }

  List.filled_by(later.size, at => {
    design.fans[at].mean_speed(earlier[at], later[at], design.tick_seconds)
  })
}

fn update_controllers(
  edit controllers: [Controller],
  part_celsius: [F64],
  earlier: [Fraction],
  later: [Fraction],
) {
  proved require earlier.size == later.size == controllers.size
  proved require every controller in controllers { controller.fan.fits(part_celsius.size) }

  claim every at, before in old controllers {
    controllers[at].follows(before, part_celsius, earlier[at], later[at])
  }

  for at in 0..controllers.size {
    controllers[at].observe(part_celsius, earlier[at], later[at])
  }
}

// Says that one fan has been given `manual_speed`, and that nothing else has changed since
// `before`.
spec fn Simulation.follows_call(
  self,
  before: Simulation,
  fan: Int,
  manual_speed: Fraction?,
) -> Bool {
  identical(self, Simulation { ..before, controllers: @controllers })
    and (every at, earlier in before.controllers {
      if at == fan {
        @controllers[at].follows_call(earlier, manual_speed)
      } else {
        identical(@controllers[at], earlier)
      }
    })
}
