// The two deployed wings at every whole degree. That's up to 2,520 solids, so the page keeps them
// for as long as the body and the wings keep their sizes.
import ../geometry/solid { Solid }
import ./body { Body }
import ./collisions { collide }
import ./degrees { Degrees }
import ./design { Design }
import ./wings { Wing, WingAngle, Wings }

// A wing's solids at each angle in turn.
type Turn = List<List<Solid>>

pub type Sweep { body: Body, wings: Wings, plus_y: Turn, minus_y: Turn }
  claim is_turn(@plus_y, @body, @wings, :plus_y) and is_turn(@minus_y, @body, @wings, :minus_y)

spec fn is_turn(turn: [List<Solid>], body: Body, wings: Wings, wing: Wing) -> Bool {
  turn.size == 180 and every angle: WingAngle {
    identical(turn[angle], wings.solids(body, wing, :deployed(angle)))
  }
}

pub fn Sweep.new(body: Body, wings: Wings) -> Sweep {
  Sweep {
    body,
    wings,
    plus_y: turn_of(body, wings, :plus_y),
    minus_y: turn_of(body, wings, :minus_y),
  }
}

pub fn Sweep.is_for(self, design: Design) -> Bool {
  @body == design.body and @wings == design.wings
}

fn turn_of(body: Body, wings: Wings, wing: Wing) -> Turn {
  List.filled_by(180, angle => wings.solids(body, wing, :deployed(angle)))
}

pub fn Sweep.solids(self, wing: Wing, angle: WingAngle) -> read List<Solid> {
  claim identical(result, @wings.solids(@body, wing, :deployed(angle)))

  if wing == :plus_y { @plus_y[angle] } else { @minus_y[angle] }
}

// The degrees at which the wing collides with the solids.
pub fn Sweep.colliding_degrees(self, solids: [Solid], wing: Wing) -> Degrees {
  claim every angle: WingAngle {
    result.has(angle) == collide(solids, @wings.solids(@body, wing, :deployed(angle)))
  }

  Degrees(angle => collide(solids, @solids(wing, angle)))
}
