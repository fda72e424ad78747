// How far each deployed wing comes into a cone, at each degree where its item operates. That's up
// to 2,520 solids to test for each item, so a scan is used again until its item or a size changes.
import ./body { Body }
import ./design { Design }
import ./item { Item }
import ./mount { cone_of }
import ./sweep { Sweep }
import ./wings { Wing, WingAngle, Wings }

// A wing's depth at each angle in turn. It's none if the wing is out of the cone, or that's off.
type Depths = List<F64?>

pub type Scan { body: Body, wings: Wings, source: Item, plus_y: Depths, minus_y: Depths }
  claim are_depths(@plus_y, @body, @wings, @source, :plus_y)
  claim are_depths(@minus_y, @body, @wings, @source, :minus_y)

pub spec fn are_depths(depths: [F64?], body: Body, wings: Wings, source: Item, wing: Wing) -> Bool {
  depths.size == 180 and every angle: WingAngle {
    if source.operates_in(:deployed(angle)) {
      identical(
        depths[angle],
        cone_of(body, source).depth_of(wings.solids(body, wing, :deployed(angle))),
      )
    } else {
      depths[angle] is none
    }
  }
}

pub fn Scan.new(design: Design, sweep: Sweep, source: Item) -> Scan {
  proved require sweep.is_for(design)
  claim result.is_for(design, source)

  Scan {
    body: design.body,
    wings: design.wings,
    source,
    plus_y: depths_of(design, sweep, source, :plus_y),
    minus_y: depths_of(design, sweep, source, :minus_y),
  }
}

pub fn Scan.is_for(self, design: Design, source: Item) -> Bool {
  @source == source and @body == design.body and @wings == design.wings
}

pub fn Scan.depths(self, wing: Wing) -> [F64?] {
  claim are_depths(result, @body, @wings, @source, wing)

  if wing == :plus_y { @plus_y[..] } else { @minus_y[..] }
}

fn depths_of(design: Design, sweep: Sweep, source: Item, wing: Wing) -> Depths {
  proved require sweep.is_for(design)
  claim are_depths(result, design.body, design.wings, source, wing)

  beam = cone_of(design.body, source)
  List.filled_by(180, angle => {
    if source.operates_in(:deployed(angle)) {
      beam.depth_of(sweep.solids(wing, angle))
    } else {
      none
    }
  })
}
