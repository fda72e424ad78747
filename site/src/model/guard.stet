// "Keep out of the wings": switches an item off wherever a deployed wing would be in its cone.
import ./degrees { Degrees }
import ./design { Design, Refusal, changes_only_keep_outs }
import ./item { Item }
import ./mount { cone_of }
import ./obstructions { Obstruction, is_in_cone }
import ./ranges { Range }
import ./wings { Wing, WingAngle }

// How many more degrees to keep out on either side.
pub type Guard = Int where Range.guard.least <= it <= Range.guard.most

// What the geometry says, whether or not the item operates at this angle.
spec fn meets_wing(design: Design, source: Item, angle: WingAngle) -> Bool {
  any wing: Wing {
    is_in_cone(design, Obstruction { source, obstacle: :wing(wing), pose: :deployed(angle) })
  }
}

// Whether a wing is in the cone at most so many degrees away, going either way round.
spec fn is_guarded(design: Design, source: Item, guard: Guard, angle: WingAngle) -> Bool {
  any met: WingAngle {
    meets_wing(design, source, met) and min((angle - met).abs(), 180 - (angle - met).abs()) <= guard
  }
}

pub fn keep_out_of_wings(edit design: Design, id: u32, guard: Guard) {
  spec before = old design
  claim if fails { identical(design, before) }
  claim changes_only_keep_outs(before, design, id)

  // It's refused just when it would add nothing, or leave nothing.
  claim fails == any item in before.items {
    item.id == id
      and ((every angle: WingAngle {
        item.keep_outs.has(angle) or not is_guarded(before, item, guard, angle)
      })
        or every angle: WingAngle {
          item.keep_outs.has(angle) or is_guarded(before, item, guard, angle)
        })
  }

  claim every i, item in before.items {
    if succeeds and item.id == id {
      every angle: WingAngle {
        design.items[i].keep_outs.has(angle)
          == (item.keep_outs.has(angle) or is_guarded(before, item, guard, angle))
      }
    }
  }

  // Nobody who has pressed the button is left with a cone that falls on a deployed wing.
  claim every item in design.items {
    if succeeds and item.id == id and item.way == :whole_turn {
      every angle: WingAngle {
        not (item.operates_in(:deployed(angle)) and meets_wing(design, item, angle))
      }
    }
  }

  item = design.item(id) else return
  met = degrees_meeting_wing(design, item)
  added = with_guard(met, guard)
  prove every angle: WingAngle { added.has(angle) == is_guarded(before, item, guard, angle) }
  if met.is_empty() { fail Refusal.no_wing_in_cone }
  design.keep_out(id, added)
}

// The degrees at which a wing would be in the item's cone.
fn degrees_meeting_wing(design: Design, source: Item) -> Degrees {
  claim every angle: WingAngle { result.has(angle) == meets_wing(design, source, angle) }

  beam = cone_of(design.body, source)
  Degrees(angle => Wing.all.any(wing => {
    beam.deepest(design.wings.solids(design.body, wing, :deployed(angle))) is not none
  }))
}

fn with_guard(degrees: Degrees, guard: Guard) -> Degrees {
  claim every angle: WingAngle {
    result.has(angle) == any met: WingAngle {
      degrees.has(met) and min((angle - met).abs(), 180 - (angle - met).abs()) <= guard
    }
  }

  Degrees(angle => is_near_any(degrees, angle, guard))
}

fn is_near_any(degrees: Degrees, angle: WingAngle, guard: Guard) -> Bool {
  for met in 0..180 {
    if degrees.has(met) and (met - angle + guard).floor_mod(180) <= 2 * guard { return true }
  }

  false
}
