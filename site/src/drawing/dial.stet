// The aiming dial shows the sky over a face. Its center is straight out, and a point is as many
// units from there as it has degrees of tilt.
import ../model/item { Aim }
import ../model/prospects { aim_step }
import ../model/ranges { Range }
import ./sheet { Point, path_of, toward }

pub fn point_of(aim: Aim) -> Point { toward(F64(aim.azimuth)) * F64(aim.tilt) }

// A point near the center snaps to it, since straight out is the commonest aim.
pub fn aim_at(point: Point) -> Aim {
  if point.length() < 3.0 { return Aim {} }
  azimuth = point.x.atan2(-point.y).to_degrees().round().to_int_clamped().floor_mod(360)
  Aim { tilt: Range.tilt.nearest(point.length().round().to_int_clamped()), azimuth }
}

// The outline of the patch of sky that one tried aim stands for.
pub fn cell_round(aim: Aim) -> Text {
  half = F64(aim_step) / 2.0
  corners = [(-half, -half), (half, -half), (half, half), (-half, half)]
  path_of(corners.map(((out, round)) => toward(F64(aim.azimuth) + round) * (F64(aim.tilt) + out)))
}

test "an aim is found again where it's drawn" (aim: Aim) {
  if aim.tilt > 3 { expect aim_at(point_of(aim)) == aim }
  if aim.tilt < 3 { expect aim_at(point_of(aim)) == Aim {} }
}
