// The limits on each sort of number. The types, such as Tilt, take theirs from here, and so do the
// fields and their refusals. A saved design has to keep opening, so a range can only be widened.
pub table Range | least: Int | most: Int | unit: Str {
  tilt          | 0          | 90        | "°"
  azimuth       | 0          | 359       | "°"
  half_angle    | 1          | 85        | "°"
  reach         | 100        | 20_000    | "mm"
  offset        | -2000      | 2000      | "mm"
  extent        | 10         | 3000      | "mm"
  side          | 100        | 4000      | "mm"
  panels        | 1          | 6         | ""
  wing_angle    | 0          | 179       | "°"
  guard         | 0          | 30        | "°"
}

// The number in the range that's nearest to this one.
pub fn Range.nearest(self, number: Int) -> Int { number.clamp(@least, @most) }
