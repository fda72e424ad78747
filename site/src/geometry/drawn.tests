// Random solids and cones. Round numbers make them level, parallel or touching, as people's do.
import random
import vectors { vec3 }
import ./cone { Cone }
import ./plain { Shape, plain_solid }
import ./solid { Frame, Section, Solid }

pub type Dice { rng: random.Rng, is_round: Bool }

pub fn Dice.new(seed: u32, is_round: Bool) -> Dice { Dice { rng: random.new(seed), is_round } }

pub fn Dice.below(edit self, count: Int) -> Int { @rng.below(count) }

// A number from `low` to `high`. A round one is a whole number of steps above `low`.
pub fn Dice.number(edit self, low: Int, high: Int, step: Int) -> F64 {
  if @is_round { return F64(low + step * @below((high - low) / step + 1)) }
  F64(low) + F64(high - low) * @rng.float()
}

pub fn Dice.whole(edit self, low: Int, high: Int, step: Int) -> Int {
  @number(low, high, step).round().to_int_clamped()
}

// Parts that are level in this frame are only nearly so once they're rounded.
pub fn Dice.bench(edit self) -> Frame {
  Frame { origin: vec3(500.0, @number(-2000, 2000, 500), 0.0) }.leaned(
    @number(0, 180, 30),
    @number(0, 360, 45),
  )
}

fn Dice.frame_on(edit self, bench: Frame) -> Frame {
  origin = bench.point(@number(-100, 100, 50), @number(-100, 100, 50), @number(-100, 100, 50))
  tilt = if @below(2) == 0 { 0.0 } else { @number(0, 180, 45) }
  Frame { ..bench, origin }.leaned(tilt, @number(0, 360, 90))
}

// A box, a drum or a horn, as the real geometry has it and as the plain one does.
pub fn Dice.solid_on(edit self, bench: Frame) -> (Solid, Shape) {
  (frame, sides) = (@frame_on(bench), [4, 16][@below(2)])
  width = @number(100, 400, 100)
  length = if sides == 4 { @number(100, 400, 100) } else { width }
  taper = if sides == 4 { 1.0 } else { @number(25, 100, 25) / 100.0 }
  back = Section { at: 0.0, width: width * taper, length: length * taper }
  front = Section { at: @number(50, 200, 50), width, length }
  (Solid(frame, back, front, sides: sides), plain_solid(frame, back, front, sides))
}

pub fn Dice.cone_on(edit self, bench: Frame, is_disc: Bool) -> Cone {
  beam = Cone {
    frame: @frame_on(bench),
    half_angle: @number(5, 85, 20),
    reach: if @below(2) == 0 { none } else { @number(50, 200, 50) },
  }

  if is_disc { return Cone { ..beam, radius: @number(25, 100, 25) } }
  Cone { ..beam, half_width: @number(25, 100, 25), half_length: @number(25, 100, 25) }
}
