// The two solar wings. Folded, each is a stack of panels that stands just off a Y face. Deployed,
// it's a row of panels on a boom, and turns about the Y axis.
import json { Json }
import vectors { vec3 }
import ../geometry/solid { Frame, Section, Solid }
import ./body { Body, Face, Side }
import ./ranges { Range }

// Equipment that's no taller than this fits under a folded wing.
pub const standoff = 80.0
pub const boom_width = 50.0
const panel_thickness = 20.0

// One of the two wings, and the face that it's on.
pub table Wing | face: Face {
  plus_y       | :plus_y
  minus_y      | :minus_y
}

// At 0° the cells face +Z, and at 90° they face +X. Half a turn leaves a wing in the same space.
pub type WingAngle = Int where Range.wing_angle.least <= it <= Range.wing_angle.most

// A position of the wings.
pub type Pose = folded | deployed(WingAngle)
pub Pose is Json

pub fn Pose.label(self) -> Text {
  match self {
    :folded => "Folded"
    :deployed(angle) => "Deployed {angle}°"
  }
}

// The whole degrees from the first to the last, through which the wings turn.
pub data Run { first: WingAngle, last: WingAngle }
pub Run is Json

pub fn Run.has(self, angle: WingAngle) -> Bool { @first <= angle <= @last }

pub fn Run.label(self) -> Text {
  if @first == @last { "{@first}°" } else { "{@first}° to {@last}°" }
}

// Where the wings are when a problem arises.
pub type Phase = at(Pose) | turning(Run)

pub fn Phase.label(self) -> Text {
  match self {
    :at(pose) => pose.label()
    :turning(run) => "Turning {run.label()}"
  }
}

pub fn Phase.covers(self, pose: Pose) -> Bool {
  match self {
    :at(own) => own == pose
    :turning(run) => pose is :deployed(angle) and run.has(angle)
  }
}

// A label in a table stands for just one wing position, or one run.
pub proof fn labels_differ(a: Phase, b: Phase) { claim a == b or a.label() != b.label() }

pub type PanelCount = Int where Range.panels.least <= it <= Range.panels.most

// The sizes that both wings have. A panel's length runs along Z when it's folded, and along the
// wing when it's deployed.
pub data Wings { panels: PanelCount, panel_width: Side, panel_length: Side, boom: Side }
pub Wings is Json

pub fn Wings.solids(self, body: Body, wing: Wing, pose: Pose) -> List<Solid> {
  [@boom_solid(body, wing, pose)] + @panel_solids(body, wing, pose)
}

// What holds the wing to the center of its face. Only a stub of it shows while the wing is folded.
pub fn Wings.boom_solid(self, body: Body, wing: Wing, pose: Pose) -> Solid {
  length = if pose is :folded { standoff } else { F64(@boom) }
  Solid.box(root(body, wing, pose), boom_width, boom_width, 0.0, length)
}

pub fn Wings.panel_solids(self, body: Body, wing: Wing, pose: Pose) -> List<Solid> {
  (start, step, across) = match pose {
    :folded => (standoff, panel_thickness, F64(@panel_length))
    :deployed(_) => (F64(@boom), F64(@panel_length), panel_thickness)
  }

  frame = root(body, wing, pose)
  List.filled_by(@panels, i => {
    from = start + step * F64(i)
    Solid.box(frame, F64(@panel_width), across, from, from + step)
  })
}

// Two drums that hold the deployed boom and panels at every angle, with a millimeter to spare.
pub fn Wings.turning_space(self, body: Body, wing: Wing) -> List<Solid> {
  (frame, boom) = (body.frame(wing.face), F64(@boom))
  tip = boom + F64(@panels * @panel_length)
  [
    drum(frame, boom_width.hypot(boom_width), 0.0, boom),
    drum(frame, F64(@panel_width).hypot(panel_thickness), boom, tip),
  ]
}

fn drum(frame: Frame, diameter: F64, from: F64, to: F64) -> Solid {
  back = Section { at: from - 1.0, width: diameter + 2.0, length: diameter + 2.0 }
  Solid(frame, back, Section { ..back, at: to + 1.0 }, sides: 16)
}

// The frame where a wing meets the body. Once it's deployed, its cells face `up`.
fn root(body: Body, wing: Wing, pose: Pose) -> Frame {
  frame = body.frame(wing.face)
  :deployed(angle) = pose else return frame
  turn = F64(angle).to_radians()
  up = vec3(turn.sin(), 0.0, turn.cos())
  Frame { ..frame, right: up.cross(frame.out), up }
}
