// What the page puts out: mounting coordinates, conflicts and keep-outs, for its tables and for
// spreadsheets.
import csv
import fields
import ./conflicts { Case, Conflict, faults_in }
import ./design { Design }
import ./faults { Fault }
import ./item { Item }
import ./mount { Mount }
import ./ranges { Range }
import ./wings { WingAngle }

type Millimeters = Decimal(1)
type Cosine = Decimal(4)

// x, y and z are the foot of the item's post. The axis is the unit vector along which it points.
pub data Mounting {
  name: Text,
  face: Text,
  x: Millimeters,
  y: Millimeters,
  z: Millimeters,
  axis_x: Cosine,
  axis_y: Cosine,
  axis_z: Cosine,
  half_angle: Int?,
}

pub Mounting is fields.Fields

Mounting is csv.Csv {
  x as "x_mm"
  y as "y_mm"
  z as "z_mm"
  half_angle as "half_angle_deg"
}

pub fn mountings(design: Design) -> List<Mounting> {
  claim result.size == design.items.size
  claim every i, item in design.items { result[i].locates(design, item) }

  design.items.map(item => Mounting(design, item))
}

// Whether this has the item's name, its face and exactly the coordinates of its spot.
spec fn Mounting.locates(self, design: Design, item: Item) -> Bool {
  (x, y, z) = design.body.doubled_point_at(item.spot)
  @name == item.name
    and @face == item.spot.face.label
    and (@x.units, @y.units, @z.units) == (5 * x, 5 * y, 5 * z)
}

fn Mounting.new(design: Design, item: Item) -> Mounting {
  claim result.locates(design, item)

  foot = design.body.point_at(item.spot)
  axis = Mount(design.body, item).aperture.out
  Mounting {
    name: item.name,
    face: item.spot.face.label,
    x: millimeters(foot.x),
    y: millimeters(foot.y),
    z: millimeters(foot.z),
    axis_x: cosine(axis.x),
    axis_y: cosine(axis.y),
    axis_z: cosine(axis.z),
    half_angle: if item.has_cone() { Int(item.half_angle) } else { none },
  }
}

fn millimeters(value: F64) -> Millimeters {
  claim every doubled in -Range.side.most..=Range.side.most {
    if (2.0 * value - F64(doubled)).abs() <= 1e-6 { result.units == 5 * doubled }
  }

  Millimeters.units((value * 10.0).round().to_int_clamped())
}

fn cosine(value: F64) -> Cosine { Cosine.units((value * 10_000.0).round().to_int_clamped()) }

// Excel needs this at the start of a file to read it as UTF-8.
const byte_order_mark = "\u{feff}"

pub fn mounting_csv(design: Design) -> Text {
  var writer = csv.Writer.for_people(',')
  writer.write_header<Mounting>()
  for row in mountings(design) {
    writer.write_record(row) catch _ { panic("a mounting has only plain fields") }
  }

  byte_order_mark + writer.take_text()
}

// One row of the conflict sheet, as its cells are written.
data ConflictRow { item: Text, problem: Text, obstacle: Text, wing_position: Text, depth: Text }

fn ConflictRow.new(conflict: Conflict, case: Case) -> ConflictRow {
  ConflictRow {
    item: conflict.source.name,
    problem: conflict.problem.phrase,
    obstacle: conflict.obstacle.label(),
    wing_position: case.phase.label(),
    depth: case.depth.map(degrees => degrees.to_fixed(3)) else "",
  }
}

spec fn ConflictRow.names(self, fault: Fault) -> Bool {
  @item == fault.source.name
    and @problem == fault.problem.phrase
    and @obstacle == fault.obstacle.label()
    and @wing_position == fault.phase.label()
}

fn conflict_rows(conflicts: [Conflict]) -> List<ConflictRow> {
  claim result.size == faults_in(conflicts).size
  claim every i, fault in faults_in(conflicts) { result[i].names(fault) }

  var rows = List<ConflictRow>()
  for done, conflict in conflicts {
    invariant rows.size == faults_in(conflicts[..done]).size
    invariant every i, fault in faults_in(conflicts[..done]) { rows[i].names(fault) }

    rows += conflict.cases.map(case => ConflictRow(conflict, case))
  }

  rows
}

pub fn conflicts_csv(conflicts: [Conflict]) -> Text {
  var writer = csv.Writer.for_people(',', [:words, :words, :words])
  writer.write_row(["item", "problem", "obstacle", "wing_position", "depth_deg"])
  for row in conflict_rows(conflicts) {
    writer.write_row([row.item, row.problem, row.obstacle, row.wing_position, row.depth])
  }

  byte_order_mark + writer.take_text()
}

// The item has to be off from one degree to the other, both included.
pub data KeepOutRow { item: Text, from: Int, to: Int }
pub KeepOutRow is fields.Fields

spec fn KeepOutRow.is_keep_out_of(self, item: Item) -> Bool {
  @item == item.name
    and item.has_turning_cone()
    and any run in item.keep_outs.runs { run.first == @from and run.last == @to }
}

// The items are in the design's order, and each one's keep-outs are in rising order.
pub fn keep_outs_in_force(design: Design) -> List<KeepOutRow> {
  // An item is never listed as off where it's checked, or left unlisted where it isn't.
  claim every item in design.items {
    every angle: WingAngle {
      (any row in result { row.item == item.name and row.from <= angle <= row.to })
        == (item.has_turning_cone() and not item.operates_in(:deployed(angle)))
    }
  }

  var rows = List<KeepOutRow>()
  for done, item in design.items {
    invariant every row: KeepOutRow {
      rows.has(row) == any earlier in design.items[..done] { row.is_keep_out_of(earlier) }
    }

    if item.has_turning_cone() {
      rows += item.keep_outs.runs.map(run => KeepOutRow {
        item: item.name,
        from: run.first,
        to: run.last,
      })
    }
  }

  prove every item in design.items {
    every run in item.keep_outs.runs {
      if item.has_turning_cone() {
        rows.has(KeepOutRow { item: item.name, from: run.first, to: run.last })
      }
    }
  }

  rows
}

pub fn keep_outs_csv(design: Design) -> Text {
  var writer = csv.Writer.for_people(',', [:words])
  writer.write_row(["item", "from_deg", "to_deg"])
  for row in keep_outs_in_force(design) { writer.write_row([row.item, "{row.from}", "{row.to}"]) }
  byte_order_mark + writer.take_text()
}
