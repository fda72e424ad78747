// What the page puts out: mounting coordinates and conflicts, for its tables and for spreadsheets.
import csv
import fields
import ./design { Design }
import ./findings { Finding }
import ./item { Item }
import ./mount { Mount }

type Millimeters = Decimal(1)
type Cosine = Decimal(4)

// x, y and z are the foot of the item's post. The axis is the unit vector along which it points.
pub data Mounting {
  name: Text,
  face: Text,
  x: Millimeters,
  y: Millimeters,
  z: Millimeters,
  axis_x: Cosine,
  axis_y: Cosine,
  axis_z: Cosine,
  half_angle: Int?,
}

pub Mounting is fields.Fields

Mounting is csv.Csv {
  x as "x_mm"
  y as "y_mm"
  z as "z_mm"
  half_angle as "half_angle_deg"
}

pub fn mountings(design: Design) -> List<Mounting> {
  design.items.map(item => Mounting(design, item))
}

fn Mounting.new(design: Design, item: Item) -> Mounting {
  foot = design.body.point_at(item.spot)
  axis = Mount(design.body, item).aperture.out
  Mounting {
    name: item.name,
    face: item.spot.face.label,
    x: millimeters(foot.x),
    y: millimeters(foot.y),
    z: millimeters(foot.z),
    axis_x: cosine(axis.x),
    axis_y: cosine(axis.y),
    axis_z: cosine(axis.z),
    half_angle: if item.has_cone() { Int(item.half_angle) } else { none },
  }
}

fn millimeters(value: F64) -> Millimeters {
  Millimeters.units((value * 10.0).round().to_int_clamped())
}

fn cosine(value: F64) -> Cosine { Cosine.units((value * 10_000.0).round().to_int_clamped()) }

// Excel needs this at the start of a file to read it as UTF-8.
const byte_order_mark = "\u{feff}"

pub fn mounting_csv(design: Design) -> Text {
  var writer = csv.Writer.for_people(',')
  writer.write_header<Mounting>()
  for row in mountings(design) {
    writer.write_record(row) catch _ { panic("a mounting has only plain fields") }
  }

  byte_order_mark + writer.take_text()
}

// There's a row for each wing position of each finding.
pub fn conflicts_csv(findings: [Finding]) -> Text {
  var writer = csv.Writer.for_people(',', [:words, :words, :words])
  writer.write_row(["item", "problem", "obstacle", "wing_position", "depth_deg"])
  for it in findings {
    for case in it.cases {
      depth = case.depth.map(degrees => degrees.to_fixed(3)) else ""
      writer.write_row([
        it.source.name,
        it.problem.phrase,
        it.obstacle.label(),
        case.pose.label(),
        depth,
      ])
    }
  }

  byte_order_mark + writer.take_text()
}
