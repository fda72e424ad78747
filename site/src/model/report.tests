import ./conflicts { camera, mast, thruster }
import ./design { design_of }
import ./findings { find_all }

pub fn lines_of(text: Str) -> List<Text> {
  csv.rows(text, ',').map(row => row.map(cell => csv.unescape_formula(cell)).join("|"))
}

test "the mounting sheet has each foot and axis in the body's coordinates" {
  expect lines_of(mounting_csv(design_of([camera, mast]))) == [
    "name|face|x_mm|y_mm|z_mm|axis_x|axis_y|axis_z|half_angle_deg",
    "Camera|+Z|400.0|0.0|600.0|1.0000|0.0000|0.0000|25",
    "Mast|+X|500.0|0.0|400.0|1.0000|0.0000|0.0000|",
  ]
}

test "each row of the conflict sheet names both parts and a wing position" {
  jet = Item { ..thruster, operates: [:deployed(90)] }
  expect lines_of(conflicts_csv(find_all(design_of([camera, mast, jet])))) == [
    "item|problem|obstacle|wing_position|depth_deg",
    "Camera|view blocked by|Mast|Folded|14.114",
    "Camera|view blocked by|Mast|Deployed 90°|14.114",
    "Jet|exhaust hits|+Y wing|Deployed 90°|20.000",
  ]
}

test "a collision has a row with no depth, and an awkward name stays in its own cell" {
  name: item.Name = each(`Dish, 12"`, "=A1", "-Y horn", "007")
  rows = lines_of(conflicts_csv(find_all(design_of([mast, Item { ..mast, id: 9, name }]))))
  expect rows[1..]
    == ["Folded", "Deployed 0°", "Deployed 45°", "Deployed 90°", "Deployed 135°"].map(
      position => "Mast|collides with|{name}|{position}|"
    )
}
