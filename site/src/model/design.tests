import ../helpers/designs { design_of }
import ../helpers/items { kept_out }
import ./body { Spot }
import ./degrees { span }

test "a name can't be used twice, or be that of a wing" {
  var design = design_of([Item(1, "Antenna 1", :antenna), Item(2, "B", :box)])
  expect design.update(Item(2, each("Antenna 1", "+Y wing"), :box)) fails Refusal.name_taken
  expect (design.unused_id(), design.unused_name(:antenna)) == (3, "Antenna 2")
}

test "a smaller body brings its items in" {
  var design = design_of([
    Item { ..Item(1, "A", :thruster), spot: Spot { face: :plus_x, right: 450, up: -100 } },
  ])
  design.resize(Body { x: 1000, y: 400, z: 1200 })
  expect design.items[0].spot == Spot { face: :plus_x, right: 150, up: -100 }
}

test "a new angle is checked for the items that operate deployed, and no others" {
  var design = design_of([
    Item { ..Item(1, "A", :antenna), operates: [:folded] },
    Item { ..Item(2, "B", :antenna), operates: [:deployed(90)] },
  ])
  design.add_angle(60)
  expect design.angles == [0, 45, 60, 90, 135]
  expect design.items.map(item => item.operates_in(:deployed(60))) == [false, true]
  expect design.add_angle(60) fails Refusal.angle_taken
}

test "the last deployed angle stays" {
  var design = Design()
  for angle in [0, 45, 135] { design.remove_angle(angle) }
  expect design.remove_angle(90) fails Refusal.last_angle
  expect design.poses() == [:folded, :deployed(90)]
}

test "a file that breaks a rule isn't read" {
  design = design_of([Item(1, "A", :antenna), Item(2, "B", :box)])
  text = json.encode(design)
  expect json.try_decode<Design>(text) == design
  (good, bad) = each(
    (`"B"`, `"A"`),
    (`"id":2`, `"id":1`),
    (`"right":0`, `"right":501`),
    (`[0,45`, `[45,45`),
    (`"tilt":0`, `"tilt":91`),
  )
  expect json.try_decode<Design>(text.replace(good, bad)) is none
}

test "listing an angle doesn't change where an item operates through the whole turn" {
  kept = kept_out([(80, 100)])
  var design = design_of([
    Item { ..Item(1, "A", :antenna), operates: [:deployed(90)], way: :whole_turn, keep_outs: kept },
  ])
  for angle in [60, 85] { design.add_angle(angle) }
  design.remove_angle(45)
  item = design.items[0]
  expect not item.operates_in(:folded)
  for angle in 0..180 {
    expect item.operates_in(:deployed(angle)) == not (80 <= angle <= 100)
  }

  // The ticks that were set aside have followed the list.
  ticked = Item { ..item, way: :ticked }
  expect design.poses().filter(pose => ticked.operates_in(pose))
    == [:deployed(60), :deployed(85), :deployed(90)]
}

test "a keep-out is refused if it adds nothing, or leaves nothing" {
  var design = design_of([Item(1, "A", :antenna)])
  design.keep_out(1, span(170, 20))
  expect design.keep_out(1, span(175, 5)) fails Refusal.already_kept_out
  expect design.keep_out(1, span(21, 169)) fails Refusal.all_kept_out
  design.remove_keep_out(1, Run { first: 0, last: 20 })
  expect design.items[0].keep_outs == kept_out([(170, 179)])
}

test "a file's keep-outs are read only if they're in range, in order and leave a degree" {
  design = design_of([Item { ..Item(1, "A", :antenna), keep_outs: kept_out([(0, 20), (70, 179)]) }])
  text = json.encode(design)
  expect json.try_decode<Design>(text) == design
  (good, bad) = each(
    (`"last":179`, `"last":180`),
    (`"first":0`, `"first":-1`),
    (`"first":0`, `"first":21`),
    (`"first":70`, `"first":21`),
    (`"last":20},{"first":70,`, ""),
    (`"ticked"`, `"sometimes"`),
  )
  expect json.try_decode<Design>(text.replace(good, bad)) is none
}
