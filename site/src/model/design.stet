// A whole satellite, as it's edited and saved.
import json { Json }
import ./body { Body }
import ./degrees { Degrees }
import ./item { Item, Kind, Name }
import ./wings { Pose, Run, WingAngle, Wings }

// Every cone is tested against every item at every angle as the pointer moves, and these limits
// keep a drag usable.
pub const max_items = 40
pub const max_angles = 12

// The names of the parts that aren't equipment.
const reserved_names: List<Text> = ["Body", "+Y wing", "−Y wing"]

pub type Refusal =
  | name_taken
  | id_taken
  | too_many_items
  | angle_taken
  | too_many_angles
  | last_angle
  | already_kept_out
  | all_kept_out
  | no_wing_in_cone
  | same_foot

pub type Design {
  pub readonly body: Body,
  pub readonly wings: Wings,
  pub readonly angles: List<WingAngle>,
  pub readonly items: List<Item>,
}
  claim @items.size <= max_items and 1 <= @angles.size <= max_angles
  // No two items share an id or a name. names.stet looks for names that only read alike.
  // allow(slow-guard): There are at most max_items.
  claim every i, a in @items {
    every j, b in @items { i == j or (a.id != b.id and a.name != b.name) }
  }
  claim every item in @items { not reserved_names.has(item.name) }
  // No item is mounted on thin air.
  claim every item in @items { @body.has_spot(item.spot) }
  // allow(slow-guard): There are at most max_angles.
  claim every j in 0..@angles.size {
    every i in 0..j { @angles[i] < @angles[j] }
  }

pub Design is Json

// A body with wings and no equipment.
pub fn Design.new() -> Design {
  Design {
    body: Body { x: 1000, y: 1000, z: 1200 },
    wings: Wings { panels: 2, panel_width: 900, panel_length: 800, boom: 300 },
    angles: [0, 45, 90, 135],
    items: [],
  }
}

// The wing positions that are checked. A file or a mirror can have an item ticked at an angle that
// isn't listed, and any such come last.
pub fn Design.poses(self) -> List<Pose> {
  claim result.has(:folded)
  claim every angle: WingAngle {
    result.has(:deployed(angle))
      == (@angles.has(angle)
        or any item in @items { item.way == :ticked and item.operates_in(:deployed(angle)) })
  }

  claim result.all_distinct(pose => pose)

  var all = [Pose.folded] + @angles.map(angle => Pose.deployed(angle))
  for item in @items { item.add_poses_to(edit all) }
  all
}

// Unlike `==`, this ignores the order in which an item's ticks were made.
pub fn Design.is_same_as(self, other: Design) -> Bool {
  (@body, @wings, @angles) == (other.body, other.wings, other.angles)
    and @items.map(with_sorted_ticks) == other.items.map(with_sorted_ticks)
}

fn with_sorted_ticks(item: Item) -> Item {
  Item { ..copy item, operates: item.operates.sorted_by(pose => pose.label()) }
}

pub fn Design.item(self, id: u32) -> Item? {
  claim every item: Item { (result == item) == (@items.has(item) and item.id == id) }

  @items.first_where(item => item.id == id)
}

pub fn Design.unused_id(self) -> u32 {
  claim not @has_id(result)

  var id: u32 = 1
  while @items.any(item => item.id == id) { id += 1 }
  id
}

pub fn Design.unused_name(self, kind: Kind) -> Name {
  var number = 1
  while @items.any(item => item.name == "{kind.label} {number}") { number += 1 }
  "{kind.label} {number}"
}

pub fn Design.add(edit self, item: Item) {
  claim succeeds == old (@items.size < max_items and not @has_id(item.id) and @is_name_free(item))
  claim if fails { identical(self, old self) }
  claim if succeeds { @items == old @items + [fitted(item, @body)] }
  claim @body == old @body and @wings == old @wings and @angles == old @angles

  @add_unfitted(Item { ..item, spot: item.fitted_spot(@body, item.spot) })
}

// Adds an item just where it is, even if it overhangs its face.
pub fn Design.add_unfitted(edit self, take item: Item) {
  proved require @body.has_spot(item.spot)

  if @items.size >= max_items { fail Refusal.too_many_items }
  if @items.any(other => other.id == item.id) { fail Refusal.id_taken }
  @check_name(item)
  @items.push(item)
}

// Puts this item in place of the one with its id, if there's one.
pub fn Design.update(edit self, item: Item) {
  claim fails == old (@has_id(item.id) and not @is_name_free(item))
  claim if fails { identical(self, old self) }
  claim if succeeds {
    @items == (old @items).map(it => if it.id == item.id { fitted(item, @body) } else { it })
  }

  claim @body == old @body and @wings == old @wings and @angles == old @angles

  index = @items.find_where(other => other.id == item.id) else return
  @check_name(item)
  @items[index] = Item { ..item, spot: item.fitted_spot(@body, item.spot) }
}

fn Design.check_name(self, item: Item) {
  is_taken = @items.any(other => other.id != item.id and other.name == item.name)
  if is_taken or reserved_names.has(item.name) { fail Refusal.name_taken }
}

pub fn Design.remove(edit self, id: u32) {
  claim @items == (old @items).filter(item => item.id != id)
  claim @body == old @body and @wings == old @wings and @angles == old @angles

  index = @items.find_where(item => item.id == id) else return
  _ = @items.remove(index)
}

// Items that a smaller face would leave behind are moved in with its edges.
pub fn Design.resize(edit self, body: Body) {
  claim @items == (old @items).map(item => fitted(item, body))
  claim @body == body and @wings == old @wings and @angles == old @angles

  @items = @items.map(item => Item { ..item, spot: item.fitted_spot(body, item.spot) })
  @body = body
}

pub fn Design.set_wings(edit self, wings: Wings) {
  claim identical(self, Design { ..old self, wings })

  @wings = wings
}

// An item that's ticked at any deployed angle starts out ticked at the new one too, since a false
// alarm does less harm than a conflict that's never checked. That goes for ticks that are set
// aside as well.
pub fn Design.add_angle(edit self, angle: WingAngle) {
  claim fails == old (@angles.has(angle) or @angles.size == max_angles)
  claim if fails { identical(self, old self) } else { @angles.has(angle) }
  claim keeps_duties(old @items, @items, :deployed(angle))
  claim keeps_the_rest(old self, self, angle)
  claim if succeeds {
    every i, before in old @items {
      by_ticks(@items[i]).operates_in(:deployed(angle))
        == any other: WingAngle { by_ticks(before).operates_in(:deployed(other)) }
    }
  }

  if @angles.has(angle) { fail Refusal.angle_taken }
  if @angles.size >= max_angles { fail Refusal.too_many_angles }
  @angles.insert(@angles.find_where(other => other > angle) else @angles.size, angle)
  @items = @items.map(item => {
    item.with_operating(:deployed(angle), item.operates.any(pose => pose != :folded))
  })
}

pub fn Design.remove_angle(edit self, angle: WingAngle) {
  claim fails == (old @angles == [angle])
  claim if fails { identical(self, old self) } else { not @angles.has(angle) }
  claim keeps_duties(old @items, @items, :deployed(angle))
  claim keeps_the_rest(old self, self, angle)

  index = @angles.find(angle) else return
  if @angles.size == 1 { fail Refusal.last_angle }
  _ = @angles.remove(index)
  @items = @items.map(item => item.with_operating(:deployed(angle), false))
}

// Adds these degrees to the keep-outs of the item with this id, if there's one.
pub fn Design.keep_out(edit self, id: u32, added: Degrees) {
  claim fails == any item in old @items {
    item.id == id
      and ((every angle: WingAngle { item.keep_outs.has(angle) or not added.has(angle) })
        or every angle: WingAngle { item.keep_outs.has(angle) or added.has(angle) })
  }

  claim if fails { identical(self, old self) }
  claim changes_only_keep_outs(old self, self, id)
  claim every i, before in old @items {
    if succeeds and before.id == id {
      every angle: WingAngle {
        @items[i].keep_outs.has(angle) == (before.keep_outs.has(angle) or added.has(angle))
      }
    }
  }

  index = @items.find_where(item => item.id == id) else return
  kept = @items[index].keep_outs
  if kept.has_all(added) { fail Refusal.already_kept_out }
  @items[index].keep_outs = kept.plus(added) else fail Refusal.all_kept_out
}

pub fn Design.remove_keep_out(edit self, id: u32, run: Run) {
  claim changes_only_keep_outs(old self, self, id)
  claim every i, before in old @items {
    if before.id == id { @items[i].keep_outs == before.keep_outs.minus(run) }
  }

  index = @items.find_where(item => item.id == id) else return
  @items[index].keep_outs = @items[index].keep_outs.minus(run)
}

pub spec fn changes_only_keep_outs(before: Design, after: Design, id: u32) -> Bool {
  after.body == before.body
    and after.wings == before.wings
    and after.angles == before.angles
    and after.items.size == before.items.size
    and every i, item in before.items {
      after.items[i]
        == if item.id == id { Item { ..item, keep_outs: after.items[i].keep_outs } } else { item }
    }
}

// The item as it would be with its ticks in force.
spec fn by_ticks(item: Item) -> Item { Item { ..item, way: :ticked } }

// Whether each item's ticks are as they were, apart from in one wing position, and each that
// operates through the whole turn does so just where it did before.
spec fn keeps_duties(before: [Item], after: [Item], changed: Pose) -> Bool {
  before.size == after.size and every i in 0..before.size {
    every pose: Pose {
      (pose == changed
          or by_ticks(after[i]).operates_in(pose) == by_ticks(before[i]).operates_in(pose))
        and if pose != changed or before[i].way == :whole_turn {
          after[i].operates_in(pose) == before[i].operates_in(pose)
        }
    }
  }
}

// Whether nothing has changed but this one angle, and the items' ticks.
spec fn keeps_the_rest(before: Design, after: Design, changed: WingAngle) -> Bool {
  after.body == before.body
    and after.wings == before.wings
    and (every angle: WingAngle {
      angle == changed or after.angles.has(angle) == before.angles.has(angle)
    })
    and after.items.size == before.items.size
    and every i, item in after.items { item == Item { ..before.items[i], operates: item.operates } }
}

spec fn Design.has_id(self, id: u32) -> Bool {
  any item in @items { item.id == id }
}

spec fn Design.is_name_free(self, item: Item) -> Bool {
  not reserved_names.has(item.name)
    and every other in @items { other.id == item.id or other.name != item.name }
}

// The item moved onto its face, and otherwise just as it was.
spec fn fitted(item: Item, body: Body) -> Item {
  Item { ..item, spot: item.fitted_spot(body, item.spot) }
}
