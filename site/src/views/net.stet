// The unfolded body, with the equipment on its faces.
import page
import vectors { vec2 }
import ../drawing/sheet { Point, Sheet, path_of, sheet_height, sheet_width, toward }
import ../model/body { Face }
import ../model/conflicts { Conflict }
import ../model/item { Item }
import ../model/wings { Wing, boom_width }
import ../state/drag
import ../state/editor
import ../state/hints
import ../state/selection
import ../state/wing_position
import ./field { finish_entry }
import ./inspector

// A pointer that moves less than this on the sheet has only clicked, and the item stays put.
const click_slack = 4.0

// A finger or a pen slips as it taps, by up to this many pixels of the screen.
const tap_slack = 8.0

live layout = Sheet(editor.design.body)
live clear_cells = hints.clear_spots.map(spot => @layout.cell_round(spot)).join("")

// A small item is drawn over a large one, so that it can still be picked up.
live largest_first = editor.design.items.sorted_by(it => -it.footprint().0 * it.footprint().1)

// Where an item was picked up, and how far its center is from the pointer.
data Grip { start: Point, start_on_screen: Point, offset: Point, has_moved: Bool = false }

live hold = drag.hold()
var grip: Grip? = none

fn point_under(event: PointerEvent) -> Point {
  box = page.rect("#net") else panic("the event came from inside it")
  vec2(event.client_x - box.x, event.client_y - box.y) * (sheet_width / box.width)
}

fn on_screen(event: PointerEvent) -> Point { vec2(event.client_x, event.client_y) }

fn Grip.has_left_start(self, event: PointerEvent) -> Bool {
  // The rounding keeps a slip of just the slack from coming out a hair over.
  pixels = (on_screen(event) - @start_on_screen).length().round_to(1)
  if (event.touch or event.pen) and pixels <= tap_slack { return false }
  (point_under(event) - @start).length() >= click_slack
}

action pick_up(id: u32, event: PointerEvent) {
  restart if running

  // The sheet would otherwise pan under the item.
  event.stop_propagation()
  if event.button != 0 { return }
  await finish_entry()
  spot = editor.design.item(id)?.spot else return
  start = point_under(event)
  offset = @layout.point_of(spot) - start
  @grip = Grip { start, start_on_screen: on_screen(event), offset }

  selection.select(id)
  @hold.press(event, id)
}

fn carry(event: PointerEvent) {
  if not @hold.is_by(event) { return }
  held = @grip else return
  if not held.has_moved and not held.has_left_start(event) { return }
  @grip = Grip { ..held, has_moved: true }
  spot = @layout.spot_near(point_under(event) + held.offset)
  @hold.follow(event, it => it.spot = spot)
}

fn nudge(id: u32, event: KeyEvent) {
  step = if event.shift { 1 } else { 10 }
  (right, up) = match event.key {
    "ArrowLeft" => (-step, 0)
    "ArrowRight" => (step, 0)
    "ArrowUp" => (0, step)
    "ArrowDown" => (0, -step)
    else => return
  }

  event.prevent_default()
  editor.place_item(id, it => it = it.shifted(right, up))
}

pub view Net() {
  <svg
    id="net"
    viewBox="0 0 {sheet_width} {sheet_height}"
    role="group"
    aria-label="The six faces, unfolded"
  >
    for face in Face.all { <FacePanel face={face}/> }
    <path class="hint" d={@clear_cells}/>
    for wing in Wing.all { <WingOutline wing={wing}/> }
    for conflict in wing_position.conflicts key conflict.key() { <Link conflict={conflict}/> }
    for item in @largest_first { <Piece item={item}/> }
  </svg>
}

pub view NetKey() {
  <p>
    if selection.item is some(chosen) {
      "Drag items to any face. "
      <span class="green">"Green"</span>
      " is where {chosen.name} would be clear."
    } else if editor.design.items.is_empty() {
      "Add some equipment, and then drag it to any face."
    } else {
      "Drag items to any face, or select one to see where it would be clear."
    }
  </p>
}

view FacePanel(face: Face) {
  size = @layout.size_of(face)
  corner = @layout.center_of(face) - size / 2.0

  // A label goes outside its face if it can, where no item will cover it.
  label = match face {
    :plus_x => vec2(8.0, size.y - 10.0)
    :plus_z => vec2(size.x + 8.0, 16.0)
    :minus_z => vec2(size.x + 8.0, size.y - 2.0)
    else => vec2(8.0, -9.0)
  }

  <g class="face" transform="translate({corner.x} {corner.y})">
    <rect width={size.x} height={size.y}/>
    <text x={label.x} y={label.y}>
      {face.label}
      if size.x > 120.0 { <tspan dx="6">{face.nickname}</tspan> }
    </text>
  </g>
}

view WingOutline(wing: Wing) {
  center = @layout.center_of(wing.face)

  <g class="wing-outline">
    <path d={path_of(@layout.wing_outline(editor.design, wing, wing_position.shown))}/>
    <circle cx={center.x} cy={center.y} r={boom_width * 0.7 * @layout.scale}/>
  </g>
}

// A line from an item to what's in its way.
view Link(conflict: Conflict) {
  from = @layout.point_of(conflict.source.spot)
  to = match conflict.obstacle {
    :equipment(other) => @layout.point_of(other.spot)
    :wing(wing) => @layout.center_of(wing.face)
    :body => from
  }

  <line class="trouble-link" x1={from.x} y1={from.y} x2={to.x} y2={to.y}/>
}

view Piece(item: Item) {
  center = @layout.point_of(item.spot)
  width = F64(item.footprint().0) * @layout.scale
  length = F64(item.footprint().1) * @layout.scale

  <g
    class="piece kind-{item.kind.name}"
    class.troubled={wing_position.conflicts.any(conflict => conflict.source.id == item.id)}
    transform="translate({center.x.round_to(1)} {center.y.round_to(1)})"
    role="button"
    tabindex="0"
    aria-label="{item.name} on {item.spot.face.label}"
    aria-pressed={selection.item?.id == item.id}
    on.focus={selection.select(item.id)}
    on.keydown={nudge(item.id, event)}
    on.keydown.enter.prevent={inspector.take_focus()}
    on.keydown.space.prevent={inspector.take_focus()}
    on.pointerdown={pick_up(item.id, event)}
    on.pointermove={carry(event)}
    on.pointerup={@hold.finish(event)}
    on.pointercancel={@hold.abandon(event)}
  >
    <Footprint
      class="halo"
      width={width + 12.0}
      length={length + 12.0}
      is_round={item.kind.is_round}
    />
    <Footprint class="shape" width={width} length={length} is_round={item.kind.is_round}/>
    if item.has_cone() {
      tip = toward(F64(item.aim.azimuth)) * (F64(item.aim.tilt) / 2.0)
      <line class="aim" x2={tip.x.round_to(1)} y2={tip.y.round_to(1)}/>
      <circle class="aim" cx={tip.x} cy={tip.y} r="2.5"/>
    }
    <text y={length / 2.0 + 21.0}>{item.name}</text>
  </g>
}

view Footprint(width: F64, length: F64, is_round: Bool, ...rect) {
  <rect
    x={-width / 2.0}
    y={-length / 2.0}
    width={width}
    height={length}
    rx={if is_round { width } else { 3.0 }}
    ...
  />
}
