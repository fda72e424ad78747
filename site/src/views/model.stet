// The satellite in three dimensions, to turn and zoom.
import extra/gestures { Motion }
import extra/zoomable/buttons
import ../drawing/camera { Camera }
import ../drawing/scene { Glow, Scene, Tile }
import ../model/body { Face }
import ../state/checks
import ../state/editor
import ../state/selection
import ../state/wing_position
import ./field { finish_entry }

const degrees_per_pixel = 0.4

// This is a little over half the picture's width, since a wing is seldom seen at its full length.
pub const drawn_radius = 360.0

var viewpoint = Camera {}

// The item under the pointer when it went down. It's selected if that turns out to be a click.
var pressed_item: u32? = none

live shown = Scene(editor.design, wing_position.shown, checks.conflicts)
live lens = @viewpoint.lens(drawn_radius / @shown.radius())

fn follow(motion: Motion) {
  @viewpoint =
    @viewpoint.moved(-motion.dx * degrees_per_pixel, motion.dy * degrees_per_pixel, motion.scale)
}

// A factor of 0 goes back to the first view.
fn zoom(factor: F64) {
  @viewpoint = if factor == 0.0 { Camera {} } else { @viewpoint.moved(0.0, 0.0, factor.sqrt()) }
}

pub fn turn_to(face: Face) {
  @viewpoint = Camera { ..camera.facing(face), zoom: @viewpoint.zoom }
  Window.scroll_into_view("model")
}

pub view Model() {
  var pointers = gestures.Pointers.new()
  live glows = @shown.glows(@lens)

  <svg
    id="model"
    viewBox="-300 -300 600 600"
    role="img"
    tabindex="0"
    aria-label="The satellite in three dimensions. Drag or use the arrow keys to turn it."
    on.pointerdown={
      if event.button == 0 { @pointers.press(event) }
      await finish_entry()
    }
    on.pointermove={if @pointers.move(event) is some(motion) { follow(motion) }}
    on.pointerup={
      pressed = @pressed_item.take()
      if @pointers.lift(event) and pressed is not none { selection.select(pressed) }
    }
    on.pointercancel={
      @pressed_item = none
      @pointers.cancel(event)
    }
    on.wheel={
      if not (event.ctrl or event.meta) { return }
      event.prevent_default()
      follow(gestures.wheel(event))
    }
    on.keydown={
      follow(gestures.key(event, 250.0, 250.0) else return)
      event.prevent_default()
    }
  >
    for glow in @glows key glow.item.id {
      if glow.is_far { <Beam glow={glow}/> }
    }
    for i, tile in @shown.tiles(@lens) key i { <Side tile={tile}/> }
    for glow in @glows key glow.item.id {
      if not glow.is_far { <Beam glow={glow}/> }
    }
    for glow in @glows key glow.item.id { <Hits glow={glow}/> }
  </svg>
  <p class="legend">
    <span class="caption">{wing_position.shown.label()}</span>
    "{@glows.size.with_noun("cone", "cones")} operating. Drag to turn."
  </p>
  <Axes/>
  <buttons.Buttons
    can_zoom_in={@viewpoint.zoom < camera.most_zoom}
    can_zoom_out={true}
    on.zoom={zoom(value)}
  />
}

view Side(tile: Tile) {
  <path
    class={match tile.owner {
      :equipment(item) => "tile kind-{item.kind.name}"
      :wing(_) => "tile wing"
      :body => "tile hull"
    }}
    class.chosen={selection.item is some(item) and tile.owner.is_item(item.id)}
    style.--light="{(22.0 + 78.0 * tile.light.powi(2)).round()}%"
    d={tile.outline}
    on.pointerdown={if tile.owner is :equipment(item) { @pressed_item = item.id }}
  />
  if tile.cells != "" { <path class="cells" d={tile.cells}/> }
  if tile.scorch != "" { <path class="scorch" d={tile.scorch}/> }
}

view Beam(glow: Glow) {
  <g
    class="beam kind-{glow.item.kind.name}"
    class.blocked={not glow.hits.is_empty()}
    class.chosen={selection.item?.id == glow.item.id}
  >
    <radialGradient
      id="fade-{glow.item.id}"
      gradientUnits="userSpaceOnUse"
      cx={glow.start.x}
      cy={glow.start.y}
      r={glow.spread}
    >
      <stop offset="0" stop-opacity="0.6"/>
      <stop offset="1" stop-opacity="0.06"/>
    </radialGradient>
    <path d={glow.outline} fill="url(#fade-{glow.item.id})"/>
    <path class="rim" d={glow.rim}/>
  </g>
}

// These go on top of everything, so that a conflict shows even when it's round the back.
view Hits(glow: Glow) {
  for i, hit in glow.hits key i {
    <line class="sight" x1={glow.start.x} y1={glow.start.y} x2={hit.x} y2={hit.y}/>
    <circle class="hit" cx={hit.x} cy={hit.y} r="4"/>
  }
}

view Axes() {
  <svg class="axes" viewBox="-44 -44 88 88" aria-hidden="true">
    for face in [Face.plus_x, Face.plus_y, Face.plus_z] {
      tip = @lens.project(face.normal()) / @lens.scale
      <line x2={tip.x * 22.0} y2={tip.y * 22.0}/>
      <text x={tip.x * 34.0} y={tip.y * 34.0 + 4.0}>{face.label}</text>
    }
  </svg>
}
