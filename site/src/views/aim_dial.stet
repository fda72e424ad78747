// A dial for aiming an item by hand. The fields beside it do the same from the keyboard.
import vectors { vec2 }
import ../drawing/dial
import ../model/item { Item }
import ../state/drag
import ../state/hints

const dial_size = 236.0

pub view AimDial(item: Item) {
  live hold = drag.hold()

  fn follow(event: PointerEvent) {
    point = vec2(event.x / event.width - 0.5, event.y / event.height - 0.5) * dial_size
    @hold.follow(event, it => it.aim = dial.aim_at(point))
  }

  (face, knob) = (item.spot.face, dial.point_of(item.aim))

  <svg
    id="dial"
    class="kind-{item.kind.name}"
    viewBox="{dial_size / -2.0} {dial_size / -2.0} {dial_size} {dial_size}"
    role="img"
    aria-label="Aiming dial"
    on.pointerdown={
      if event.button != 0 { return }
      @hold.press(event, item.id)
      follow(event)
    }
    on.pointermove={follow(event)}
    on.pointerup={@hold.finish(event)}
    on.pointercancel={@hold.abandon(event)}
  >
    <circle class="sky" r="90"/>
    <path class="hint" d={hints.clear_aims.map(dial.cell_round).join("")}/>
    <g class="grid">
      <circle r="30"/>
      <circle r="60"/>
      <path d="M-90 0H90M0 -90V90"/>
    </g>
    <text y="-98">{face.up.label}</text>
    <text y="108">{face.up.opposite.label}</text>
    <text x="105" y="5">{face.right.label}</text>
    <text x="-105" y="5">{face.right.opposite.label}</text>
    <line x2={knob.x} y2={knob.y}/>
    <circle class="knob" cx={knob.x} cy={knob.y} r="9"/>
  </svg>
}
