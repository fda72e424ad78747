// Everything about the selected item, to read and to change.
import icons { Icon }
import ../model/body { Face }
import ../model/item { Item }
import ../model/mirror { Axis }
import ../state/editor { change_item, place_item }
import ../state/selection
import ./aim_dial { AimDial }
import ./duty { Duty }
import ./field { NumberField, TextField }

// Tab can't get here from an item, since it selects each of the others on the way.
pub fn take_focus() { Window.focus("item-name") }

pub view Inspector() {
  if selection.item is some(chosen) {
    <Details item={chosen} key={chosen.id}/>
  } else {
    <p class="empty">
      "Select an item on the unfolded body to move it, aim it and say when it operates."
    </p>
  }
}

view Details(item: Item) {
  <section class="kind-{item.kind.name}">
    <h2 class="caption">{item.kind.label}</h2>
    <div class="title">
      <TextField
        class="name-field"
        id="item-name"
        aria-label="Name"
        text={item.name}
        on.change={editor.rename(item.id, value)}
      />
      <button
        class="ghost icon"
        aria-label="Remove"
        data-tip="Remove"
        on.click={editor.remove_selected()}
      >
        <Icon name={icons.trash_2}/>
      </button>
    </div>
    <MirrorButtons item={item}/>
  </section>
  if item.has_cone() {
    <Pointing item={item}/>
    <Duty item={item}/>
  }
  <Placing item={item}/>
}

view MirrorButtons(item: Item) {
  <div class="fields mirrors" role="group" aria-label="Add a mirror image">
    for axis in Axis.all {
      // The image gets new buttons, so the focus has to be passed on to the same one of those.
      <button
        id="mirror-{axis.name}"
        class="small"
        on.click={if editor.mirror_item(item.id, axis) { Window.focus("mirror-{axis.name}") }}
      >
        "Mirror {axis.label}"
      </button>
    }
  </div>
}

view Pointing(item: Item) {
  <section>
    <h2 class="caption">
      if item.kind.beam == :exhaust { "Cone of exhaust" } else { "Cone of view" }
    </h2>
    <div class="aiming">
      <AimDial item={item}/>
      <div class="fields">
        <NumberField
          label="Tilt"
          range={:tilt}
          number={item.aim.tilt}
          on.change={change_item(item.id, it => it.aim.tilt = value)}
        />
        <NumberField
          label="Azimuth"
          range={:azimuth}
          number={item.aim.azimuth}
          on.change={change_item(item.id, it => it.aim.azimuth = value)}
        />
        <NumberField
          label="Half-angle"
          range={:half_angle}
          number={item.half_angle}
          on.change={change_item(item.id, it => it.half_angle = value)}
        />
        if item.kind.beam == :exhaust {
          <NumberField
            label="Reach"
            range={:reach}
            number={item.reach}
            on.change={change_item(item.id, it => it.reach = value)}
          />
        }
      </div>
    </div>
  </section>
}

view Placing(item: Item) {
  <section>
    <h2 class="caption">"Place and size"</h2>
    <div class="fields">
      <label>
        "Face"
        <select value={item.spot.face} on.change={change_item(item.id, it => it.spot.face = value)}>
          for face in Face.all { <option value={face.name}>{face.label}</option> }
        </select>
      </label>
      <NumberField
        label="Right"
        range={:offset}
        number={item.spot.right}
        on.change={place_item(item.id, it => it.right = value)}
      />
      <NumberField
        label="Up"
        range={:offset}
        number={item.spot.up}
        on.change={place_item(item.id, it => it.up = value)}
      />
      <NumberField
        label={if item.kind.is_round { "Diameter" } else { "Width" }}
        range={:extent}
        number={item.width}
        on.change={change_item(item.id, it => it.width = value)}
      />
      if not item.kind.is_round {
        <NumberField
          label="Length"
          range={:extent}
          number={item.length}
          on.change={change_item(item.id, it => it.length = value)}
        />
      }
      <NumberField
        label="Height"
        range={:extent}
        number={item.height}
        on.change={change_item(item.id, it => it.height = value)}
      />
    </div>
  </section>
}
