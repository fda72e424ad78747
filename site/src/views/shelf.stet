// The kinds of equipment that can be added.
import icons { Icon }
import ../state/editor
import ../model/item { Kind }

pub view Shelf() {
  <div class="shelf" role="group" aria-label="Add equipment">
    <span class="caption">"Add"</span>
    for kind in Kind.all {
      <button
        class="ghost small kind-{kind.name}"
        aria-label="Add {kind.label}"
        on.click={editor.add_item(kind)}
      >
        <Icon
          name={match kind {
            :antenna => icons.satellite_dish
            :star_camera => icons.sparkles
            :radiator => icons.heater
            :thruster => icons.flame
            :instrument => icons.telescope
            :box => icons.box
          }}
        />
        {kind.label}
      </button>
    }
  </div>
}
