// The sizes of the body and the wings, and the angles at which the wings are checked.
import icons { Icon }
import ../commands { UndoableSheet }
import ../state/editor { change_body, change_wings }
import ./field { FormEntry, FormField, NumberField }

pub view Setup(on.close) {
  <UndoableSheet label="Body and wings" on.close={on.close()}>
    <div class="stack">
      <h2>"Body and wings"</h2>
      <BodySize/>
      <WingSize/>
      <Angles/>
      <button class="primary" on.click={on.close()}>"Done"</button>
    </div>
  </UndoableSheet>
}

view BodySize() {
  body = editor.design.body

  <h3 class="caption">"Body"</h3>
  <div class="fields">
    <NumberField
      label="Along X"
      range={:side}
      number={body.x}
      on.change={change_body(it => it.x = value)}
    />
    <NumberField
      label="Along Y"
      range={:side}
      number={body.y}
      on.change={change_body(it => it.y = value)}
    />
    <NumberField
      label="Along Z"
      range={:side}
      number={body.z}
      on.change={change_body(it => it.z = value)}
    />
  </div>
}

view WingSize() {
  sizes = editor.design.wings

  <h3 class="caption">"Each wing"</h3>
  <div class="fields">
    <NumberField
      label="Panels"
      range={:panels}
      number={sizes.panels}
      on.change={change_wings(it => it.panels = value)}
    />
    <NumberField
      label="Panel width"
      range={:side}
      number={sizes.panel_width}
      on.change={change_wings(it => it.panel_width = value)}
    />
    <NumberField
      label="Panel length"
      range={:side}
      number={sizes.panel_length}
      on.change={change_wings(it => it.panel_length = value)}
    />
    <NumberField
      label="Boom length"
      range={:side}
      number={sizes.boom}
      on.change={change_wings(it => it.boom = value)}
    />
  </div>
}

view Angles() {
  var entry = FormEntry("New angle", :wing_angle)

  fn add() {
    angle = @entry.number() else return
    if editor.change(it => it.add_angle(angle)) { @entry.clear() }
  }

  <h3 class="caption">"Deployed angles to check"</h3>
  <div class="row angles" tabindex="-1">
    for angle in editor.design.angles {
      <button
        class="small"
        aria-label="Remove {angle}°"
        on.click={editor.change(it => it.remove_angle(angle))}
      >
        "{angle}°"<Icon name={icons.x}/>
      </button>
    }
  </div>
  <form class="fields" novalidate on.submit={add()}>
    <FormField entry={edit @entry}/>
    <button>"Add angle"</button>
  </form>
  <small class="muted">
    "The wings turn about Y. Their cells face +Z at 0° and +X at 90°, and half a turn leaves them "
    "in the same space. Every item that operates at some deployed angle starts out operating at a "
    "new one."
  </small>
}
