// The sizes of the body and the wings, and the angles at which the wings are checked.
import icons { Icon }
import widgets/dialog
import ../editor { change_body, change_wings }
import ../model/wings { WingAngle }
import ./field { Field }

pub view Setup(on.close) {
  <dialog.Sheet side={:right} aria-label="Body and wings" on.close={on.close()}>
    <div class="stack">
      <h2>"Body and wings"</h2>
      <BodySize/>
      <WingSize/>
      <Angles/>
      <button class="primary" on.click={on.close()}>"Done"</button>
    </div>
  </dialog.Sheet>
}

view BodySize() {
  body = editor.design.body

  <h3 class="caption">"Body"</h3>
  <div class="fields">
    <Field label="Along X">
      <input type="number" value={body.x} on.change={change_body(it => it.x = value)}/>
    </Field>
    <Field label="Along Y">
      <input type="number" value={body.y} on.change={change_body(it => it.y = value)}/>
    </Field>
    <Field label="Along Z">
      <input type="number" value={body.z} on.change={change_body(it => it.z = value)}/>
    </Field>
  </div>
}

view WingSize() {
  wing = editor.design.wings

  <h3 class="caption">"Each wing"</h3>
  <div class="fields">
    <Field label="Panels" unit="">
      <input type="number" value={wing.panels} on.change={change_wings(it => it.panels = value)}/>
    </Field>
    <Field label="Panel width">
      <input
        type="number"
        value={wing.panel_width}
        on.change={change_wings(it => it.panel_width = value)}
      />
    </Field>
    <Field label="Panel length">
      <input
        type="number"
        value={wing.panel_length}
        on.change={change_wings(it => it.panel_length = value)}
      />
    </Field>
    <Field label="Boom length">
      <input type="number" value={wing.boom} on.change={change_wings(it => it.boom = value)}/>
    </Field>
  </div>
}

view Angles() {
  var typed: WingAngle? = none

  fn add() {
    angle = @typed else return
    if editor.change(it => it.add_angle(angle)) { @typed = none }
  }

  <h3 class="caption">"Deployed angles to check"</h3>
  <div class="row angles" tabindex="-1">
    for angle in editor.design.angles {
      <button
        class="small"
        aria-label="Remove {angle}°"
        on.click={editor.change(it => it.remove_angle(angle))}
      >
        "{angle}°"<Icon name={icons.x}/>
      </button>
    }
  </div>
  <form class="fields" on.submit={add()}>
    <Field label="New angle" unit="°"><input type="number" required value={edit @typed}/></Field>
    <button>"Add angle"</button>
  </form>
  <small class="muted">
    "The wings turn about Y. Their cells face +Z at 0° and +X at 90°, and half a turn leaves them "
    "in the same space. Every item that operates at some deployed angle starts out operating at a "
    "new one."
  </small>
}
