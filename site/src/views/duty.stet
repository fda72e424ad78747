// When the selected item operates: its way, its ticks and its keep-outs.
import icons { Icon }
import ../model/conflicts { status_of }
import ../model/degrees { span }
import ../model/guard { keep_out_of_wings }
import ../model/item { Item, Way }
import ../state/checks
import ../state/editor { change_item }
import ./checks_table { Outcome }
import ./field { FormField, checked_entry }
import ./strip { Strip }

// It carries over from one item to the next, and isn't part of the design.
var typed_guard = "5"
var entered_guard = "5"

pub view Duty(item: Item) {
  <section>
    <h2 class="caption">"Operates with wings"</h2>
    <div class="ways" role="radiogroup" aria-label="Operates">
      for way in Way.all {
        <label>
          <input
            type="radio"
            name="way"
            checked={item.way == way}
            on.change={change_item(item.id, it => it.way = way)}
          />
          {way.label}
        </label>
      }
    </div>
    <ul>
      for pose in editor.design.poses() key pose.label() {
        <li>
          <label>
            <input
              type="checkbox"
              checked={item.operates_in(pose)}
              disabled={item.way == :whole_turn and pose != :folded}
              on.change={change_item(item.id, it => it = it.with_operating(pose, checked))}
            />
            {pose.label()}
          </label>
          <Outcome status={status_of(checks.conflicts, item, pose)}/>
        </li>
      }
    </ul>
    <Strip item={item}/>
  </section>
  if item.way == :whole_turn { <KeepOutList item={item} key={item.id}/> }
}

view KeepOutList(item: Item) {
  var typed_from = ""
  var typed_to = ""

  fn add() {
    from = checked_entry("From", :wing_angle, @typed_from) else return
    to = checked_entry("To", :wing_angle, @typed_to) else return
    if editor.change(it => it.keep_out(item.id, span(from, to))) {
      @typed_from = ""
      @typed_to = ""
    }
  }

  fn add_wings() {
    degrees = checked_entry("Guard", :guard, @typed_guard) else return
    @entered_guard = @typed_guard
    editor.change(it => keep_out_of_wings(edit it, item.id, degrees))
  }

  <section>
    <h2 class="caption">"Keep-outs"</h2>
    <div class="row keep-outs" tabindex="-1">
      for run in item.keep_outs.runs key run.label() {
        <button
          class="small"
          aria-label="Remove keep-out {run.label()}"
          on.click={editor.change(it => it.remove_keep_out(item.id, run))}
        >
          {run.label()}<Icon name={icons.x}/>
        </button>
      }
      if item.keep_outs.runs.is_empty() {
        <small class="muted">"None, so it operates at every degree."</small>
      }
    </div>
    <form class="fields" novalidate on.submit={add()}>
      <FormField label="From" range={:wing_angle} typed={edit @typed_from}/>
      <FormField label="To" range={:wing_angle} typed={edit @typed_to}/>
      <button aria-label="Add keep-out">"Add"</button>
    </form>
    <form class="fields" novalidate on.submit={add_wings()}>
      <FormField label="Guard" range={:guard} typed={edit @typed_guard} entered={@entered_guard}/>
      <button class="two-wide">"Keep out of the wings"</button>
    </form>
  </section>
}
