// When the selected item operates: its way, its ticks and its keep-outs.
import icons { Icon }
import ../model/conflicts { status_of }
import ../model/degrees { span }
import ../model/guard { keep_out_of_wings }
import ../model/item { Item, Way }
import ../state/checks
import ../state/editor { change_item }
import ./checks_table { Outcome }
import ./field { FormEntry, FormField }
import ./strip { Strip }

// It carries over from one item to the next, and isn't part of the design.
var guard_entry = FormEntry("Guard", :guard, first: "5")

pub view Duty(item: Item) {
  <section>
    <h2 class="caption">"Operates with wings"</h2>
    <div class="ways" role="radiogroup" aria-label="Operates">
      for way in Way.all {
        <label>
          <input
            type="radio"
            name="way"
            checked={item.way == way}
            on.change={change_item(item.id, it => it.way = way)}
          />
          {way.label}
        </label>
      }
    </div>
    <ul>
      for pose in editor.design.poses() key pose.label() {
        <li>
          <label>
            <input
              type="checkbox"
              checked={item.operates_in(pose)}
              disabled={item.way == :whole_turn and pose != :folded}
              on.change={change_item(item.id, it => it = it.with_operating(pose, checked))}
            />
            {pose.label()}
          </label>
          <Outcome status={status_of(checks.conflicts, item, pose)}/>
        </li>
      }
    </ul>
    <Strip item={item}/>
  </section>
  if item.way == :whole_turn { <KeepOutList item={item} key={item.id}/> }
}

view KeepOutList(item: Item) {
  var from_entry = FormEntry("From", :wing_angle)
  var to_entry = FormEntry("To", :wing_angle)

  fn add() {
    from = @from_entry.number() else return
    to = @to_entry.number() else return
    if editor.change(it => it.keep_out(item.id, span(from, to))) {
      @from_entry.clear()
      @to_entry.clear()
    }
  }

  fn add_wings() {
    degrees = @guard_entry.number() else return
    @guard_entry.keep()
    editor.change(it => keep_out_of_wings(edit it, item.id, degrees))
  }

  <section>
    <h2 class="caption">"Keep-outs"</h2>
    <div class="row keep-outs" tabindex="-1">
      for run in item.keep_outs.runs key run.label() {
        <button
          class="small"
          aria-label="Remove keep-out {run.label()}"
          on.click={editor.change(it => it.remove_keep_out(item.id, run))}
        >
          {run.label()}<Icon name={icons.x}/>
        </button>
      }
      if item.keep_outs.runs.is_empty() {
        <small class="muted">"None, so it operates at every degree."</small>
      }
    </div>
    <form class="fields" novalidate on.submit={add()}>
      <FormField entry={edit @from_entry}/>
      <FormField entry={edit @to_entry}/>
      <button aria-label="Add keep-out">"Add"</button>
    </form>
    <form class="fields" novalidate on.submit={add_wings()}>
      <FormField entry={edit @guard_entry}/>
      <button class="two-wide">"Keep out of the wings"</button>
    </form>
  </section>
}
