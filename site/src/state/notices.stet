// What the page says about an edit: why it was refused, or that Undo will take it back.
import widgets/toasts
import ../model/design { Design, Refusal, max_angles, max_items }

pub fn refuse(refusal: Refusal) { toasts.show(explain(refusal), kind: :warning) }

fn explain(refusal: Refusal) -> Text {
  match refusal {
    :name_taken | :id_taken => "Another part already has that name."
    :too_many_items => "There's room for {max_items} items at most."
    :angle_taken => "That wing angle is already checked."
    :too_many_angles => "There's room for {max_angles} wing angles at most."
    :last_angle => "Keep at least one deployed angle."
    :already_kept_out => "There's nothing to add, since those degrees are already kept out."
    :all_kept_out => "That would keep out all 180 degrees, and leave none at which to operate."
    :no_wing_in_cone => "There's nothing to add, since no deployed wing comes into this cone."
    :same_foot => "The image's foot would be this item's own, since that coordinate is 0."
  }
}

// What a notice that promises an Undo is about.
pub table Occasion | kind: toasts.Kind {
  items_moved      | :warning
  design_opened    | :info
}

// The latest such notice, and the design that it said Undo would bring back.
data Promise { occasion: Occasion, design: Design }
var promised: Promise? = none

pub live is_telling_of_moves = promise_undo.running and @promised?.occasion == :items_moved

// Says that Undo will bring back this design, in place of any earlier promise.
pub action promise_undo(occasion: Occasion, before: Design, notice: Text) {
  restart if running

  @promised = Promise { occasion, design: before }

  // The toolkit can withdraw only a toast that has a button, which it does when this is stopped.
  _ = await toasts.show_with_button(notice, "OK", kind: occasion.kind)
}

pub fn promises(restored: Design) -> Bool { @promised is some(it) and it.design == restored }

// For when Undo has kept the promise, or no longer can.
pub fn withdraw_promise() { promise_undo.stop() }
