import browser
import widgets/toasts
import ../model/ranges { Range }

// The number that was typed in a field. If it isn't in range, this says what is and returns none.
// Stet's own check of a field would only say "This isn't valid."
pub fn checked_entry(label: Str, range: Range, typed: Str) -> Int? {
  if typed.to_float() is some(number) and number == number.round() {
    if F64(range.least) <= number <= F64(range.most) { return number.to_int() }
  }

  toasts.show("{label} must be a whole number from {range.least} to {range.most}.", kind: :warning)
  none
}

// A labeled box for an input, with its unit after it.
view Field(label: Str, unit: Str, children: view()) {
  <label>
    {label}
    <span class="input">children()<span aria-hidden="true">{unit}</span></span>
  </label>
}

// A number of the design. An entry that's refused gives way to the number as it was.
pub view NumberField(label: Str, range: Range, number: Int, on.change: Int) {
  <Field label={label} unit={range.unit}>
    <input
      type="number"
      value="{number}"
      data-entered="{number}"
      on.change={on.change(checked_entry(label, range, value) else return)}
    />
  </Field>
}

// A number in a form, whose handler passes it to checked_entry. The form has to say `novalidate`,
// or the browser would speak first. `entered` is what the field held after the form was last sent.
pub view FormField(label: Str, range: Range, edit typed: Text, entered: Str = "") {
  <Field label={label} unit={range.unit}>
    <input type="number" value={edit @typed} data-entered={entered}/>
  </Field>
}

// Puts the focused field back to its `data-entered`, and says whether it had any typing to lose.
pub fn take_back_typing() -> ignorable Bool {
  typed_in = document.active_element?.as<HTMLInputElement>() else return false
  entered = typed_in.get_attribute("data-entered") else return false

  // A number field that holds only "-" says that it's empty.
  (typed, is_unreadable) = (typed_in.value, typed_in.validity.bad_input)
  typed_in.value = entered
  end_typing(typed_in)
  typed_in.value != typed or is_unreadable
}

// Without the event, a var that's tied to the field would keep the typing. And until a field that
// was typed in has been left, Stet holds back any new value from it.
action end_typing(field: HTMLInputElement) {
  queue if running

  _ = await field.dispatch_event(Event("input", bubbles: true))
  field.blur()
  field.focus()
}

// Has the field that's being typed in store its entry, which it wouldn't if it were just taken
// away. A mouse's press does this by itself, but a finger's doesn't.
pub fn finish_entry() {
  typed_in = document.active_element?.as<HTMLInputElement>() else return
  typed_in.blur()
  await next_draw()
}
