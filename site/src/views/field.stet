// Every field that's typed in has to be one of these views, so that Ctrl+Z works in it.
//
// That key takes back typing that isn't yet entered before it undoes anything. It's heard for the
// whole page, where all that's known of the field is its element. So each input here has a
// `data-entered` with what it held before the typing, which take_back_typing reads.
import browser
import widgets/toasts
import ../model/ranges { Range }

// The number that was typed in a field. If it isn't in range, this says what is and returns none.
// Stet's own check of a field would only say "This isn't valid."
fn checked_number(label: Str, range: Range, typed: Str) -> Int? {
  if typed.to_float() is some(number) and number == number.round() {
    if F64(range.least) <= number <= F64(range.most) { return number.to_int() }
  }

  toasts.show("{label} must be a whole number from {range.least} to {range.most}.", kind: :warning)
  none
}

// A labeled box for an input, with its unit after it.
view Field(label: Str, unit: Str, children: view()) {
  <label>
    {label}
    <span class="input">children()<span aria-hidden="true">{unit}</span></span>
  </label>
}

// A number of the design. An entry that's refused gives way to the number as it was.
pub view NumberField(label: Str, range: Range, number: Int, on.change: Int) {
  <Field label={label} unit={range.unit}>
    <input
      type="number"
      value="{number}"
      data-entered="{number}"
      on.change={on.change(checked_number(label, range, value) else return)}
    />
  </Field>
}

// Some text of the design, such as a name.
pub view TextField(text: Text, on.change: Text, ...input) {
  <input value={text} data-entered={text} on.change={on.change(value)} .../>
}

// A number in a form, which isn't entered until the form is sent. The design doesn't hold it, so
// this keeps both what's typed and what Ctrl+Z goes back to.
pub type FormEntry { label: Text, range: Range, typed: Text, entered: Text }

pub fn FormEntry.new(label: Str, range: Range, first: Str = "") -> FormEntry {
  FormEntry { label, range, typed: first, entered: first }
}

pub fn FormEntry.number(self) -> Int? { checked_number(@label, @range, @typed) }

// Once its form has been sent, an entry is either kept for next time or cleared.
pub fn FormEntry.keep(edit self) { @entered = @typed }

pub fn FormEntry.clear(edit self) {
  @typed = ""
  @entered = ""
}

// The form has to say `novalidate`, or the browser would refuse an entry before `number` could.
pub view FormField(edit entry: FormEntry) {
  <Field label={@entry.label} unit={@entry.range.unit}>
    <input type="number" value={edit @entry.typed} data-entered={@entry.entered}/>
  </Field>
}

// Puts the focused field back to its `data-entered`, and says whether it had any typing to lose.
pub fn take_back_typing() -> ignorable Bool {
  typed_in = document.active_element?.as<HTMLInputElement>() else return false
  entered = typed_in.get_attribute("data-entered") else return false

  // A number field that holds only "-" says that it's empty.
  (typed, is_unreadable) = (typed_in.value, typed_in.validity.bad_input)
  typed_in.value = entered
  end_typing(typed_in)
  typed_in.value != typed or is_unreadable
}

// Without the event, a var that's tied to the field would keep the typing. And until a field that
// was typed in has been left, Stet holds back any new value from it.
action end_typing(field: HTMLInputElement) {
  queue if running

  _ = await field.dispatch_event(Event("input", bubbles: true))
  field.blur()
  field.focus()
}

// Has the field that's being typed in store its entry, which it wouldn't if it were just taken
// away. A mouse's press does this by itself, but a finger's doesn't.
pub fn finish_entry() {
  typed_in = document.active_element?.as<HTMLInputElement>() else return
  typed_in.blur()
  await next_draw()
}
