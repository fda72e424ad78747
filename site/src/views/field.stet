import browser
import widgets/toasts

// The whole numbers that each sort of field takes. They're those of the type that it's stored in.
pub table Range | least: Int | most: Int | unit: Str {
  tilt          | 0          | 90        | "°"
  azimuth       | 0          | 359       | "°"
  half_angle    | 1          | 85        | "°"
  reach         | 100        | 20_000    | "mm"
  offset        | -2000      | 2000      | "mm"
  extent        | 10         | 3000      | "mm"
  side          | 100        | 4000      | "mm"
  panels        | 1          | 6         | ""
  wing_angle    | 0          | 179       | "°"
  guard         | 0          | 30        | "°"
}

// The number that was typed in a field. If it isn't in range, this says what is and returns none.
// Stet's own check of a field would only say "This isn't valid."
pub fn checked_entry(label: Str, range: Range, typed: Str) -> Int? {
  if typed.to_float() is some(number) and number == number.round() {
    if F64(range.least) <= number <= F64(range.most) { return number.to_int() }
  }

  toasts.show("{label} must be a whole number from {range.least} to {range.most}.", kind: :warning)
  none
}

// A labeled box for an input, with its unit after it.
view Field(label: Str, unit: Str, children: view()) {
  <label>
    {label}
    <span class="input">children()<span aria-hidden="true">{unit}</span></span>
  </label>
}

// A number of the design. An entry that's refused gives way to the number as it was.
pub view NumberField(label: Str, range: Range, number: Int, on.change: Int) {
  <Field label={label} unit={range.unit}>
    <input
      type="number"
      value="{number}"
      on.change={on.change(checked_entry(label, range, value) else return)}
    />
  </Field>
}

// A number in a form, whose handler passes it to checked_entry. The form has to say `novalidate`,
// or the browser would speak first.
pub view FormField(label: Str, range: Range, edit typed: Text) {
  <Field label={label} unit={range.unit}><input type="number" value={edit @typed}/></Field>
}

// Has the field that's being typed in store its entry, which it wouldn't if it were just taken
// away. A mouse's press does this by itself, but a finger's doesn't.
pub fn finish_entry() {
  typed_in = document.active_element?.as<HTMLInputElement>() else return
  typed_in.blur()
  await next_draw()
}
