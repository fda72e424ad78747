import browser

// A labeled box for an input, with its unit after it.
pub view Field(label: Str, unit: Str = "mm", children: view()) {
  <label>
    {label}
    <span class="input">children()<span aria-hidden="true">{unit}</span></span>
  </label>
}

// Has the field that's being typed in store its entry, which it wouldn't if it were just taken
// away. A mouse's press does this by itself, but a finger's doesn't.
pub fn finish_entry() {
  typed_in = document.active_element?.as<HTMLInputElement>() else return
  typed_in.blur()
  await next_draw()
}
