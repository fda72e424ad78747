// A labeled box for an input, with its unit after it.
pub view Field(label: Str, unit: Str = "mm", children: view()) {
  <label>
    {label}
    <span class="input">children()<span aria-hidden="true">{unit}</span></span>
  </label>
}
