import extra/data_table { Column, column }
import ../model/parts { Part }
import ../state/selection

// Names often differ only at their ends, so a long one wraps and isn't cut off.
pub fn name_column(field: Str, label: Str) -> Column {
  column(field, label, width: 180, cell_class: "wrap")
}

// A part's name in a table. An item's has its color and its face, and selects it.
pub view PartName(part: Part) {
  if part is :equipment(item) {
    <button class="plain name kind-{item.kind.name}" on.click={selection.select(item.id)}>
      <span>{item.name}</span>" "<small>{item.spot.face.label}</small>
    </button>
  } else {
    <span class="name" class.wing={part is :wing(_)} class.hull={part is :body}>
      {part.label()}
    </span>
  }
}
