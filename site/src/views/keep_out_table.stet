// The angles at which each item must be off.
import extra/data_table { column }
import ../state/editor
import ../model/report { keep_outs_in_force }
import ./part_name { PartName, name_column }

pub view KeepOutTable() {
  live columns = [
    name_column("item", "Item"),
    column("from", "From (°)", width: 100),
    column("to", "To (°)", width: 100),
  ]
  live rows = data_table.table(
    keep_outs_in_force(editor.design),
    row => "{row.from} {row.item}",
    @columns,
    is_paged: false,
  )

  <data_table.Table
    table={@rows}
    label="Keep-outs"
    empty="No keep-out is in force."
    style.max-width="32rem"
  >
    view cell(row, field) {
      found = editor.design.items.first_where(it => it.name == row.item) else return
      match field {
        "item" => <PartName part={:equipment(found)}/>
        "from" => "{row.from}"
        else => "{row.to}"
      }
    }
  </data_table.Table>
}
