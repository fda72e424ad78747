// Every cone against every wing position, so that it's plain what was checked and what wasn't.
import fields
import extra/data_table { column }
import ../model/conflicts { Status, status_of, turning_status_of }
import ../state/checks
import ../state/editor
import ./part_name { PartName, name_column }

data Row { id: u32, name: Text }
Row is fields.Fields

pub view ChecksTable() {
  live poses = editor.design.poses()
  live columns = [name_column("name", "Item")]
    + @poses.map(pose => column(pose.label(), pose.label(), has_data: false))
    + [column("turning", "Turning", has_data: false)]
  live with_cones = editor.design.items
    .filter(item => item.has_cone())
    .map(item => Row { id: item.id, name: item.name })
  live rows = data_table.table(@with_cones, row => row.name, @columns, is_paged: false)

  <data_table.Table table={@rows} label="Checks" empty="Nothing has a cone yet.">
    view cell(row, field) {
      found = editor.design.item(row.id) else return
      if @poses.first_where(pose => pose.label() == field) is some(pose) {
        <Outcome status={status_of(checks.conflicts, found, pose)}/>
      } else if field == "turning" {
        <Outcome status={turning_status_of(checks.conflicts, found)}/>
      } else {
        <PartName part={:equipment(found)}/>
      }
    }
  </data_table.Table>
}

pub view Outcome(status: Status) {
  match status {
    :off => <span class="outcome muted">"Off"</span>
    :clear => <span class="outcome status success">"Clear"</span>
    :blocked => <span class="outcome status danger">"Blocked"</span>
  }
}
