// The four tables, under their tabs.
import browser
import icons { Icon }
import extra/data_table { column }
import widgets/tabs
import ../model/report { conflicts_csv, keep_outs_csv, mounting_csv, mountings }
import ../state/checks
import ../state/editor
import ./checks_table { ChecksTable }
import ./conflict_table { ConflictTable }
import ./keep_out_table { KeepOutTable }
import ./part_name { name_column }

table Report | label: Str             | note: Str {
  conflicts  | "Who obstructs whom"   | "The angle after a wing position is how far the obstacle comes into the cone. “Turning” gives the degrees at which it happens as the wings turn, with the greatest depth. Press one to see it."
  checks     | "Every check"          | "A cone is checked only where its item operates. “Turning” is for those that operate through the whole turn. An item that's off can still obstruct others."
  keep_outs  | "Keep-outs"            | "Each item must be off from one angle to the other, both included. An item that operates at its ticked angles has none in force."
  mounting   | "Mounting coordinates" | "Each item's foot is measured from the center of the body, and its axis is the unit vector along which it points."
}

fn download(name: Str, text: Str) { Files.download(File([text], name)) }

pub view Results() {
  var chosen = Report.conflicts

  <header>
    <tabs.Tabs
      id="reports"
      aria-label="Results"
      items={Report.all}
      selected={@chosen}
      on.select={@chosen = value}
    >
      view label(tab) { {tab.label} }
    </tabs.Tabs>
    <button
      class="ghost small"
      on.click={download("conflicts.csv", conflicts_csv(checks.conflicts))}
    >
      <Icon name={icons.download}/>"Conflicts CSV"
    </button>
    <button class="ghost small" on.click={download("keep-outs.csv", keep_outs_csv(editor.design))}>
      <Icon name={icons.download}/>"Keep-outs CSV"
    </button>
    <button class="ghost small" on.click={download("mounting.csv", mounting_csv(editor.design))}>
      <Icon name={icons.download}/>"Mounting CSV"
    </button>
  </header>
  <tabs.Panel id="reports">
    match @chosen {
      :conflicts => <ConflictTable/>
      :checks => <ChecksTable/>
      :keep_outs => <KeepOutTable/>
      :mounting => <MountingTable/>
    }
    <p>{@chosen.note}</p>
  </tabs.Panel>
}

view MountingTable() {
  live columns = [
    name_column("name", "Item"),
    column("face", "Face", width: 85),
    column("x", "X (mm)", width: 90),
    column("y", "Y (mm)", width: 90),
    column("z", "Z (mm)", width: 90),
    column("axis_x", "Axis X", width: 85),
    column("axis_y", "Axis Y", width: 85),
    column("axis_z", "Axis Z", width: 85),
    column("half_angle", "Half-angle (°)", width: 130),
  ]
  live rows = data_table.table(mountings(editor.design), row => row.name, @columns, is_paged: false)

  <data_table.Table table={@rows} label="Mounting coordinates" empty="Nothing is mounted yet."/>
}
