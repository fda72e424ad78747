// Who obstructs whom, and in which wing positions.
import fields
import extra/data_table { column }
import ../model/conflicts { Case, Conflict, depth_text }
import ../state/checks
import ../state/selection
import ../state/wing_position
import ./model
import ./part_name { PartName, name_column }

// The table sorts by these, and finds the rest of a row by its id.
data Row { id: Text, item: Text, problem: Text, obstacle: Text }
Row is fields.Fields

fn row_id(it: Conflict) -> Text {
  (source, problem, obstacle) = it.key()
  "{source} {problem.name} {obstacle}"
}

fn Row.new(it: Conflict) -> Row {
  Row {
    id: row_id(it),
    item: it.source.name,
    problem: it.problem.phrase,
    obstacle: it.obstacle.label(),
  }
}

pub view ConflictTable() {
  live columns = [
    name_column("item", "Item"),
    column("problem", "Problem", width: 140),
    name_column("obstacle", "Obstacle"),
    column("cases", "Wing positions", width: 360, cell_class: "wrap", has_data: false),
  ]
  live rows =
    data_table.table(checks.conflicts.map(it => Row(it)), row => row.id, @columns, is_paged: false)

  <data_table.Table
    table={@rows}
    label="Conflicts"
    empty="Nothing obstructs anything, in any wing position that's checked."
  >
    view cell(row, field) {
      conflict = checks.conflicts.first_where(it => row_id(it) == row.id) else return
      match field {
        "item" => <PartName part={:equipment(conflict.source)}/>
        "problem" => <span class="muted">{row.problem}</span>
        "obstacle" => <PartName part={conflict.obstacle}/>
        else => <div class="cases">
          for case in conflict.cases key case.phase.label() {
            <CaseButton conflict={conflict} case={case}/>
          }
        </div>
      }
    }
  </data_table.Table>
}

view CaseButton(conflict: Conflict, case: Case) {
  <button
    class="small case"
    class.shown={case.phase.covers(wing_position.shown)}
    aria-label="Show {conflict.sentence()}, {case.phase.label()}"
    on.click={
      selection.select(conflict.source.id)
      wing_position.show_case(conflict, case.phase)
      model.turn_to(conflict.source.spot.face)
    }
  >
    {case.phase.label()}
    if case.depth is some(depth) { <b>" by {depth_text(depth)}"</b> }
  </button>
}
