// Who obstructs whom, and in which wing positions.
import fields
import extra/data_table { column }
import ../model/findings { Case, Finding, depth_text }
import ../state/checks
import ../state/selection
import ../state/wing_position
import ./model
import ./part_name { PartName, name_column }

// The table sorts by these, and finds the rest of a row by its id.
data Row { id: Text, item: Text, problem: Text, obstacle: Text }
Row is fields.Fields

fn row_id(it: Finding) -> Text {
  (source, problem, obstacle) = it.key()
  "{source} {problem.name} {obstacle}"
}

fn Row.new(it: Finding) -> Row {
  Row {
    id: row_id(it),
    item: it.source.name,
    problem: it.problem.phrase,
    obstacle: it.obstacle.label(),
  }
}

pub view ConflictTable() {
  live columns = [
    name_column("item", "Item"),
    column("problem", "Problem", width: 140),
    name_column("obstacle", "Obstacle"),
    column("cases", "Wing positions", width: 360, cell_class: "wrap", has_data: false),
  ]
  live rows =
    data_table.table(checks.findings.map(it => Row(it)), row => row.id, @columns, is_paged: false)

  <data_table.Table
    table={@rows}
    label="Conflicts"
    empty="Nothing obstructs anything, in any wing position that's checked."
  >
    view cell(row, field) {
      finding = checks.findings.first_where(it => row_id(it) == row.id) else return
      match field {
        "item" => <PartName part={:equipment(finding.source)}/>
        "problem" => <span class="muted">{row.problem}</span>
        "obstacle" => <PartName part={finding.obstacle}/>
        else => <div class="cases">
          for case in finding.cases key case.phase.label() {
            <CaseButton finding={finding} case={case}/>
          }
        </div>
      }
    }
  </data_table.Table>
}

view CaseButton(finding: Finding, case: Case) {
  <button
    class="small case"
    class.shown={case.phase.covers(wing_position.shown)}
    aria-label="Show {finding.sentence()}, {case.phase.label()}"
    on.click={
      selection.select(finding.source.id)
      wing_position.show_case(finding, case.phase)
      model.turn_to(finding.source.spot.face)
    }
  >
    {case.phase.label()}
    if case.depth is some(depth) { <b>" by {depth_text(depth)}"</b> }
  </button>
}
