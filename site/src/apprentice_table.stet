// Each apprentice's record over all their sets, which also shows who has nothing to paint.
import fields
import extra/data_table
import ../../src/people { Person }
import ../../src/progress { SetSummary }
import ./summaries { is_active, total_fired }

data Line {
  id: Text,
  name: Text,
  underway: Int,
  finished: Int,
  still_good: Int,
  faults: Int,
  all_kiln_losses: Int,
  success: Int?,
}

Line is fields.Fields

fn line_for(apprentice: Person, all_sets: [SetSummary]) -> Line {
  sets = all_sets.filter(set => set.apprentice_id == apprentice.id)
  fired = total_fired(sets)
  Line {
    id: apprentice.id,
    name: apprentice.name,
    underway: sets.count(is_active),
    finished: sets.count(set => set.status is :finished),
    still_good: fired.still_good,
    faults: fired.faults,
    all_kiln_losses: fired.all_kiln_losses,
    success: fired.success_rate(),
  }
}

// `apprentices` is none while it's loading.
pub view ApprenticeTable(apprentices: List<Person>?, sets: List<SetSummary>) {
  live columns = [
    data_table.column("name", "Apprentice", cell_class: "wrap"),
    data_table.column("underway", "Sets underway"),
    data_table.column("finished", "Sets finished"),
    data_table.column("still_good", "Accepted"),
    data_table.column("faults", "Faults"),
    data_table.column("all_kiln_losses", "Kiln losses"),
    data_table.column("success", "Success"),
  ]
  live lines = apprentices.map(all => all.map(apprentice => line_for(apprentice, sets)))
  live table = data_table.table(@lines, line => line.id, @columns, default_sort: "name")

  <data_table.Table
    table={@table}
    label="Apprentices"
    class="in-pane"
    empty="There are no apprentices yet. Invite them under People."
  >
    view cell(line, field) {
      match field {
        "name" => <a class="row-link" href="/apprentices/{line.id}"><strong>{line.name}</strong></a>
        "underway" if line.underway == 0 => <span class="badge warning">"Needs a set"</span>
        "success" => if line.success is some(rate) { "{rate}%" }
        else => "{@table.cell_text(line, field)}"
      }
    }
  </data_table.Table>
  if @table.page_count > 1 { <data_table.Footer table={@table}/> }
}
