// Several apprentices' sets, in a table.
import fields
import locale
import time
import extra/data_table
import ../../src/progress { SetSummary }
import ./drawings { ProgressBar, SetNumber, StatusBadge, Tile }

data Line {
  id: Text,
  motif: Text,
  apprentice: Text,
  progress: F64,
  success: Int?,
  waiting: Int,
  to_start: Int,
  due: time.Date?,
}

Line is fields.Fields

fn line_for(set: SetSummary) -> Line {
  Line {
    id: set.id,
    motif: set.terms.motif,
    apprentice: set.apprentice,
    progress: F64(set.fired.still_good) / F64(set.terms.target),
    success: set.fired.success_rate(),
    waiting: set.waiting,
    to_start: set.plan.to_start,
    due: set.terms.due,
  }
}

pub view SetTable(sets: List<SetSummary>, is_underway: Bool) {
  live columns = [
    data_table.column("motif", "Motif", cell_class: "wrap"),
    data_table.column("apprentice", "Apprentice", cell_class: "wrap"),
    data_table.column("progress", "Accepted", searchable: false),
    data_table.column("success", "Success"),
    data_table.column("waiting", "Awaiting firing"),
    data_table.column("to_start", "To start", hidden: not is_underway),
    data_table.column("due", "Due", hidden: not is_underway),
  ]
  live by_id = Map.of(sets, set => (copy set.id, copy set))
  live lines = sets.map(line_for)
  live table = data_table.table(@lines, line => line.id, @columns, default_sort: "due")
  live empty = if is_underway {
    "No sets are underway."
  } else {
    "No sets have been finished or closed yet."
  }

  <div class="stack">
    if not sets.is_empty() { <data_table.Search table={@table}/> }
    <data_table.Table table={@table} label="Sets" class="in-pane wide-table" empty={@empty}>
      view cell(line, field) {
        set = @by_id.get(line.id) else return
        match field {
          "motif" => <Motif set={set}/>
          "progress" => <div class="progress">
            <ProgressBar set={set}/>
            <span>"{set.fired.still_good} of {set.terms.target}"</span>
          </div>
          "success" => if line.success is some(rate) { "{rate}%" }
          "due" => if line.due is some(day) { {locale.date(day)} }
          else => "{@table.cell_text(line, field)}"
        }
      }
    </data_table.Table>
    if @table.page_count > 1 { <data_table.Footer table={@table}/> }
  </div>
}

view Motif(set: SetSummary) {
  <div class="motif">
    <Tile pattern={set.terms.pattern}/>
    <a class="row-link" href="/sets/{set.id}">{set.terms.motif} " " <SetNumber set={set}/></a>
    if set.status is not :underway { <StatusBadge status={set.status}/> }
  </div>
}
