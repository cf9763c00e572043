// A set's batches, newest first.
import fields
import locale
import time
import extra/data_table
import ../../src/batches { ShownBatch }
import ../../src/sets { SetDetail }
import ./batch_actions { BatchDialog, BatchMenu, batch_forms, named_in_set }
import ./drawings { OutcomeBar, OutcomeKey }
import ./wording { cracked_later }

// The outcomes are blank until the batch is sorted.
data Line {
  number: Int,
  day: time.Date,
  painted: Int,
  still_good: Int?,
  faults: Int?,
  all_kiln_losses: Int?,
  success: Int?,
}

Line is fields.Fields

fn line_for(batch: ShownBatch) -> Line {
  Line {
    number: batch.reference.number,
    day: batch.painting.day,
    painted: batch.painting.tiles,
    still_good: batch.fired?.still_good,
    faults: batch.fired?.faults,
    all_kiln_losses: batch.fired?.all_kiln_losses,
    success: batch.fired?.success_rate(),
  }
}

pub view BatchTable(detail: SetDetail) {
  live columns = [
    data_table.column("number", "Batch"),
    data_table.column("day", "Day"),
    data_table.column("painted", "Painted"),
    data_table.column("still_good", "Accepted"),
    data_table.column("faults", "Faults"),
    data_table.column("all_kiln_losses", "Kiln losses"),
    data_table.column("success", "Success"),
    data_table.column("outcome", "Outcome", cell_class: "wrap", has_data: false),
    data_table.actions_column("Actions"),
  ]
  live lines = detail.batches.map(line_for)
  live table = data_table.table(@lines, line => "{line.number}", @columns, default_sort: "-number")
  live forms = batch_forms(detail.batches.map(named_in_set))

  <data_table.Table
    table={@table}
    label="Batches"
    class="in-pane wide-table"
    empty="No batches have been logged yet."
  >
    view cell(line, field) {
      batch = detail.batches.get(line.number - 1) else return
      match field {
        "number" => <strong class="batch-name">"Batch {line.number}"</strong>
        "day" => "{locale.date(line.day)}"
        "success" => if line.success is some(rate) { "{rate}%" }
        "outcome" => <Outcome batch={batch}/>
        "actions" => <BatchMenu named={named_in_set(batch)} forms={@forms}/>
        else => "{@table.cell_text(line, field)}"
      }
    }
  </data_table.Table>
  if detail.summary.fired.total() > 0 { <OutcomeKey/> }
  if @table.page_count > 1 { <data_table.Footer table={@table}/> }
  <BatchDialog forms={@forms}/>
}

view Outcome(batch: ShownBatch) {
  <div class="outcome">
    if batch.verdict is some(verdict) and batch.fired is some(fired) {
      <OutcomeBar fired={fired}/>
      if fired.late_cracks > 0 { <span class="badge">{cracked_later(fired)}</span> }
      if not verdict.remark.is_blank() {
        <p>"“{verdict.remark}” " <small class="muted">{batch.sorted_by else ""}</small></p>
      } else if fired.late_cracks > 0 {
        <p><small class="muted">"Sorted by {batch.sorted_by else ""}"</small></p>
      }
    } else if batch.is_withdrawn {
      <span class="badge withdrawn">"Withdrawn"</span>
    } else if batch.loaded_on is some(day) {
      <span class="badge warning">"In the kiln since {locale.date(day, :month_and_day)}"</span>
    } else {
      <span class="badge primary">"Awaiting firing"</span>
    }
    if batch.accident is some(reason) {
      <p class="accident"><span class="badge danger">"Kiln accident"</span> " {reason}"</p>
    }
    if not batch.painting.note.is_blank() {
      <small class="muted">{batch.painting.note}</small>
    }
  </div>
}
