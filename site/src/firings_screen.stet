// Every firing that there has been, newest first.
import fields
import locale
import time
import extra/data_table
import ../../share/tally { percent }
import ../../src/firings { FiringSummary }
import ./layout { Shell }

// The losses are blank until a batch is sorted.
data Line {
  number: Int,
  day: time.Date,
  tiles: Int,
  sorted: Int,
  lost: Int?,
  loss: Int?,
  accident: Text?,
}

Line is fields.Fields

fn line_for(firing: FiringSummary) -> Line {
  (lost, sorted) = (firing.fired.all_kiln_losses, firing.fired.total())
  Line {
    number: firing.number,
    day: firing.day,
    tiles: firing.tiles,
    sorted,
    lost: if sorted > 0 { lost } else { none },
    loss: if sorted > 0 { percent(lost, sorted) } else { none },
    accident: firing.accident?.mark.reason,
  }
}

view FiringsScreen() at "/kiln/firings" in Shell {
  live all = await Server.firings.list()
  live columns = [
    data_table.column("number", "Firing"),
    data_table.column("day", "Loaded"),
    data_table.column("tiles", "Tiles"),
    data_table.column("sorted", "Sorted"),
    data_table.column("lost", "Kiln losses"),
    data_table.column("loss", "Share lost"),
    data_table.column("accident", "Accident", cell_class: "wrap"),
  ]
  live lines = @all.map(line_for)
  live table = data_table.table(@lines, line => "{line.number}", @columns, default_sort: "-number")

  <title>"Firings"</title>
  <header><h1>"Firings"</h1></header>
  <data_table.Table
    table={@table}
    label="Firings"
    class="in-pane"
    empty="The kiln hasn't been loaded yet."
  >
    view cell(line, field) {
      match field {
        "number" => <a class="row-link" href="/kiln/firings/{line.number}">
          "Firing {line.number}"
        </a>
        "day" => "{locale.date(line.day)}"
        "loss" => if line.loss is some(share) { "{share}%" }
        else => "{@table.cell_text(line, field)}"
      }
    }
  </data_table.Table>
  if @table.page_count > 1 { <data_table.Footer table={@table}/> }
}
