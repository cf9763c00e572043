// One firing, for a master: its batches, how they came out, and whether it was an accident.
import fields
import locale
import extra/data_table
import ../../share/tally { percent }
import ../../src/firings { FiringSummary, Tray }
import ./accident_forms { AccidentNotice, MarkDialog }
import ./batch_actions { BatchDialog, BatchMenu, batch_forms, named_by_tray }
import ./figures { Figure }
import ./layout { Shell }
import ./load_dialog { LoadDialog }
import ./wording { cracked_later, set_name, tiles_in_batches }

view FiringScreen(number: Int) at "/kiln/firings/{number}" in Shell {
  live detail = await Server.firings.one(number)
  live firing = @detail.summary
  var is_adding = false
  var is_marking = false

  <title>"Firing {number}"</title>
  <header>
    <hgroup>
      <h1>"Firing {number}"</h1>
      <p>
        "Loaded {locale.date(@firing.day)} · {tiles_in_batches(@firing.tiles, @firing.batch_count)} · "
        <a href="/kiln/firings">"All firings"</a>
      </p>
    </hgroup>
    <div class="row">
      <button on.click={@is_adding = true}>"Add batches"</button>
      if @firing.accident is none {
        <button on.click={@is_marking = true}>"Mark as an accident"</button>
      }
    </div>
  </header>
  if @is_adding {
    <LoadDialog into={number} on.close={@is_adding = false}/>
  }
  if @is_marking {
    <MarkDialog firing={@firing} on.close={@is_marking = false}/>
  }
  if @firing.accident is some(accident) {
    <AccidentNotice accident={accident} on.change_reason={@is_marking = true}/>
  }
  <Totals firing={@firing}/>
  <TrayTable trays={@detail.trays}/>
}

view Totals(firing: FiringSummary) {
  live fired = firing.fired

  <dl class="stats">
    <Figure label="Kiln losses" value={@fired.all_kiln_losses.with_commas()}>
      if @fired.total() > 0 {
        "{percent(@fired.all_kiln_losses, @fired.total())}% of the {@fired.total().with_commas()} sorted"
      } else {
        "No tiles have been sorted"
      }
    </Figure>
    <Figure label="Accepted" value={@fired.still_good.with_commas()}>
      "Count toward their sets"
    </Figure>
    <Figure label="Painting faults" value={@fired.faults.with_commas()}>
      "Count against the rates"
    </Figure>
    <Figure label="Not yet sorted" value={(firing.tiles - @fired.total()).with_commas()}>
      "Count as awaiting firing"
    </Figure>
  </dl>
}

// The outcomes are blank until the batch is sorted.
data Line {
  id: Text,
  painter: Text,
  batch: Text,
  tiles: Int,
  still_good: Int?,
  faults: Int?,
  all_kiln_losses: Int?,
}

Line is fields.Fields

fn line_for(tray: Tray) -> Line {
  Line {
    id: tray.batch.reference.id(),
    painter: tray.painter,
    batch: "{set_name(tray.motif, tray.set_number)}, Batch {tray.batch.reference.number}",
    tiles: tray.batch.painting.tiles,
    still_good: tray.batch.fired?.still_good,
    faults: tray.batch.fired?.faults,
    all_kiln_losses: tray.batch.fired?.all_kiln_losses,
  }
}

view TrayTable(trays: List<Tray>) {
  live columns = [
    data_table.column("painter", "Painter", cell_class: "wrap"),
    data_table.column("batch", "Batch", cell_class: "wrap"),
    data_table.column("tiles", "Tiles"),
    data_table.column("still_good", "Accepted"),
    data_table.column("faults", "Faults"),
    data_table.column("all_kiln_losses", "Kiln losses"),
    data_table.actions_column("Actions"),
  ]
  live by_id = Map.of(trays, tray => (tray.batch.reference.id(), copy tray))
  live lines = trays.map(line_for)
  live table = data_table.table(@lines, line => line.id, @columns, default_sort: "painter")
  live forms = batch_forms(trays.map(named_by_tray))

  <data_table.Table table={@table} label="Batches" class="in-pane">
    view cell(line, field) {
      tray = @by_id.get(line.id) else return
      match field {
        "batch" => {
          <a href="/sets/{tray.batch.reference.set_id}">{line.batch}</a>
          if tray.batch.fired is some(fired) and fired.late_cracks > 0 {
            " " <span class="badge">{cracked_later(fired)}</span>
          }
        }
        "actions" => <BatchMenu named={named_by_tray(tray)} forms={@forms}/>
        else => "{@table.cell_text(line, field)}"
      }
    }
  </data_table.Table>
  if @table.page_count > 1 { <data_table.Footer table={@table}/> }
  <BatchDialog forms={@forms}/>
}
