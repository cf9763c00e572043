// Where a master chooses the batches that go into the kiln.
import calls
import widgets/dialog
import ../../share/batch { TileCount }
import ../../src/firings { Tray }
import ../../src/kiln
import ../../src/loading { Loaded, Pick }
import ./wording { tiles, tiles_in_batches, tray_mark, tray_name }

// A choice keeps its batch as it was when it was ticked. So if that changes while the dialog is
// open, the load is refused, and doesn't take a batch that the master hasn't looked at.
data Choice { tray: Tray, tiles: TileCount? }

// Loads a new firing, unless `into` is the number of one to add to.
pub view LoadDialog(into: Int?, on.close) {
  live overview = Server.kiln.overview()
  live title = if into is some(number) { "Add to firing {number}" } else { "Load a new firing" }
  var loaded: Loaded? = none

  <dialog.AlertDialog aria-label={@title} on.close={on.close()}>
    if @loaded is some(loaded) {
      <h2>"Loaded into firing {loaded.firing}"</h2>
      for i, tray in loaded.new_trays key i {
        <p>
          "Batch {tray.split_from} has {tiles(tray.tiles)} left over. Mark the new tray "
          <strong>"“{tray_mark(tray.painter, tray.set_number, tray.number)}”"</strong>
          "."
        </p>
      }
      <footer><button class="primary" autofocus on.click={on.close()}>"Done"</button></footer>
    } else {
      <h2>{@title}</h2>
      if @overview is some(overview) {
        <LoadForm
          trays={overview.unloaded}
          into={into}
          on.load={@loaded = value}
          on.cancel={on.close()}
        />
      }
    }
  </dialog.AlertDialog>
}

view LoadForm(trays: List<Tray>, into: Int?, on.load: Loaded, on.cancel) {
  var choices = List<Choice>()
  live current = Set.of(trays.map(it => it.batch.reference))
  live outdated = @choices.filter(it => not @current.has(it.tray.batch.reference))

  fn choose(tray: Tray, is_chosen: Bool) {
    @choices.retain(it => it.tray.batch.reference.id() != tray.batch.reference.id())
    if is_chosen {
      @choices.push(Choice { tray, tiles: tray.batch.painting.tiles })
    }
  }

  fn save() {
    var picks = List<Pick>()
    for choice in @choices {
      (batch, count) = (choice.tray.batch, choice.tiles else 0)
      if count < 1 or count > batch.painting.tiles {
        fail calls.invalid("Load 1 to {tiles(batch.painting.tiles)} of {tray_name(choice.tray)}.")
      }

      picks.push(Pick { seen: batch.reference, tiles: count })
    }

    loaded = await Server.loading.load(picks, into)
    await on.load(loaded)
  }

  <form data-never-store="" on.submit={await save()}>
    if trays.is_empty() {
      <p class="empty">"No batches are waiting to be loaded."</p>
    } else {
      <p class="muted">"If only some of a batch fits, tick it and lower its number."</p>
    }
    <ul class="choices">
      for tray in trays key tray.batch.reference.id() {
        (batch, name) = (tray.batch, tray_name(tray))
        at = @choices.find_where(it => it.tray.batch.reference == batch.reference)
        <li>
          <label>
            <input
              type="checkbox"
              aria-label="Load {name}"
              checked={at is not none}
              on.change={choose(tray, checked)}
            />
            <span>
              <strong>"{tray.painter}, {tiles(batch.painting.tiles)}"</strong>
              <small class="muted">
                "{tray.motif} · Set {tray.set_number} · Batch {batch.reference.number}"
              </small>
            </span>
          </label>
          if at is some(i) {
            <div>
              <input
                aria-label="Tiles to load from {name}"
                inputmode="numeric"
                autocomplete="off"
                required
                value={edit @choices[i].tiles}
              />
            </div>
          }
        </li>
      }
    </ul>
    for choice in @outdated key choice.tray.batch.reference {
      <p class="alert warning">
        <span>
          "{tray_name(choice.tray)} has changed since you chose it. "
          <button type="button" class="link" on.click={choose(choice.tray, false)}>
            "Leave it out"
          </button>
        </span>
      </p>
    }
    <output>{tiles_in_batches(@choices.sum(it => it.tiles else 0), @choices.size)}</output>
    <footer>
      <button type="button" on.click={on.cancel()}>"Cancel"</button>
      <button class="primary">"Load"</button>
    </footer>
  </form>
}
