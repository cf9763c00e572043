// Where a master loads the kiln, and sorts the batches that come out of it.
import locale
import ../../share/plan { greatest_kiln_loss }
import ../../share/tally { percent }
import ../../src/firings { Tray }
import ../../src/kiln { Bar, Unsorted }
import ./batch_actions { BatchDialog, BatchMenu, batch_forms, named_by_tray }
import ./drawings { Tile }
import ./layout { Shell }
import ./load_dialog { LoadDialog }
import ./verdict_forms { SortForm }
import ./wording { tiles, tiles_in_batches }

view KilnScreen() at "/kiln" in Shell {
  live overview = await Server.kiln.overview()
  live waiting = @overview.unsorted.flat_map(it => it.trays) + @overview.unloaded
  var is_loading = false
  var into: Int? = none

  fn load(firing: Int?) {
    @into = firing
    @is_loading = true
  }

  <title>"Kiln"</title>
  <header>
    <hgroup>
      <h1>"Kiln"</h1>
      <p>"Awaiting firing: {amount(@waiting)}"</p>
    </hgroup>
    if not @overview.unloaded.is_empty() {
      <button class="primary" on.click={load(none)}>"Load a new firing"</button>
    }
  </header>
  if @is_loading {
    <LoadDialog into={@into} on.close={@is_loading = false}/>
  }
  <div class="kiln">
    <div class="stack groups">
      if @waiting.is_empty() {
        <p class="empty">"Nothing awaits firing. Batches appear here as apprentices log them."</p>
      }
      for it in @overview.unsorted key it.firing.number {
        <FiringGroup
          unsorted={it}
          can_add={not @overview.unloaded.is_empty()}
          on.add={load(it.firing.number)}
        />
      }
      if not @overview.unloaded.is_empty() {
        <section class="stack">
          <hgroup>
            <h2>"Not yet loaded"</h2>
            <p>{amount(@overview.unloaded)}</p>
          </hgroup>
          <Cards trays={@overview.unloaded}/>
        </section>
      }
    </div>
    <aside class="stack">
      <UsualLoss loss={@overview.usual_loss}/>
      if @overview.bars.is_empty() {
        <p class="muted">"This is a guess, until the first batches are sorted."</p>
      } else {
        <Losses bars={@overview.bars}/>
      }
      <p><a href="/kiln/firings">"All firings"</a></p>
    </aside>
  </div>
}

fn amount(trays: [Tray]) -> Text {
  tiles_in_batches(trays.sum(it => it.batch.painting.tiles), trays.size)
}

view FiringGroup(unsorted: Unsorted, can_add: Bool, on.add) {
  live firing = unsorted.firing

  <section class="stack">
    <div class="row">
      <hgroup>
        <h2><a href="/kiln/firings/{@firing.number}">"Firing {@firing.number}"</a></h2>
        <p>
          "Loaded {locale.date(@firing.day, :month_and_day)}"
          " · {tiles_in_batches(@firing.tiles, @firing.batch_count)}"
          if @firing.fired.total() > 0 { " · {tiles(@firing.fired.total())} sorted" }
          if @firing.accident is not none { " " <span class="badge danger">"Accident"</span> }
        </p>
      </hgroup>
      if can_add {
        <button aria-label="Add batches to firing {@firing.number}" on.click={on.add()}>
          "Add batches"
        </button>
      }
    </div>
    <Cards trays={unsorted.trays}/>
  </section>
}

view Cards(trays: List<Tray>) {
  <div class="stack">
    for it in trays key it.batch.reference.id() {
      <WaitingCard waiting={it}/>
    }
  </div>
}

view WaitingCard(waiting: Tray) {
  live batch = waiting.batch
  live number = @batch.reference.number
  live named = named_by_tray(waiting)
  live forms = batch_forms([@named])

  <article class="card waiting">
    <div class="heading">
      <Tile pattern={waiting.pattern}/>
      <div>
        <h2>"{waiting.painter}, {tiles(@batch.painting.tiles)}"</h2>
        <p class="muted">
          <a href="/sets/{@batch.reference.set_id}">{waiting.motif}</a>
          " · "
          <strong>"Set {waiting.set_number} · Batch {@number}"</strong>
          " · Painted {locale.date(@batch.painting.day, :month_and_day)}"
          if not @batch.painting.note.is_blank() { " · {@batch.painting.note}" }
        </p>
      </div>
      if @batch.loaded_on is not none {
        <div class="menu">
          <BatchMenu named={@named} forms={@forms} items={[:recount, :take_out]}/>
        </div>
      }
    </div>
    <BatchDialog forms={@forms}/>
    if @batch.allowed.has(:sort) {
      <SortForm batch={@batch} name={@named.name}/>
    } else {
      <p class="muted">"You painted these, so another master has to sort them."</p>
    }
  </article>
}

view UsualLoss(loss: Int) {
  live is_at_limit = loss == greatest_kiln_loss

  <h2>
    "Usual kiln loss: {loss}%" if @is_at_limit { " or more" }
  </h2>
  <p class="muted">
    "Cracks, crawled glaze and whatever else wasn't the painter's doing. It never lowers a success rate. "
    if @is_at_limit {
      "No plan allows for more than {loss}%, so they may all ask for too few tiles."
    } else {
      "Every plan allows for this."
    }
    " The usual loss allows for faulty tiles that crack later, which nobody records."
    " Firings that are marked as accidents are left out."
  </p>
}

// Each bar's full width is all of its tiles that have been sorted.
view Losses(bars: List<Bar>) {
  <ul class="losses" aria-label="Kiln losses, by firing or else by the day of sorting">
    for bar in bars.reversed() key (bar.day, bar.firing) {
      (lost, total) = (bar.fired.all_kiln_losses, bar.fired.total())
      (share, day) = (percent(lost, total), locale.date(bar.day, :month_and_day))
      <li class.accident={bar.is_accident}>
        <span>
          if bar.firing is some(number) {
            <a href="/kiln/firings/{number}">"Firing {number}"</a>
            " "
            <small class="muted">
              {day} if bar.is_accident { " · " <span class="danger">"Accident"</span> }
            </small>
          } else {
            {day}
          }
        </span>
        <span class="track"><span style.width="{share}%"></span></span>
        <span class="muted">"{lost} of {total}"</span>
        <strong>"{share}%"</strong>
      </li>
    }
  </ul>
}
