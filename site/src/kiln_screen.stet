// Where a master sorts the batches that come out of the kiln.
import locale
import ../../share/plan { greatest_kiln_loss }
import ../../share/tally { percent }
import ../../src/kiln { Firing, WaitingBatch }
import ./drawings { Tile }
import ./layout { Shell }
import ./verdict_forms { SortForm }
import ./wording { set_name, tiles }

view KilnScreen() at "/kiln" in Shell {
  live overview = await Server.kiln.overview()
  live waiting = @overview.waiting

  <title>"Kiln"</title>
  <header>
    <hgroup>
      <h1>"Kiln"</h1>
      <p>
        "Awaiting firing: {tiles(@waiting.sum(it => it.batch.painting.tiles))}"
        " in {@waiting.size.with_noun("batch", "batches")}"
      </p>
    </hgroup>
  </header>
  <div class="kiln">
    <div class="stack">
      if @waiting.is_empty() {
        <p class="empty">"Nothing awaits firing. Batches appear here as apprentices log them."</p>
      }
      for it in @waiting key "{it.batch.reference.set_id} {it.batch.reference.number}" {
        <WaitingCard waiting={it}/>
      }
    </div>
    <aside class="stack">
      <UsualLoss loss={@overview.usual_loss}/>
      if @overview.firings.is_empty() {
        <p class="muted">"This is a guess, until the first batches are sorted."</p>
      } else {
        <Losses firings={@overview.firings}/>
      }
    </aside>
  </div>
}

view WaitingCard(waiting: WaitingBatch) {
  live batch = waiting.batch
  live number = @batch.reference.number

  <article class="card waiting">
    <div class="heading">
      <Tile pattern={waiting.pattern}/>
      <div>
        <h2>"{waiting.painter}, {tiles(@batch.painting.tiles)}"</h2>
        <p class="muted">
          <a href="/sets/{@batch.reference.set_id}">{waiting.motif}</a>
          " · "
          <strong>"Set {waiting.set_number} · Batch {@number}"</strong>
          " · Painted {locale.date(@batch.painting.day, :month_and_day)}"
          if not @batch.painting.note.is_blank() { " · {@batch.painting.note}" }
        </p>
      </div>
    </div>
    if waiting.may_sort {
      <SortForm
        batch={@batch}
        name="{waiting.painter}'s batch {@number} of {set_name(waiting.motif, waiting.set_number)}"
      />
    } else {
      <p class="muted">"You painted these, so another master has to sort them."</p>
    }
  </article>
}

view UsualLoss(loss: Int) {
  live is_at_limit = loss == greatest_kiln_loss

  <h2>
    "Usual kiln loss: {loss}%" if @is_at_limit { " or more" }
  </h2>
  <p class="muted">
    "Cracks, crawled glaze and whatever else wasn't the painter's doing. It never lowers a success rate. "
    if @is_at_limit {
      "No plan allows for more than {loss}%, so they may all ask for too few tiles."
    } else {
      "Every plan allows for this."
    }
  </p>
}

// Each bar's full width is all that was fired that day.
view Losses(firings: List<Firing>) {
  <ul class="losses" aria-label="Kiln losses, by the day of sorting">
    for firing in firings.reversed() {
      (lost, fired) = (firing.fired.kiln_losses, firing.fired.fired())
      share = percent(lost, fired)
      <li>
        <span>{locale.date(firing.day, :month_and_day)}</span>
        <span class="track"><span style.width="{share}%"></span></span>
        <span class="muted">"{lost} of {fired}"</span>
        <strong>"{share}%"</strong>
      </li>
    }
  </ul>
}
