// The set as a wall, with a place for each tile that it needs.
import ../../src/progress { SetSummary }
import ./drawings { Tile }
import ./summaries { on_the_way }

// Prefers a wall that's a little wider than it's tall, and whose last row is full.
fn columns_for(places: Int) -> Int {
  var least = 6
  while least * least * 3 < places * 4 { least += 1 }
  for columns in least..=least + 2 {
    if places % columns == 0 { return columns }
  }

  least
}

expect [1, 12, 40, 48, 50, 2_000].map(columns_for) == [6, 6, 8, 8, 10, 52]

pub view Wall(set: SetSummary) {
  live places = set.terms.target
  live filled = @places - set.plan.missing
  live likely = on_the_way(set)
  live empty = set.plan.missing - @likely

  <figure>
    <div
      class="wall"
      role="img"
      aria-label="A wall with {@filled} of its {@places} places filled"
      style.--columns={columns_for(@places)}
    >
      for _ in 0..@filled { <Tile pattern={set.terms.pattern} class="filled"/> }
      for _ in 0..@likely { <Tile pattern={set.terms.pattern} class="likely"/> }
      for _ in 0..@empty { <span class="tile bare"></span> }
    </div>
    <figcaption>
      <span>
        <Tile pattern={set.terms.pattern}/>
        "{@filled} of {@places} accepted"
        if set.fired.still_good > @places { ", and {set.fired.still_good - @places} to spare" }
      </span>
      if @likely > 0 {
        <span>
          <Tile pattern={set.terms.pattern} class="likely"/>
          "{@likely} likely from the {set.waiting} awaiting firing"
        </span>
      }
      if @empty > 0 {
        <span><span class="tile bare"></span>"{@empty} still to come"</span>
      }
    </figcaption>
  </figure>
}
