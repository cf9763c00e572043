// Plays random requests against the real server and against a plain list of batches. This covers
// what the proofs stop short of: the routes, the lists of batches, the history, the kiln's
// screen and its firings.
import calls { Edit, Seen }
import server/scenarios { TestClient, kill, start }
import ../share/batch { BatchRef, Painting, Verdict }
import ../share/tally { Tally }
import ./accidents
import ./batches
import ./firings { Tray }
import ./helpers/accounts { joined, signed_in }
import ./helpers/work { assign_set, look_at_mark, march, painted, verdict_of }
import ./history { Change }
import ./kiln
import ./loading { Pick }
import ./main { play }
import ./sets
import ./sorting

with scenarios

type Few = Int where 0 <= it <= 12

// The sets are all assigned today.
table Day   | days_ago: Int {
  today     | 0
  yesterday | 1
  earliest  | 30
  too_early | 31
}

// What a batch says besides its numbers. A request may change any of it along with those.
data Details { day: Day = :today, has_note: Bool = false }

type Request =
  | log(Few)
  | amend(Few, Details)
  | withdraw
  | sort(Few, Few)
  | correct(Few, Few, Bool)  // and whether it has a remark
  | take_back
  | crack(Few)            // one more than the late cracks, so that -1 is tried too
  | load(Few, Few?, Few)  // one less than the tiles, a second batch to load whole, and the firing
  | take_out
  | toggle_accident
  | crash

// Most requests come from someone who may make them, or few would change anything.
type Sender = proper | also_proper | painter | master | other_apprentice

// `pick` chooses the set of a new batch, or the firing of an accident, or else one of the batches
// so far.
data Step { sender: Sender, request: Request, pick: Few }
type Steps = List<Step> where it.size <= 20

data PlainBatch {
  set: Int,
  number: Int,
  tiles: Int,
  details: Details = Details {},
  at_sorting: Tally? = none,
  is_locked: Bool = false,  // A rest starts out with its batch's.
  late_cracks: Int = 0,
  has_remark: Bool = false,
  is_withdrawn: Bool = false,
  firing: Int? = none,
  revision: Int = 1,
  changes: List<Change>,
}

fn PlainBatch.is_waiting(self) -> Bool { @at_sorting is none and not @is_withdrawn }

// Whether each firing that there has ever been is marked as an accident, from firing 1 on.
type Marks = List<Bool>

fn is_accident(marks: Marks, batch: PlainBatch) -> Bool {
  batch.firing is some(number) and marks[number - 1]
}

// The first two sets are Elif's, and the third is Can's.
data Scene { master: TestClient, painters: List<TestClient>, sets: List<Text> }

const target = 15

fn painter_of(set: Int) -> Int {
  if set == 2 { 1 } else { 0 }
}

test "the server agrees with a plain list of batches" (steps: Steps, starts_cracked: Bool) {
  set_time_limit(2m)
  play(() => {
    (master, painters) = (signed_in("admin"), [joined("elif"), joined("can")])
    sets = List.filled_by(3, set => assign_set(master, painters[painter_of(set)], target))
    scene = Scene { master, painters, sets }

    var model = List<PlainBatch>(), marks = List<Bool>()
    opening = List.filled_by(5, pick => Step { sender: :proper, request: :log(9), pick })
      + [Step { sender: :proper, request: :load(5, 4, 0), pick: 3 }]
    cracking: List<Step> = if starts_cracked {
      [Request.sort(2, 1), Request.crack(3)].map(request => Step {
        sender: :proper,
        request,
        pick: 0,
      })
    } else {
      []
    }

    for step in opening + cracking + steps { scene.take_step(edit model, edit marks, step) }

    for set in 0..3 { scene.check_set(model, marks, set) }
    scene.check_kiln(model, marks)
  })
}

fn Scene.take_step(self, edit model: List<PlainBatch>, edit marks: Marks, step: Step) {
  if step.request is :crash {
    kill()
    start([])
    return
  }

  if step.request is :log(extra) {
    (set, tiles) = (step.pick % 3, 1 + extra)
    sender = if step.sender is :proper | :also_proper { Sender.painter } else { step.sender }
    reply = @client(sender, set).post_call(Server.batches.log(@sets[set], painted(tiles)))
    expect (reply.status() == 200) == (sender is :painter)
    if sender is :painter {
      model.push(PlainBatch {
        set,
        number: model.count(it => it.set == set) + 1,
        tiles,
        changes: [:logged(tiles)],
      })
    }

    return
  }

  sender = if step.sender is :proper | :also_proper { Sender.master } else { step.sender }
  if step.request is :load(extra, second, into) {
    var picks: List<(Int, Int)> = [(step.pick % model.size, 1 + extra)]
    if second is some(pick) {
      picks.push((pick % model.size, model[pick % model.size].tiles))
    }

    @load(edit model, edit marks, sender, picks, into % (marks.size + 1))
    return
  }

  if step.request is :toggle_accident {
    number = 1 + step.pick % marks.size
    exists = model.any(it => it.firing == number)
    reply = if exists and marks[number - 1] {
      @client(sender, 0).post_call(Server.accidents.unmark(look_at_mark(@master, number)))
    } else {
      @client(sender, 0).post_call(Server.accidents.mark(number, Edit.of("", "Cut {number}")))
    }

    expect reply.status() == if sender is not :master { 403 } else if exists { 200 } else { 404 }
    if reply.status() == 200 { marks[number - 1] = not marks[number - 1] }
    return
  }

  edit batch = model[step.pick % model.size]
  is_accepted = @send(@client(sender, batch.set), batch, step.request)
  changes_so_far = batch.changes.size
  expect is_accepted == batch.apply(sender, step.request)
  if batch.changes.size > changes_so_far { batch.revision += 1 }
}

// Each pick is a batch's position and how many of its tiles to load. `into` is 0 for a new firing.
fn Scene.load(
  self,
  edit model: List<PlainBatch>,
  edit marks: Marks,
  sender: Sender,
  picks: [(Int, Int)],
  into: Int,
) {
  asked = picks.map(((at, tiles)) => Pick { seen: @reference(model[at]), tiles })
  call = Server.loading.load(asked, if into == 0 { none } else { into })
  reply = @client(sender, model[picks[0].0].set).post_call(call)
  is_valid = sender is :master
    and (into == 0 or model.any(it => it.firing == into))
    and (picks.size == 1 or picks[0].0 != picks[1].0)
    and picks.all(
      ((at, tiles)) => model[at].is_waiting()
        and model[at].firing is none
        and tiles <= model[at].tiles
    )
  expect reply.status() < 500 and (reply.status() == 200) == is_valid
  if not is_valid { return }

  if into == 0 { marks.push(false) }
  for (at, tiles) in picks {
    was = copy model[at]
    if tiles < was.tiles {
      (number, left) = (model.count(it => it.set == was.set) + 1, was.tiles - tiles)
      model[at].changes.push(:split(was.tiles, tiles, number))
      model.push(PlainBatch {
        ..was,
        number,
        tiles: left,
        revision: 1,
        changes: [:split_off(left, was.number)],
      })
    }

    edit batch = model[at]
    batch.changes.push(:loaded(tiles))
    batch.tiles = tiles
    batch.firing = if into == 0 { marks.size } else { into }
    batch.revision += 1
  }
}

fn Scene.reference(self, batch: PlainBatch) -> BatchRef {
  BatchRef { set_id: @sets[batch.set], number: batch.number, revision: batch.revision }
}

fn Scene.client(self, sender: Sender, set: Int) -> TestClient {
  match sender {
    :painter => copy @painters[painter_of(set)]
    :other_apprentice => copy @painters[1 - painter_of(set)]
    else => copy @master
  }
}

// Returns whether the server accepted it.
fn Scene.send(self, client: TestClient, batch: PlainBatch, request: Request) -> Bool {
  (set_id, number) = (@sets[batch.set], batch.number)
  seen = Seen.of(@reference(batch))
  reply = match request {
    :amend(extra, details) => {
      change = Edit.of(painting_for(batch.tiles, batch.details), painting_for(1 + extra, details))
      client.post_call(Server.batches.amend(set_id, number, change))
    }
    :withdraw => client.post_call(Server.batches.withdraw(seen))
    :sort(faults, lost) =>
      client.post_call(Server.sorting.sort(seen, verdict_for(batch.divided(faults, lost))))
    :correct(faults, lost, has_remark) => {
      change = Edit.of(
        verdict_for(batch.at_sorting else Tally {}, has_remark: batch.has_remark),
        verdict_for(batch.divided(faults, lost), has_remark),
      )
      client.post_call(Server.sorting.correct(set_id, number, change))
    }
    :crack(count) => {
      change = Edit.of(batch.late_cracks, count - 1)
      client.post_call(Server.sorting.record_cracks(set_id, number, change))
    }
    :take_out => client.post_call(Server.loading.take_out(seen))
    else => client.post_call(Server.sorting.take_back(seen))
  }

  expect reply.status() < 500
  reply.status() == 200
}

fn painting_for(tiles: Int, details: Details) -> Painting {
  day = march(1).plus_days(-details.day.days_ago) else never
  Painting { tiles, day, note: if details.has_note { "Top rack" } else { "" } }
}

fn verdict_for(fired: Tally, has_remark: Bool = false) -> Verdict {
  verdict = verdict_of(fired.still_good, fired.faults, fired.all_kiln_losses)
  Verdict { ..verdict, remark: if has_remark { "Good" } else { "" } }
}

// The rest are accepted, so this only fails to add up if there are too few tiles.
fn PlainBatch.divided(self, faults: Few, kiln_losses: Few) -> Tally {
  Tally { still_good: max(@tiles - faults - kiln_losses, 0), faults, all_kiln_losses: kiln_losses }
}

// Returns whether NOTES.md allows it.
fn PlainBatch.apply(edit self, sender: Sender, request: Request) -> Bool {
  has_a_say = sender is :master or (sender is :painter and not @is_locked)
  may_amend = @is_waiting() and has_a_say and @firing is none
  may_recount = @is_waiting() and sender is :master and @firing is not none
  may_correct = sender is :master and @late_cracks == 0
  match (request, copy @at_sorting) {
    (:amend(extra, details), _)
        if (may_amend and details.day is not :too_early)
          or (may_recount and details == @details) => {
      if @tiles != 1 + extra { @changes.push(:recounted(@tiles, 1 + extra)) }
      if @details != details { @changes.push(:details_edited) }
      @tiles = 1 + extra
      @details = details
    }
    (:withdraw, _) if may_amend => {
      @changes.push(:withdrawn(@tiles))
      @is_withdrawn = true
    }
    (:sort(faults, lost), _) if sender is :master and @is_waiting() and faults + lost <= @tiles => {
      @changes.push(:sorted(@divided(faults, lost)))
      @is_locked = true
      @at_sorting = @divided(faults, lost)
    }
    (:correct(faults, lost, has_remark), some(was)) if may_correct and faults + lost <= @tiles => {
      if @divided(faults, lost) != was { @changes.push(:corrected(was, @divided(faults, lost))) }
      if @has_remark != has_remark { @changes.push(:remark_edited) }
      @at_sorting = @divided(faults, lost)
      @has_remark = has_remark
    }
    (:take_back, some(was)) if may_correct => {
      @changes.push(:taken_back(was))
      @at_sorting = none
      @has_remark = false
    }
    (:crack(count), some(sorted)) if sender is :master and 0 <= count - 1 <= sorted.still_good => {
      if count - 1 != @late_cracks { @changes.push(:cracked(@late_cracks, count - 1)) }
      @late_cracks = count - 1
    }
    (:take_out, _) if may_recount => {
      @changes.push(:taken_out)
      @firing = none
    }
    else => return false
  }

  true
}

fn total(batches: [PlainBatch]) -> Tally {
  (sorted, late_cracks) = (as_sorted(batches), batches.sum(it => it.late_cracks))
  Tally {
    still_good: sorted.still_good - late_cracks,
    faults: sorted.faults,
    all_kiln_losses: sorted.all_kiln_losses + late_cracks,
    late_cracks,
  }
}

fn as_sorted(batches: [PlainBatch]) -> Tally {
  Tally {
    still_good: batches.sum(it => it.at_sorting?.still_good else 0),
    faults: batches.sum(it => it.at_sorting?.faults else 0),
    all_kiln_losses: batches.sum(it => it.at_sorting?.all_kiln_losses else 0),
  }
}

// Tries each percent that's allowed, and keeps the nearest. A tie goes up.
fn plain_rate(part: Int, whole: Int, guess: Int, enough: Int) -> Int {
  missing = max(enough - whole, 0)
  (hundredths, tiles) = (100 * part + guess * missing, whole + missing)
  if hundredths == 0 { return 0 }
  if hundredths == 100 * tiles { return 100 }
  List.filled_by(99, i => 99 - i).min_by(rate => (rate * tiles - hundredths).abs()) else never
}

fn plain_kiln_loss(model: [PlainBatch], marks: Marks) -> Int {
  ordinary = model.filter(it => not is_accident(marks, it))
  (fired, accepted) = (total(ordinary), as_sorted(ordinary).still_good)
  var lost = fired.all_kiln_losses
  if fired.late_cracks > 0 { lost += fired.faults * fired.late_cracks / accepted }
  min(plain_rate(lost, fired.still_good + fired.faults + fired.all_kiln_losses, 10, 50), 50)
}

fn Scene.check_set(self, model: [PlainBatch], marks: Marks, set: Int) {
  (painter, own) = (@client(:painter, set), model.filter(it => it.set == set))
  detail = painter.send(Server.sets.one(@sets[set]))
  expect detail.batches.map(
    it => (it.reference.number, Int(it.painting.tiles), it.verdict?.tally(), it.is_withdrawn)
  ) == own.map(it => (it.number, it.tiles, it.at_sorting, it.is_withdrawn))
  for i, batch in own {
    shown = detail.batches[i]
    expect shown.painting == painting_for(batch.tiles, batch.details)
    expect shown.fired == batch.at_sorting.map(_ => total([batch]))
    expect (shown.loaded_on is none) == (batch.firing is none)
    expect shown.accident
      == if is_accident(marks, batch) { some("Cut {batch.firing else never}") } else { none }
  }

  history = painter.send(Server.history.of_set(@sets[set])).reversed()
  expect history.size == own.sum(it => it.changes.size)
  for batch in own {
    expect history.filter(it => it.number == batch.number).map(it => it.change) == batch.changes
  }

  (here, waiting) = (total(own), own.filter(it => it.is_waiting()).sum(it => it.tiles))
  judged = as_sorted(own)
  there = as_sorted(model.filter(it => it.set != set and painter_of(it.set) == painter_of(set)))
  elsewhere = plain_rate(there.still_good, there.still_good + there.faults, 80, 20)
  rate = max(plain_rate(judged.still_good, judged.still_good + judged.faults, elsewhere, 20), 10)
  good_in_10_000 = rate * (100 - plain_kiln_loss(model, marks))
  var to_start = 0
  while (waiting + to_start) * good_in_10_000 < (target - here.still_good) * 10_000 {
    to_start += 1
  }

  summary = detail.summary
  expect summary.fired == here and summary.waiting == waiting and summary.plan.to_start == to_start
  expect summary.apprentice == ["elif", "can"][painter_of(set)] and summary.number == [1, 2, 1][set]
  expect painter.send(Server.sets.list()).has(summary)
    and @master.send(Server.sets.list()).has(summary)
}

fn Scene.check_kiln(self, model: [PlainBatch], marks: Marks) {
  overview = @master.send(Server.kiln.overview())
  expect overview.usual_loss == plain_kiln_loss(model, marks)
  unloaded = model.filter(it => it.firing is none)
  expect @are_same(overview.unloaded, unloaded.filter(it => it.is_waiting()))

  // Each bar is a firing or none, its sorted tiles, and whether it's an accident.
  var bars: List<(Int?, Tally, Bool)> = [(none, total(unloaded), false)]
  var numbers = List<Int>(), unsorted = List<Int>()
  for i, is_marked in marks {
    inside = model.filter(it => it.firing == i + 1)
    if inside.is_empty() { continue }
    numbers.push(i + 1)
    bars.push((i + 1, total(inside), is_marked))
    detail = @master.send(Server.firings.one(i + 1))
    expect @are_same(detail.trays, inside) and detail.summary.tiles == inside.sum(it => it.tiles)

    waiting = inside.filter(it => it.is_waiting())
    if waiting.is_empty() { continue }
    group = overview.unsorted[unsorted.size]
    expect group.firing == detail.summary and @are_same(group.trays, waiting)
    unsorted.push(i + 1)
  }

  expect overview.unsorted.map(it => it.firing.number) == unsorted
  expect @master.send(Server.firings.list()).map(it => it.number) == numbers
  expect overview.bars.map(it => (it.firing, it.fired, it.is_accident))
    == bars.filter(it => it.1 != Tally {})
}

fn Scene.are_same(self, trays: [Tray], batches: [PlainBatch]) -> Bool {
  trays.map(it => (copy it.batch.reference.set_id, it.batch.reference.number)).sorted()
    == batches.map(it => (copy @sets[it.set], it.number)).sorted()
}
