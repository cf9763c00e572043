// Plays random requests against the real server and against a plain list of batches. This covers
// what the proofs stop short of: the routes, the lists of batches, the history and the kiln's
// screen.
import calls { Edit, Seen }
import server/scenarios { TestClient, kill, start }
import ../share/batch { Painting, Verdict }
import ../share/tally { Tally }
import ./account { joined, signed_in }
import ./batches { BatchRef, painted }
import ./history { Change }
import ./kiln
import ./main { play }
import ./sets { assign_set, march }
import ./sorting { verdict_of }

with scenarios

type Few = Int where 0 <= it <= 12

// The sets are all assigned today.
table Day   | days_ago: Int {
  today     | 0
  yesterday | 1
  earliest  | 30
  too_early | 31
}

// What a batch says besides its numbers. A request may change any of it along with those.
data Details { day: Day = :today, has_note: Bool = false }

type Request =
  | log(Few)
  | amend(Few, Details)
  | withdraw
  | sort(Few, Few)
  | correct(Few, Few, Bool)  // and whether it has a remark
  | take_back
  | crash

// Most requests come from someone who may make them, or few would change anything.
type Sender = proper | also_proper | painter | master | other_apprentice

// `pick` chooses the set of a new batch, or else one of the batches so far.
data Step { sender: Sender, request: Request, pick: Few }
type Steps = List<Step> where it.size <= 20

data PlainBatch {
  set: Int,
  number: Int,
  tiles: Int,
  details: Details = Details {},
  fired: Tally? = none,
  has_remark: Bool = false,
  is_withdrawn: Bool = false,
  revision: Int = 1,
  changes: List<Change>,
}

fn PlainBatch.is_waiting(self) -> Bool { @fired is none and not @is_withdrawn }

// The first two sets are Elif's, and the third is Can's.
data Scene { master: TestClient, painters: List<TestClient>, sets: List<Text> }

const target = 15

fn painter_of(set: Int) -> Int {
  if set == 2 { 1 } else { 0 }
}

test "the server agrees with a plain list of batches" (steps: Steps) {
  set_time_limit(2m)
  play(() => {
    (master, painters) = (signed_in("admin"), [joined("elif"), joined("can")])
    sets = List.filled_by(3, set => assign_set(master, painters[painter_of(set)], target))
    scene = Scene { master, painters, sets }

    var model = List<PlainBatch>()
    for set in 0..3 {
      scene.take_step(edit model, Step { sender: :proper, request: :log(9), pick: set })
    }

    for step in steps { scene.take_step(edit model, step) }

    for set in 0..3 { scene.check_set(model, set) }
    scene.check_kiln(model)
  })
}

fn Scene.take_step(self, edit model: List<PlainBatch>, step: Step) {
  if step.request is :crash {
    kill()
    start([])
    return
  }

  if step.request is :log(extra) {
    (set, tiles) = (step.pick % 3, 1 + extra)
    sender = if step.sender is :proper | :also_proper { Sender.painter } else { step.sender }
    reply = @client(sender, set).post_call(Server.batches.log(@sets[set], painted(tiles)))
    expect (reply.status() == 200) == (sender is :painter)
    if sender is :painter {
      model.push(PlainBatch {
        set,
        number: model.count(it => it.set == set) + 1,
        tiles,
        changes: [:logged(tiles)],
      })
    }

    return
  }

  edit batch = model[step.pick % model.size]
  sender = if step.sender is :proper | :also_proper { Sender.master } else { step.sender }
  is_accepted = @send(@client(sender, batch.set), batch, step.request)
  changes_so_far = batch.changes.size
  expect is_accepted == batch.apply(sender, step.request)
  if batch.changes.size > changes_so_far { batch.revision += 1 }
}

fn Scene.client(self, sender: Sender, set: Int) -> TestClient {
  match sender {
    :painter => copy @painters[painter_of(set)]
    :other_apprentice => copy @painters[1 - painter_of(set)]
    else => copy @master
  }
}

// Returns whether the server accepted it.
fn Scene.send(self, client: TestClient, batch: PlainBatch, request: Request) -> Bool {
  (set_id, number) = (@sets[batch.set], batch.number)
  seen = Seen.of(BatchRef { set_id, number, revision: batch.revision })
  reply = match request {
    :amend(extra, details) => {
      change = Edit.of(painting_for(batch.tiles, batch.details), painting_for(1 + extra, details))
      client.post_call(Server.batches.amend(set_id, number, change))
    }
    :withdraw => client.post_call(Server.batches.withdraw(seen))
    :sort(faults, lost) =>
      client.post_call(Server.sorting.sort(seen, verdict_for(batch.divided(faults, lost))))
    :correct(faults, lost, has_remark) => {
      change = Edit.of(
        verdict_for(batch.fired else Tally {}, has_remark: batch.has_remark),
        verdict_for(batch.divided(faults, lost), has_remark),
      )
      client.post_call(Server.sorting.correct(set_id, number, change))
    }
    else => client.post_call(Server.sorting.take_back(seen))
  }

  expect reply.status() < 500
  reply.status() == 200
}

fn painting_for(tiles: Int, details: Details) -> Painting {
  day = march(1).plus_days(-details.day.days_ago) else never
  Painting { tiles, day, note: if details.has_note { "Top rack" } else { "" } }
}

fn verdict_for(fired: Tally, has_remark: Bool = false) -> Verdict {
  verdict = verdict_of(fired.accepted, fired.faults, fired.kiln_losses)
  Verdict { ..verdict, remark: if has_remark { "Good" } else { "" } }
}

// The rest are accepted, so this only fails to add up if there are too few tiles.
fn PlainBatch.divided(self, faults: Few, kiln_losses: Few) -> Tally {
  Tally { accepted: max(@tiles - faults - kiln_losses, 0), faults, kiln_losses }
}

// Returns whether NOTES.md allows it.
fn PlainBatch.apply(edit self, sender: Sender, request: Request) -> Bool {
  may_amend = @is_waiting() and sender is not :other_apprentice
  match (request, copy @fired) {
    (:amend(extra, details), _) if may_amend and details.day is not :too_early => {
      if @tiles != 1 + extra { @changes.push(:recounted(@tiles, 1 + extra)) }
      if @details != details { @changes.push(:details_edited) }
      @tiles = 1 + extra
      @details = details
    }
    (:withdraw, _) if may_amend => {
      @changes.push(:withdrawn(@tiles))
      @is_withdrawn = true
    }
    (:sort(faults, lost), _) if sender is :master and @is_waiting() and faults + lost <= @tiles => {
      @changes.push(:sorted(@divided(faults, lost)))
      @fired = @divided(faults, lost)
    }
    (:correct(faults, lost, has_remark), some(was))
        if sender is :master and faults + lost <= @tiles => {
      if @divided(faults, lost) != was { @changes.push(:corrected(was, @divided(faults, lost))) }
      if @has_remark != has_remark { @changes.push(:remark_edited) }
      @fired = @divided(faults, lost)
      @has_remark = has_remark
    }
    (:take_back, some(was)) if sender is :master => {
      @changes.push(:taken_back(was))
      @fired = none
      @has_remark = false
    }
    else => return false
  }

  true
}

fn total(batches: [PlainBatch]) -> Tally {
  Tally {
    accepted: batches.sum(it => it.fired?.accepted else 0),
    faults: batches.sum(it => it.fired?.faults else 0),
    kiln_losses: batches.sum(it => it.fired?.kiln_losses else 0),
  }
}

// Tries each percent that's allowed, and keeps the nearest. A tie goes up.
fn plain_rate(part: Int, whole: Int, guess: Int, enough: Int) -> Int {
  missing = max(enough - whole, 0)
  (hundredths, tiles) = (100 * part + guess * missing, whole + missing)
  if hundredths == 0 { return 0 }
  if hundredths == 100 * tiles { return 100 }
  List.filled_by(99, i => 99 - i).min_by(rate => (rate * tiles - hundredths).abs()) else never
}

fn plain_kiln_loss(model: [PlainBatch]) -> Int {
  fired = total(model)
  min(plain_rate(fired.kiln_losses, fired.accepted + fired.faults + fired.kiln_losses, 10, 50), 50)
}

fn Scene.check_set(self, model: [PlainBatch], set: Int) {
  (painter, own) = (@client(:painter, set), model.filter(it => it.set == set))
  detail = painter.send(Server.sets.one(@sets[set]))
  expect detail.batches.map(
    it => (it.reference.number, Int(it.painting.tiles), it.verdict?.tally(), it.is_withdrawn)
  ) == own.map(it => (it.number, it.tiles, it.fired, it.is_withdrawn))

  history = painter.send(Server.history.of_set(@sets[set])).reversed()
  expect history.size == own.sum(it => it.changes.size)
  for batch in own {
    expect history.filter(it => it.number == batch.number).map(it => it.change) == batch.changes
  }

  (here, waiting) = (total(own), own.filter(it => it.is_waiting()).sum(it => it.tiles))
  there = total(model.filter(it => it.set != set and painter_of(it.set) == painter_of(set)))
  elsewhere = plain_rate(there.accepted, there.accepted + there.faults, 80, 20)
  rate = max(plain_rate(here.accepted, here.accepted + here.faults, elsewhere, 20), 10)
  good_in_10_000 = rate * (100 - plain_kiln_loss(model))
  var to_start = 0
  while (waiting + to_start) * good_in_10_000 < (target - here.accepted) * 10_000 { to_start += 1 }

  summary = detail.summary
  expect summary.fired == here and summary.waiting == waiting and summary.plan.to_start == to_start
  expect summary.apprentice == ["elif", "can"][painter_of(set)] and summary.number == [1, 2, 1][set]
  expect painter.send(Server.sets.list()).has(summary)
    and @master.send(Server.sets.list()).has(summary)
}

fn Scene.check_kiln(self, model: [PlainBatch]) {
  overview = @master.send(Server.kiln.overview())
  expect overview.usual_loss == plain_kiln_loss(model)
  expect overview.bars.map(it => it.fired) == [total(model)].filter(it => it != Tally {})
  expect overview.unloaded
      .map(it => (copy it.batch.reference.set_id, it.batch.reference.number))
      .sorted()
    == model.filter(it => it.is_waiting()).map(it => (copy @sets[it.set], it.number)).sorted()
}
