import tasks
import time
import server/scenarios { anonymous, kill, start, wait }
import ./helpers/accounts { joined, signed_in }
import ./helpers/work {
  assign_set, load_kiln, log_batch, look_at, look_at_set, march, painted, part, summary_of,
}
import ./loading
import ./main { play }
import ./sets
import ./sorting

with scenarios

test "a batch that awaits firing lowers the number to start, but finishes nothing" {
  play(() => {
    elif = joined("elif")
    set = assign_set(signed_in("admin"), elif, 24)
    expect summary_of(elif, set).plan.to_start == 34
    _ = (log_batch(elif, set, 10), log_batch(elif, set, 15))

    summary = summary_of(elif, set)
    expect summary.waiting == 25 and summary.plan.to_start == 9 and summary.plan.missing == 24
    expect summary.status is :underway and summary.fired.success_rate() is none
  })
}

test "only its apprentice logs a batch for a set" {
  play(() => {
    (master, elif) = (signed_in("admin"), joined("elif"))
    logging = Server.batches.log(assign_set(master, elif, 24), painted(5))
    expect master.send(logging) fails e
      and e.message == "Only the apprentice who painted a batch can log it."
    expect joined("can").send(logging) fails e and e.kind is :not_found
    expect anonymous().send(logging) fails e and e.kind is :signed_out
  })
}

test "a batch can't be dated tomorrow, by the workshop's clock" {
  play(() => {
    elif = joined("elif")
    set = assign_set(signed_in("admin"), elif, 24)
    _ = log_batch(elif, set, 5)
    tomorrows = Painting { tiles: 5, day: march(2) }
    expect elif.send(Server.batches.log(set, tomorrows)) fails e
      and e.message == "That day hasn't come yet."
    expect elif.send(Server.batches.amend(set, 1, Edit.of(painted(5), tomorrows))) fails e
      and e.message == "That day hasn't come yet."

    wait(12h)  // It's still the first in UTC, but past midnight in Türkiye.
    expect elif.send(Server.batches.log(set, tomorrows)) == 2
  })
}

fn painted_on(day: Str) -> Painting { Painting { tiles: 12, day: time.Date.parse(day) else never } }

test "a batch can be dated 30 days before its set was assigned, and no earlier" {
  play(() => {
    (master, elif) = (signed_in("admin"), joined("elif"))
    wait(96h)
    set = assign_set(master, elif, 24)
    wait(each(0h, 240h))  // The earliest day doesn't move with the date.
    earliest = painted_on("2027-02-03")
    expect elif.send(Server.batches.log(set, earliest)) == 1

    too_early = painted_on(each("2027-02-02", "2026-03-05", "0027-03-05"))
    refusal = "That's too long before this set was assigned. The earliest day is February 3, 2027."
    expect elif.send(Server.batches.log(set, too_early)) fails e and e.message == refusal
    for person in [elif, master] {
      expect person.send(Server.batches.amend(set, 1, Edit.of(earliest, too_early))) fails e
        and e.message == refusal
    }
  })
}

test "the earliest day goes by the day of assigning in Türkiye" {
  play(() => {
    (master, elif) = (signed_in("admin"), joined("elif"))
    wait(12h)  // It's still the first in UTC.
    logging = Server.batches.log(assign_set(master, elif, 24), painted_on("2027-01-30"))
    expect elif.send(logging) fails e and e.message.ends_with("is January 31, 2027.")
  })
}

test "its painter or a master can recount a batch or withdraw it, and nobody else" {
  play(() => {
    (master, elif, can) = (signed_in("admin"), joined("elif"), joined("can"))
    set = assign_set(master, elif, 24)
    first_look = log_batch(elif, set, 100)
    recounting = Server.batches.amend(set, 1, Edit.of(painted(100), painted(10)))
    expect can.send(recounting) fails e and e.kind is :not_found
    expect can.send(Server.batches.withdraw(first_look)) fails e and e.kind is :not_found

    person = each(copy elif, copy master)
    _ = person.send(recounting)
    expect summary_of(elif, set).waiting == 10
    expect person.send(recounting) fails e and e.code == "changed_elsewhere"
    expect person.send(Server.batches.withdraw(first_look)) fails e
      and e.code == "changed_elsewhere"

    person.send(Server.batches.withdraw(look_at(person, set, 1)))
    expect summary_of(elif, set).waiting == 0
    expect log_batch(elif, set, 4).value.number == 2
  })
}

test "a batch is logged once, even if it's sent again after the server is killed" {
  play(() => {
    elif = joined("elif")
    set = assign_set(signed_in("admin"), elif, 24)
    same_call = elif.with_header("idempotency-key", "first-batch")
    _ = same_call.send(Server.batches.log(set, painted(12)))
    kill()
    start([])
    expect same_call.send(Server.batches.log(set, painted(12))) == 1
    expect summary_of(elif, set).waiting == 12
  })
}

test "a withdrawn batch can't be recounted, sorted, brought back or withdrawn again" {
  play(() => {
    (master, elif) = (signed_in("admin"), joined("elif"))
    set = assign_set(master, elif, 24)
    elif.send(Server.batches.withdraw(log_batch(elif, set, 10)))

    (seen, refusal) = (look_at(master, set, 1), "This batch has been withdrawn.")
    expect elif.send(Server.batches.amend(set, 1, Edit.of(painted(10), painted(9)))) fails e
      and e.message == refusal
    expect elif.send(Server.batches.withdraw(seen)) fails e and e.message == refusal
    expect master.send(Server.sorting.sort(seen, Verdict { accepted: 10 })) fails e
      and e.message == refusal
    expect master.send(Server.sorting.take_back(seen)) fails e and e.kind is :invalid
    expect look_at(elif, set, 1).value == seen.value
  })
}

test "two batches that are logged while their set is being deleted are both kept, or both refused" {
  play(() => {
    (master, elif) = (signed_in("admin"), joined("elif"))
    set = assign_set(master, elif, 24)
    seen = look_at_set(master, set)
    simulate(only: [], () => {
      statuses = tasks.map_index(3, i => match i {
        0 => master.post_call(Server.sets.delete(seen)).status()
        else => elif.post_call(Server.batches.log(set, painted(5 * i))).status()
      })

      waiting = elif.send(Server.sets.list()).map(summary => summary.waiting)
      if statuses[0] == 200 {
        expect statuses[1..] == [404, 404] and waiting.is_empty()
      } else {
        expect statuses == [400, 200, 200] and waiting == [15]
      }
    })
  })
}

// The largest set needs 2,778 tiles after the assumed losses, which is 232 trays of a dozen.
test "an apprentice can log and recount the largest set in a day, but can't go on without end" {
  set_time_limit(2m)
  play(() => {
    (master, elif, can) = (signed_in("admin"), joined("elif"), joined("can"))
    (set, other_set) = (assign_set(master, elif, 2_000), assign_set(master, elif, 24))
    for number in 1..=250 {
      _ = elif.send(Server.batches.log(set, painted(10)))
      _ = elif.send(Server.batches.amend(set, number, Edit.of(painted(10), painted(12))))
    }

    kill()
    start([])
    refusal = "You've logged or changed batches 500 times today. You can go on tomorrow."
    recounting = Server.batches.amend(set, 1, Edit.of(painted(12), painted(11)))
    expect elif.send(Server.batches.log(other_set, painted(5))) fails e and e.message == refusal
    expect elif.send(recounting) fails e and e.message == refusal
    expect elif.send(Server.batches.withdraw(look_at(elif, set, 1))) fails e
      and e.message == refusal

    // It holds nobody else up, and ends at midnight in Türkiye.
    _ = log_batch(can, assign_set(master, can, 24), 5)
    master.send(Server.batches.withdraw(look_at(master, set, 2)))
    wait(12h)
    _ = elif.send(recounting)
    expect summary_of(elif, set).waiting == 249 * 12 - 1
  })
}

test "loading, splitting and taking out use up none of the painter's changes" {
  set_time_limit(2m)
  play(() => {
    (master, elif) = (signed_in("admin"), joined("elif"))
    set = assign_set(master, elif, 2_000)
    for _ in 0..499 { _ = elif.send(Server.batches.log(set, painted(10))) }
    _ = load_kiln(master, [part(master, set, 1, 4)])
    master.send(Server.loading.take_out(look_at(master, set, 1)))
    expect elif.send(Server.batches.log(set, painted(10))) == 501
    expect elif.send(Server.batches.log(set, painted(10))) fails e and e.kind is :invalid

    // Nor does her limit stop the master.
    expect load_kiln(master, [part(master, set, 2, 4)]) == 2
  })
}
