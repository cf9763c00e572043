import tasks
import server/scenarios { anonymous }
import ../share/tally { Tally }
import ./batches
import ./helpers/accounts { id_of, invited, joined, signed_in }
import ./helpers/work {
  assign_set, log_and_sort, log_batch, look_at, painted, sort_batch, summary_of, verdict_of,
}
import ./main { play }
import ./people

with scenarios

test "kiln losses neither lower the success rate nor count toward the set" {
  play(() => {
    (master, elif) = (signed_in("admin"), joined("elif"))
    set = assign_set(master, elif, 10)
    log_and_sort(master, elif, set, verdict_of(6, 2, 0))
    log_and_sort(master, elif, set, verdict_of(0, 0, 12))

    summary = summary_of(elif, set)
    expect summary.fired.success_rate() == 75
    expect summary.plan.missing == 4 and summary.status is :underway

    log_and_sort(master, elif, set, verdict_of(4, 0, 1))
    expect summary_of(elif, set).status is :finished
  })
}

test "outcomes that don't add up are refused, whether they're new or corrected" {
  play(() => {
    (master, elif) = (signed_in("admin"), joined("elif"))
    set = assign_set(master, elif, 24)
    (batch, right) = (log_batch(elif, set, 10), verdict_of(7, 2, 1))
    expect master.send(Server.sorting.sort(batch, verdict_of(7, 2, 0))) fails e
      and e.message == "These add up to 9, but the batch has 10 tiles."

    master.send(Server.sorting.sort(batch, right))
    expect master.send(Server.sorting.correct(set, 1, Edit.of(right, verdict_of(8, 2, 1)))) fails e
      and e.message == "These add up to 11, but the batch has 10 tiles."
    expect summary_of(elif, set).fired == Tally { still_good: 7, faults: 2, all_kiln_losses: 1 }
  })
}

test "only a master enters, corrects or takes back outcomes, and never their own" {
  play(() => {
    (master, elif, can) = (signed_in("admin"), joined("elif"), joined("can"))
    set = assign_set(master, elif, 24)
    log_and_sort(master, elif, set, verdict_of(2, 8, 0))
    (sorted, waiting) = (look_at(elif, set, 1), log_batch(elif, set, 10))
    if each(false, true) { master.send(Server.people.set_role(id_of(elif), :master)) }

    blaming_the_kiln = Edit.of(verdict_of(2, 8, 0), verdict_of(2, 0, 8))
    for (person, status) in [(copy elif, 403), (can, 404), (anonymous(), 401)] {
      expect person.post_call(Server.sorting.sort(waiting, verdict_of(10, 0, 0))).status() == status
      expect person.post_call(Server.sorting.correct(set, 1, blaming_the_kiln)).status() == status
      expect person.post_call(Server.sorting.take_back(sorted)).status() == status
    }

    expect summary_of(elif, set).fired.success_rate() == 20
  })
}

test "a sorted batch can't be recounted or withdrawn until its outcomes are taken back" {
  play(() => {
    (master, elif) = (signed_in("admin"), joined("elif"))
    set = assign_set(master, elif, 24)
    log_and_sort(master, elif, set, verdict_of(2, 8, 0))
    recounting = Server.batches.amend(set, 1, Edit.of(painted(10), painted(2)))
    refusal = "This batch has already been fired and sorted."
    expect elif.send(recounting) fails e and e.message == refusal
    expect elif.send(Server.batches.withdraw(look_at(elif, set, 1))) fails e
      and e.message == refusal

    master.send(Server.sorting.take_back(look_at(master, set, 1)))
    expect elif.send(recounting) fails e and e.kind is :forbidden
    _ = master.send(recounting)
    expect summary_of(elif, set).waiting == 2 and summary_of(elif, set).fired == Tally {}
  })
}

test "a master can't act on a batch that has changed since they saw it" {
  play(() => {
    (master, elif) = (signed_in("admin"), joined("elif"))
    set = assign_set(master, elif, 24)
    (first_look, good) = (log_batch(elif, set, 10), verdict_of(12, 0, 0))
    _ = elif.send(Server.batches.amend(set, 1, Edit.of(painted(10), painted(12))))
    expect master.send(Server.sorting.sort(first_look, good)) fails e
      and e.code == "changed_elsewhere"

    sort_batch(master, set, 1, good)
    (second_look, correcting) = (look_at(master, set, 1), Edit.of(good, verdict_of(11, 1, 0)))
    _ = master.send(Server.sorting.correct(set, 1, correcting))
    expect master.send(Server.sorting.correct(set, 1, correcting)) fails e
      and e.code == "changed_elsewhere"
    expect master.send(Server.sorting.take_back(second_look)) fails e
      and e.code == "changed_elsewhere"
  })
}

test "when two masters sort a batch while its painter withdraws it, just one of them succeeds" {
  play(() => {
    simulate(only: [], () => {
      (head, (usta, _), elif) = (signed_in("admin"), invited("usta", :master), joined("elif"))
      set = assign_set(head, elif, 24)
      batch = log_batch(elif, set, 10)
      replies = tasks.map_index(3, i => match i {
        0 => head.post_call(Server.sorting.sort(batch, verdict_of(9, 1, 0)))
        1 => usta.post_call(Server.sorting.sort(batch, verdict_of(5, 5, 0)))
        else => elif.post_call(Server.batches.withdraw(batch))
      })

      expect replies.count(reply => reply.status() == 200) == 1
      winner = replies.find_where(reply => reply.status() == 200) else never
      expect summary_of(elif, set).fired.still_good == [9, 5, 0][winner]
    })
  })
}

test "outcomes are saved once, even if the server crashes or its disk fails" {
  play(() => {
    (master, elif) = (signed_in("admin"), joined("elif"))
    set = assign_set(master, elif, 24)
    sorting = Server.sorting.sort(log_batch(elif, set, 10), verdict_of(7, 2, 1))
    same_call = master.with_header("idempotency-key", "first-sorting")
    _ = simulate(() => same_call.post_call(sorting))
    same_call.send(sorting)
    expect summary_of(elif, set).fired == Tally { still_good: 7, faults: 2, all_kiln_losses: 1 }
    expect look_at(elif, set, 1).value.revision == 2
  })
}

test "a plan goes by everyone's kiln losses, but only by its own painter's faults" {
  play(() => {
    (master, elif, can) = (signed_in("admin"), joined("elif"), joined("can"))
    log_and_sort(master, can, assign_set(master, can, 50), verdict_of(5, 30, 25))
    log_and_sort(master, elif, assign_set(master, elif, 50), verdict_of(36, 4, 0))

    // 90% × 75% of tiles come out well, and 27 ÷ 0.675 is 40.
    summary = summary_of(elif, assign_set(master, elif, 27))
    expect summary.odds.painting_rate == 90 and summary.odds.kiln_loss == 25
    expect summary.plan.to_start == 40
  })
}

test "the kiln's usual loss forgets all but the last hundred batches" {
  play(() => {
    (master, elif) = (signed_in("admin"), joined("elif"))
    set = assign_set(master, elif, 500)
    log_and_sort(master, elif, set, verdict_of(0, 0, 33))
    for _ in 1..100 { log_and_sort(master, elif, set, verdict_of(1, 0, 0)) }
    expect summary_of(elif, set).odds.kiln_loss == 25
    log_and_sort(master, elif, set, verdict_of(1, 0, 0))
    expect summary_of(elif, set).odds.kiln_loss == 0
  })
}

test "a batch counts once among the kiln's last hundred, however often it's sorted or corrected" {
  play(() => {
    (master, elif) = (signed_in("admin"), joined("elif"))
    set = assign_set(master, elif, 500)
    for _ in 0..101 { log_and_sort(master, elif, set, verdict_of(1, 0, 0)) }
    log_and_sort(master, elif, set, verdict_of(0, 0, 33))
    for _ in 0..2 {
      master.send(Server.sorting.take_back(look_at(master, set, 102)))
      sort_batch(master, set, 102, verdict_of(0, 0, 33))
    }

    change = Edit.of(verdict_of(0, 0, 33), verdict_of(11, 0, 22))
    _ = master.send(Server.sorting.correct(set, 102, change))

    // That's 22 of 132 tiles. Counted twice, it would be 44 of 164, or 27%.
    expect summary_of(elif, set).odds.kiln_loss == 17
  })
}
