import tasks
import server/scenarios { wait }
import ../share/tally { Tally }
import ./firings
import ./helpers/accounts { invited, joined, signed_in }
import ./helpers/work {
  assign_set, fire_together, load_kiln, log_and_sort, log_batch, look_at, look_at_mark,
  mark_accident, summary_of, verdict_of, whole,
}
import ./kiln
import ./loading
import ./main { play }
import ./sets

with scenarios

test "an accident is left out of the usual loss, and changes no count or success rate" {
  play(() => {
    (master, elif, can) = (signed_in("admin"), joined("Elif"), joined("Can"))
    (hers, his) = (assign_set(master, elif, 100), assign_set(master, can, 100))
    _ = fire_together(master, can, his, [verdict_of(76, 19, 5)])
    _ = fire_together(master, can, his, [verdict_of(8, 2, 90)])

    // Each is the usual loss, and how many Elif and Can have to start.
    for step, figures in [(48, 241, 39), (5, 132, 22), (10, 139, 23), (48, 241, 39)] {
      match step {
        0 => {
          expect mark_accident(master, 2, each("", " \n")) fails e and e.kind is :invalid
        }
        1 => mark_accident(master, 2, "Power cut")
        2 => mark_accident(master, 1, "Power cut")
        else => {
          for firing in 1..=2 {
            master.send(Server.accidents.unmark(look_at_mark(master, firing)))
          }
        }
      }

      (her_set, his_set) = (summary_of(elif, hers), summary_of(can, his))
      usual_loss = master.send(Server.kiln.overview()).usual_loss
      expect (usual_loss, Int(her_set.plan.to_start), Int(his_set.plan.to_start)) == figures
      expect his_set.fired == Tally { still_good: 84, faults: 21, all_kiln_losses: 95 }
      expect his_set.fired.success_rate() == 80
    }
  })
}

test "the usual loss looks past any number of an accident's batches for its hundred" {
  set_time_limit(2m)
  play(() => {
    (master, elif) = (signed_in("admin"), joined("Elif"))
    set = assign_set(master, elif, 2_000)
    log_and_sort(master, elif, set, verdict_of(0, 0, 1_000))  // This one is the 101st.
    log_and_sort(master, elif, set, verdict_of(0, 0, 33))
    for _ in 0..98 { log_and_sort(master, elif, set, verdict_of(1, 0, 0)) }
    firing = fire_together(master, elif, set, List.filled(each(1, 101), verdict_of(0, 0, 9)))
    log_and_sort(master, elif, set, verdict_of(1, 0, 0))
    mark_accident(master, firing, "Power cut")
    expect summary_of(elif, set).odds.kiln_loss == 25
  })
}

test "a mark names whoever last changed it, and only a master who saw it can change it" {
  play(() => {
    (head, (usta, _), elif) = (signed_in("admin"), invited("usta", :master), joined("Elif"))
    set = assign_set(head, elif, 24)
    _ = log_batch(elif, set, 12)
    _ = load_kiln(head, [whole(head, set, 1)])
    figures = summary_of(elif, set)
    mark_accident(head, 1, "Power cut")
    first = look_at_mark(head, 1)
    expect summary_of(elif, set) == figures and figures.waiting == 12

    for firing in [1, 2] {
      expect mark_accident(elif, firing, "Not my fault") fails e and e.kind is :forbidden
    }

    expect elif.send(Server.accidents.unmark(first)) fails e and e.kind is :forbidden
    expect mark_accident(usta, 2, "Power cut") fails e and e.kind is :not_found
    expect mark_accident(usta, 1, "Cold spot") fails e and e.code == "changed_elsewhere"

    wait(1h)
    longest = "ş".repeat(500)
    expect usta.send(Server.accidents.mark(1, Edit.of("Power cut", longest + "ş"))) fails e
      and e.message == "Give a reason of up to 500 characters."
    _ = usta.send(Server.accidents.mark(1, Edit.of("Power cut", longest)))
    _ = head.send(Server.accidents.mark(1, Edit.of(longest, longest)))
    accident = head.send(Server.firings.one(1)).summary.accident else never
    expect accident.by == "usta" and accident.mark.at >= first.value.at + 1h
    expect elif.send(Server.sets.one(set)).batches[0].accident == longest

    expect head.send(Server.accidents.unmark(first)) fails e and e.code == "changed_elsewhere"
    head.send(Server.accidents.unmark(Seen.of(accident.mark)))
    expect elif.send(Server.sets.one(set)).batches[0].accident is none
  })
}

test "a firing that's emptied as it's marked is gone either way" {
  play(() => {
    (head, (usta, _), elif) = (signed_in("admin"), invited("usta", :master), joined("Elif"))
    set = assign_set(head, elif, 24)
    _ = log_batch(elif, set, 12)
    _ = load_kiln(head, [whole(head, set, 1)])
    seen = look_at(head, set, 1)
    simulate(only: [], () => {
      statuses = tasks.map_index(2, i => match i {
        0 => head.post_call(Server.loading.take_out(seen)).status()
        else => usta.post_call(Server.accidents.mark(1, Edit.of("", "Power cut"))).status()
      })

      expect statuses is [200, 200 | 404]
      expect head.send(Server.firings.one(1)) fails e and e.kind is :not_found
      expect elif.send(Server.sets.one(set)).batches[0].accident is none
    })
  })
}
