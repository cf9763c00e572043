import server/scenarios { anonymous, wait }
import ./batches
import ./helpers/accounts { id_of, invited, joined, signed_in }
import ./helpers/work { assign_set, log_batch, look_at_set, march, painted, summary_of, tulips }
import ./main { play }
import ./people

with scenarios

test "an apprentice sees only their own sets, and a master sees everyone's" {
  play(() => {
    (master, elif, can) = (signed_in("admin"), joined("elif"), joined("can"))
    _ = (assign_set(master, elif, 24), assign_set(master, can, 12))
    expect elif.send(Server.sets.list()).map(set => set.terms.target) == [24]
    expect master.send(Server.sets.list()).map(set => set.apprentice).sorted() == ["can", "elif"]
    expect anonymous().send(Server.sets.list()) fails e and e.kind is :signed_out
  })
}

test "only a master assigns a set, and only to someone who is an apprentice" {
  play(() => {
    (master, elif) = (signed_in("admin"), joined("elif"))
    ((_, other_master), (_, leaver)) = (invited("usta", :master), invited("can"))
    master.send(Server.people.set_disabled(leaver, true))

    expect assign_set(elif, elif, 1) fails e
      and e.message == "Only a master can assign or change a set."
    expect assign_set(master, master, 1) fails e and e.kind is :forbidden
    for id in [other_master, leaver, "nobody"] {
      expect master.send(Server.sets.assign(id, tulips(1))) fails e
        and e.message == "That person is no longer an apprentice here."
    }
  })
}

test "a new set can be due today, but not yesterday" {
  play(() => {
    (master, elif) = (signed_in("admin"), id_of(joined("elif")))
    _ = master.send(Server.sets.assign(elif, Terms { ..tulips(1), due: march(1) }))
    late = Terms { ..tulips(1), due: march(1).plus_days(-1) }
    expect master.send(Server.sets.assign(elif, late)) fails e
      and e.message == "That day has already passed."
  })
}

test "a set is overdue from the day after it's due, and can then still be changed" {
  play(() => {
    (master, terms) = (signed_in("admin"), Terms { ..tulips(24), due: march(2) })
    set = master.send(Server.sets.assign(id_of(joined("elif")), terms))
    wait(24h)
    expect summary_of(master, set).status is :underway
    wait(24h)
    expect summary_of(master, set).status is :overdue

    earlier = Edit.of(terms, Terms { ..terms, due: march(1) })
    expect master.send(Server.sets.change_terms(set, earlier)) fails e
      and e.message == "That day has already passed."
    _ = master.send(Server.sets.change_terms(set, Edit.of(terms, Terms { ..terms, target: 12 })))
    expect summary_of(master, set).plan.missing == 12
  })
}

test "an apprentice can't change, close or delete their own set, even once they're a master" {
  play(() => {
    (master, elif) = (signed_in("admin"), joined("elif"))
    set = assign_set(master, elif, 24)
    if each(false, true) { master.send(Server.people.set_role(id_of(elif), :master)) }

    (easier, seen) = (Edit.of(tulips(24), tulips(1)), look_at_set(elif, set))
    expect elif.send(Server.sets.change_terms(set, easier)) fails e and e.kind is :forbidden
    expect elif.send(Server.sets.set_closed(seen, true)) fails e and e.kind is :forbidden
    expect elif.send(Server.sets.delete(seen)) fails e and e.kind is :forbidden
  })
}

test "a set isn't deleted if a batch came in meanwhile, and once closed it takes no more" {
  play(() => {
    (master, elif) = (signed_in("admin"), joined("elif"))
    set = assign_set(master, elif, 24)
    seen = look_at_set(master, set)
    _ = log_batch(elif, set, 5)
    expect master.send(Server.sets.delete(seen)) fails e
      and e.message == "Batches have been logged for this set, so it can only be closed."

    master.send(Server.sets.set_closed(seen, true))
    expect elif.send(Server.batches.log(set, painted(5))) fails e
      and e.message == "This set has been closed, so it takes no more batches."
    expect master.send(Server.sets.set_closed(seen, false)) fails e
      and e.code == "changed_elsewhere"
  })
}

test "a set says who assigned it and when, even after another master has changed it" {
  play(() => {
    ((usta, _), elif) = (invited("usta", :master), joined("elif"))
    set = assign_set(usta, elif, 24)
    wait(48h)
    _ = signed_in("admin").send(Server.sets.change_terms(set, Edit.of(tulips(24), tulips(12))))
    detail = elif.send(Server.sets.one(set))
    expect (detail.assigned_by, detail.assigned_on, detail.today) == ("usta", march(1), march(3))
  })
}
