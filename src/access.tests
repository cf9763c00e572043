import calls { Edit, Seen }
import json
import server/access_test { Customer }
import server/scenarios { TestClient, anonymous, checkpoint, wait }
import server/two_worlds
import ../share/batch { BatchRef }
import ./accidents { MarkRef }
import ./account
import ./batches
import ./firings
import ./helpers/accounts { id_of, invited, joined, mailed_code, signed_in }
import ./helpers/work {
  assign_set, load_kiln, log_and_sort, log_batch, look_at, look_at_mark, look_at_set, mark_accident,
  painted, tulips, verdict_of, whole,
}
import ./history
import ./kiln
import ./loading { Pick }
import ./main { play }
import ./people
import ./reset
import ./roles { Role }
import ./sets { SetRef }
import ./sorting

// This fails if a user can see or change what's another's, or use what's only for staff. It finds
// each export by itself, so keep it when you replace the example. If the app is meant to share
// something, list that here.
test "each route keeps users apart" with scenarios {
  set_time_limit(5m)
  access_test.run(play, set_up_users, [
    :shared("/_calls/reset/*"),

    // These have the kiln's usual loss, which is everyone's. privacy.stet proves that they
    // give away nothing else, and the tests below try that.
    :shared_reply("/_calls/sets/list /_calls/sets/one /_calls/sets/of_apprentice"),
  ])
}

// The test above lets a `:shared` route send anything. This one plays a scene twice, changing only
// a secret, and fails if any route then sends an outsider something different. Copy it for each
// thing that your app hides, such as a private title or a bid.
test "only staff can tell what a member's email address is" with scenarios {
  set_time_limit(5m)
  two_worlds.run(play, worlds => {
    (admin, (bo, _)) = (signed_in("admin"), invited("bo"))
    _ = worlds.secretly_either(
      owner: admin,
      outsiders: [bo, anonymous()],
      () => admin.post_call(Server.people.invite("Ann", "ann@example.com", :apprentice)),
      () => admin.post_call(Server.people.invite("Ann", "amy@example.com", :apprentice)),
    )
  })
}

test "an apprentice can't tell how well another one paints" with scenarios {
  set_time_limit(5m)
  two_worlds.run(play, worlds => {
    (master, elif, can) = (signed_in("admin"), joined("elif"), joined("can"))
    log_and_sort(master, can, assign_set(master, can, 12), verdict_of(4, 1, 1))
    batch = log_batch(elif, assign_set(master, elif, 24), 30)
    _ = worlds.secretly_either(
      owner: master,
      outsiders: [can, anonymous()],
      () => master.post_call(Server.sorting.sort(batch, verdict_of(27, 0, 3))),
      () => master.post_call(Server.sorting.sort(batch, verdict_of(2, 25, 3))),
    )

    try_to_meddle(can, batch)
    choose_passwords(master, [can, anonymous()])
  })
}

// The kiln loses a tenth of everyone's tiles here, so its usual loss is the same either way.
test "an apprentice can't tell that another one has a set, or batches" with scenarios {
  set_time_limit(5m)
  two_worlds.run(play, worlds => {
    (master, elif, can) = (signed_in("admin"), joined("elif"), joined("can"))
    log_and_sort(master, can, assign_set(master, can, 12), verdict_of(8, 1, 1))
    assigned = worlds.secretly(owner: master, outsiders: [can, anonymous()], () => {
      reply = master.post_call(Server.sets.assign(id_of(elif), tulips(24)))
      set = elif.send(Server.sets.list())[0].id
      log_and_sort(master, elif, set, verdict_of(10, 8, 2))
      _ = log_batch(elif, set, 7)
      reply
    })

    set_id = json.decode<Text>(assigned.body)
    try_to_meddle(can, Seen.of(BatchRef { set_id, number: 2, revision: 1 }))
    choose_passwords(master, [copy can, anonymous()])

    // Nor do the id of his own next set and its batch's number count hers.
    _ = log_batch(can, assign_set(master, can, 6), 5)
  })
}

// privacy.stet proves this of the queries that it lists. This also tries every other route.
test "an apprentice learns no name but theirs and those of masters who acted on their sets"
    with scenarios {
  set_time_limit(5m)
  role = each(Role.apprentice, Role.master)
  two_worlds.run(play, worlds => {
    (master, elif) = (signed_in("admin"), joined("Elif"))
    set = assign_set(master, elif, 24)
    log_and_sort(master, elif, set, verdict_of(9, 2, 1))

    // The other person has work of their own, or has sorted someone else's.
    (other, id) = invited("other", role)
    (sorter, painter) = if role is :master {
      (other, joined("Deniz"))
    } else {
      (copy master, other)
    }

    log_and_sort(sorter, painter, assign_set(sorter, painter, 12), verdict_of(4, 1, 1))

    // If they're a master, they've also marked her firing as an accident.
    _ = load_kiln(master, [Pick { seen: log_batch(elif, set, 3).value, tiles: 3 }])
    mark_accident(sorter, 1, "Power cut")
    _ = worlds.secretly_either(
      owner: master,
      outsiders: [elif, anonymous()],
      () => master.post_call(Server.people.rename(id, Edit.of("other", "Can"))),
      () => master.post_call(Server.people.rename(id, Edit.of("other", "Cem"))),
    )

    // Nor can she find out by asking for a name, or from her own changes.
    _ = elif.post_call(Server.account.rename(Edit.of("Elif", "Can")))
    _ = elif.post_call(Server.people.rename(id, Edit.of("Can", "Cem")))
    _ = elif.post_call(Server.people.invite("Can", "can@example.com", :apprentice))
    _ = log_batch(elif, set, 7)
    _ = elif.send(Server.batches.amend(set, 3, Edit.of(painted(7), painted(6))))
    elif.send(Server.batches.withdraw(look_at(elif, set, 3)))
    _ = elif.post_call(Server.accidents.unmark(look_at_mark(master, 1)))
    choose_passwords(master, [elif, anonymous()])
  })
}

test "an apprentice can't tell her firing's number, day or size, or who else was in it"
    with scenarios {
  set_time_limit(5m)
  two_worlds.run(play, worlds => {
    (master, (usta, _)) = (signed_in("admin"), invited("Hasan", :master))
    (elif, can) = (joined("Elif"), joined("Can"))
    (hers, his) = (assign_set(master, elif, 48), assign_set(master, can, 20))
    _ = log_batch(elif, hers, 30)
    for _ in 0..3 { _ = log_batch(can, his, 4) }
    pick = whole(master, hers, 1)
    wait(72h)

    // On March 4, Can's batches are loaded as three firings in one workshop, and not in the other.
    _ = worlds.secretly_either(
      owner: master,
      outsiders: [elif, anonymous()],
      () => {
        for number in 1..=3 { _ = load_kiln(master, [whole(master, his, number)]) }
        master.post_call(Server.kiln.overview())
      },
      () => master.post_call(Server.kiln.overview()),
    )

    wait(24h)
    into: Int? = if master.post_call(Server.firings.one(3)).status() == 200 { 3 } else { none }
    firing = load_kiln(master, [pick], into)
    mark_accident(usta, firing, "Power cut")
    expect elif.send(Server.sets.one(hers)).batches[0].accident == "Power cut"
    expect not elif.post_call(Server.sets.one(hers)).body.contains("Hasan")
    expect not elif.post_call(Server.history.of_set(hers)).body.contains("Hasan")

    // Her refusals are compared too.
    (seen, mark) = (look_at(elif, hers, 1), look_at_mark(master, firing).value)
    for number in 1..=3 {
      _ = elif.post_call(Server.accidents.unmark(Seen.of(MarkRef { ..mark, firing: number })))
      _ = elif.post_call(Server.accidents.mark(number, Edit.of("Power cut", "Cold spot")))
      _ = elif.post_call(Server.loading.load([pick], number))
    }

    _ = elif.post_call(Server.loading.take_out(seen))
    _ = elif.post_call(Server.batches.withdraw(seen))
    _ = elif.post_call(Server.batches.amend(hers, 1, Edit.of(painted(30), painted(29))))
    choose_passwords(master, [elif, anonymous()])
  })
}

// Sends the writes whose arguments have to agree with one another, so that two_worlds can't make
// them up. It compares their replies.
fn try_to_meddle(outsider: TestClient, seen: Seen<BatchRef>) {
  BatchRef { set_id, number, .. } = seen.value
  set = Seen.of(SetRef { id: set_id, terms: tulips(24), is_closed: false })
  correction = Edit.of(verdict_of(27, 0, 3), verdict_of(0, 27, 3))
  replies = [
    outsider.post_call(Server.batches.log(set_id, painted(1))),
    outsider.post_call(Server.batches.amend(set_id, number, Edit.of(painted(7), painted(1)))),
    outsider.post_call(Server.batches.withdraw(seen)),
    outsider.post_call(Server.sorting.sort(seen, verdict_of(7, 0, 0))),
    outsider.post_call(Server.sorting.correct(set_id, number, correction)),
    outsider.post_call(Server.sorting.take_back(seen)),
    outsider.post_call(Server.sorting.record_cracks(set_id, number, Edit.of(0, 1))),
    outsider.post_call(Server.loading.take_out(seen)),
    outsider.post_call(Server.sets.change_terms(set_id, Edit.of(tulips(24), tulips(1)))),
    outsider.post_call(Server.sets.set_closed(set, true)),
    outsider.post_call(Server.sets.delete(set)),
  ]
  expect replies.all(reply => reply.status() == 404)
}

// two_worlds can't make up a mailed code either.
fn choose_passwords(master: TestClient, outsiders: [TestClient]) {
  for i, outsider in outsiders {
    since = checkpoint()
    master.send(Server.people.invite("New {i}", "new{i}@example.com", :apprentice))
    outsider.send(Server.reset.set_password(mailed_code("new{i}", since), "a-password"))
  }
}

const only_for_masters = """
  /_calls/people/* /_calls/kiln/* /_calls/sorting/* /_calls/sets/assign /_calls/sets/change_terms
  /_calls/sets/set_closed /_calls/sets/delete /_calls/account/rename /_calls/loading/*
  /_calls/firings/* /_calls/accidents/*
  """

// List what a lower role may use after `except`, so that a route that's added later is refused too.
const only_for_head_masters = """
  /_calls/people/* except /_calls/people/list /_calls/people/invite /_calls/people/withdraw
  /_calls/people/set_disabled /_calls/people/rename
  """

// This is called for each of two users, on one server. If the test can't make an export work, it
// prints a line to add here, and a release waits for that.
fn set_up_users(name: Str) -> Customer {
  (user, signed_out, admin) = (joined(name), joined("old-{name}"), signed_in("admin"))
  expect signed_out.post("/_calls/sign_out", "").status() == 204
  ((usta, _), (leaver, leaver_id)) = (invited("usta-{name}", :master), invited("left-{name}"))
  admin.send(Server.people.invite("New {name}", "new-{name}@example.com", :apprentice))
  set = assign_set(admin, user, 10)
  _ = (log_batch(user, set, 5), assign_set(admin, leaver, 10))
  _ = user.send(Server.batches.amend(set, 1, Edit.of(painted(5), painted(6))))
  log_and_sort(admin, user, set, verdict_of(3, 1, 1))
  _ = (log_batch(user, set, 4), log_batch(user, set, 4))
  picks = [whole(admin, set, 3), whole(admin, set, 4)]
  firing = load_kiln(admin, [Pick { seen: log_batch(user, set, 4).value, tiles: 3 }])
  loaded = look_at(admin, set, 5)
  mark_accident(admin, firing, "Power cut, with {name}'s tiles")
  marked = look_at_mark(admin, firing)
  _ = admin.send(Server.sets.change_terms(set, Edit.of(tulips(10), tulips(12))))
  admin.send(Server.sets.set_closed(look_at_set(admin, set), false))
  admin.send(Server.sets.delete(look_at_set(admin, assign_set(admin, user, 3))))
  _ = admin.send(Server.sorting.correct(set, 2, Edit.of(verdict_of(3, 1, 1), verdict_of(4, 1, 0))))
  _ = admin.send(Server.sorting.record_cracks(set, 2, Edit.of(0, 1)))
  _ = load_kiln(admin, picks, into: firing)
  admin.send(Server.loading.take_out(loaded))
  admin.send(Server.accidents.unmark(marked))
  Customer {
    people: [user],
    staff: [copy admin, copy usta],  // They may see every user's data.
    staff_only: [only_for_masters],
    refused: [(signed_out, "/_calls/account/me"), (usta, only_for_head_masters)],
    leavers: [(leaver, admin.new_call(Server.people.set_disabled(leaver_id, true)))],
  }
}
