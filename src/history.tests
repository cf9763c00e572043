import calls { Edit }
import test_tabs { css }
import server/scenarios
import ../share/batch { Painting, Verdict }
import ./account
import ./batches
import ./helpers/accounts { id_of, joined, signed_in }
import ./helpers/earlier_release { play_upgraded }
import ./helpers/work { assign_set, log_batch, look_at, march, painted, sort_batch, verdict_of }
import ./main { play }
import ./people
import ./sorting
import ./spelling { comparable }
import ./state { UserName }

with scenarios, test_tabs

test "the history says who did what to each batch, newest first" {
  play(() => {
    (master, elif) = (signed_in("admin"), joined("elif"))
    set = assign_set(master, elif, 24)
    _ = log_batch(elif, set, 100)
    mistake = log_batch(elif, set, 3)
    _ = master.send(Server.batches.amend(set, 1, Edit.of(painted(100), painted(10))))
    noted = Painting { ..painted(10), note: "Top rack" }
    _ = elif.send(Server.batches.amend(set, 1, Edit.of(painted(10), noted)))
    elif.send(Server.batches.withdraw(mistake))

    (first, second) = (verdict_of(7, 2, 1), verdict_of(7, 1, 2))
    sort_batch(master, set, 1, first)
    _ = master.send(Server.sorting.correct(set, 1, Edit.of(first, second)))
    _ = master.send(Server.sorting.correct(set, 1, Edit.of(second, Verdict {
      ..second,
      remark: "Good",
    })))

    master.send(Server.sorting.take_back(look_at(master, set, 1)))

    tab = elif.open_tab("/sets/{set}")
    tab.click("History")
    expect tab.texts(css(".history p")) == [
      "Head master took back batch 1's outcomes, which were 7 accepted, 1 painting fault, 2 kiln losses.",
      "Head master changed the remark on batch 1.",
      "Head master corrected batch 1 to 7 accepted, 1 painting fault, 2 kiln losses. It was 7 accepted, 2 painting faults, 1 kiln loss.",
      "Head master sorted batch 1 into 7 accepted, 2 painting faults, 1 kiln loss.",
      "elif withdrew batch 2, of 3 tiles.",
      "elif changed batch 1's day or note.",
      "Head master recounted batch 1 from 100 to 10 tiles.",
      "elif logged batch 2, of 3 tiles.",
      "elif logged batch 1, of 100 tiles.",
    ]

    expect joined("can").send(Server.history.of_set(set)) fails e and e.kind is :not_found
  })
}

test "a change to two things at once lists both" {
  play(() => {
    (master, elif) = (signed_in("admin"), joined("elif"))
    set = assign_set(master, elif, 24)
    _ = log_batch(elif, set, 20)
    backdated = Painting { tiles: 10, day: march(1).plus_days(-30) else never }
    _ = elif.send(Server.batches.amend(set, 1, Edit.of(painted(20), backdated)))
    first = verdict_of(8, 2, 0, remark: "Good")
    sort_batch(master, set, 1, first)
    _ = master.send(Server.sorting.correct(set, 1, Edit.of(first, verdict_of(7, 3, 0))))

    tab = elif.open_tab("/sets/{set}")
    tab.click("History")
    expect tab.texts(css(".history p")) == [
      "Head master changed the remark on batch 1.",
      "Head master corrected batch 1 to 7 accepted, 3 painting faults, 0 kiln losses. It was 8 accepted, 2 painting faults, 0 kiln losses.",
      "Head master sorted batch 1 into 8 accepted, 2 painting faults, 0 kiln losses.",
      "elif changed batch 1's day or note.",
      "elif recounted batch 1 from 20 to 10 tiles.",
      "elif logged batch 1, of 20 tiles.",
    ]
  })
}

test "an apprentice who once took a master's name can't pass off a recount as theirs" {
  play_upgraded(:older_sets, () => {
    (master, elif) = (signed_in("admin"), signed_in("joker"))
    set = assign_set(master, elif, 24)
    _ = log_batch(elif, set, 20)
    _ = master.send(Server.batches.amend(set, 1, Edit.of(painted(20), painted(10))))
    _ = elif.send(Server.batches.amend(set, 1, Edit.of(painted(10), painted(20))))
    _ = elif.send(Server.batches.amend(set, 1, Edit.of(painted(20), painted(10))))
    expect elif.send(Server.account.me()).name == master.send(Server.account.me()).name

    tab = master.open_tab("/sets/{set}")
    tab.click("History")
    [hers, _, masters, _] = tab.texts(css(".history li")) else panic("there are four changes")
    expect hers != masters
  })
}

// Nothing that anyone types is shown in `.author`.
test "the history says whether the painter or a master made each change, whatever their names" (
  name: UserName,
  by_painter: [Bool; 3],
) {
  set_time_limit(2m)
  play(() => {
    (master, elif) = (signed_in("admin"), joined("elif"))
    set = assign_set(master, elif, 24)
    _ = log_batch(elif, set, 1)
    for i, is_hers in by_painter {
      person = if is_hers { copy elif } else { copy master }
      _ = person.send(Server.batches.amend(set, 1, Edit.of(painted(i + 1), painted(i + 2))))
    }

    sort_batch(master, set, 1, verdict_of(4, 0, 0))

    // Her changes stay the painter's once she's a master too.
    master.send(Server.people.set_role(id_of(elif), :master))
    (renamed, was, other) =
      each((copy elif, "elif", "Head master"), (copy master, "Head master", "elif"))
    reply = renamed.post_call(Server.account.rename(Edit.of(was, name)))
    is_legible = not comparable(name).is_empty() and not name.contains("\u{202e}")
    is_free = comparable(name) != comparable(other)
    expect reply.status() == if is_legible and is_free { 200 } else { 400 }

    tab = master.open_tab("/sets/{set}")
    tab.click(css("[role=tab]", text: "History"))
    recounts = by_painter.map(is_hers => Text(if is_hers { "The painter" } else { "A master" }))
    expect tab.texts(css(".history .author")).reversed()
      == ["The painter"] + recounts + ["A master"]
  })
}
