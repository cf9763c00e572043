import server/scenarios { TestClient, anonymous }
import ../share/terms { Target }
import ./account { joined, signed_in }
import ./main { play }
import ./people { invited }

with scenarios

pub fn tulips(target: Target) -> Terms { Terms { pattern: :tulip, motif: "Lale", target } }

pub fn id_of(person: TestClient) -> Text { person.send(Server.account.me()).id }

// Returns the new set's id.
pub fn assign_set(master: TestClient, apprentice: TestClient, target: Target) -> Text {
  master.send(Server.sets.assign(id_of(apprentice), tulips(target)))
}

pub fn summary_of(person: TestClient, set_id: Str) -> SetSummary {
  person.send(Server.sets.one(set_id)).summary
}

pub fn march(day: Int) -> time.Date { time.Date.of(2027, 3, day) else panic("no such day") }

test "an apprentice sees only their own sets, and a master sees everyone's" {
  play(() => {
    (master, elif, can) = (signed_in("admin"), joined("elif"), joined("can"))
    _ = (assign_set(master, elif, 24), assign_set(master, can, 12))
    expect elif.send(Server.sets.list()).map(set => set.terms.target) == [24]
    expect master.send(Server.sets.list()).map(set => set.apprentice).sorted() == ["can", "elif"]
    expect anonymous().send(Server.sets.list()) fails e and e.kind is :signed_out
  })
}

test "only a master assigns a set, and only to someone who is an apprentice" {
  play(() => {
    (master, elif) = (signed_in("admin"), joined("elif"))
    ((_, other_master), (_, leaver)) = (invited("usta", :master), invited("can"))
    master.send(Server.people.set_disabled(leaver, true))

    expect assign_set(elif, elif, 1) fails e
      and e.message == "Only a master can assign or change a set."
    expect assign_set(master, master, 1) fails e and e.kind is :forbidden
    for id in [other_master, leaver, "nobody"] {
      expect master.send(Server.sets.assign(id, tulips(1))) fails e
        and e.message == "That person is no longer an apprentice here."
    }
  })
}

test "a new set can be due today, but not yesterday" {
  play(() => {
    (master, elif) = (signed_in("admin"), id_of(joined("elif")))
    _ = master.send(Server.sets.assign(elif, Terms { ..tulips(1), due: march(1) }))
    late = Terms { ..tulips(1), due: march(1).plus_days(-1) }
    expect master.send(Server.sets.assign(elif, late)) fails e
      and e.message == "That day has already passed."
  })
}
