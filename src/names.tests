// Who may give or change a name, and which names are taken.
import calls { Edit }
import server/scenarios { TestClient, checkpoint, consistently, start }
import ./account { joined, signed_in }
import ./main { play }
import ./people { invited }

with scenarios

const taken = "That name is taken."

fn names_of_everyone(master: TestClient) -> List<Text> {
  master.send(Server.people.list()).map(it => it.name).sorted()
}

test "a name is taken however it's spaced or capitalized, even by someone who is disabled" {
  play(() => {
    (master, (_, id)) = (signed_in("admin"), invited("ipek", name: "İpek Işık"))
    master.send(Server.people.set_disabled(id, true))

    since = checkpoint()
    for name in ["IPEK  IŞIK", "ipekışık"] {
      expect master.send(Server.people.invite(name, "other@example.com", :apprentice)) fails e
        and e.message == taken
    }

    expect consistently(1m, () => since.outgoing_calls("MAIL").is_empty())
    _ = invited("other", name: "İpek Işık Kaya")
    expect names_of_everyone(master) == ["Head master", "İpek Işık", "İpek Işık Kaya"]
  })
}

test "an apprentice can't rename herself" {
  play(() => {
    elif = joined("Elif")
    expect elif.send(Server.account.rename(Edit.of("Elif", "Elif Kaya"))) fails e
      and e.kind is :forbidden
  })
}

test "a master can't pass as the head master" {
  play(() => {
    (usta, _) = invited("Usta", :master)
    expect usta.send(Server.account.rename(Edit.of("Usta", "head master"))) fails e
      and e.message == taken
  })
}

test "each new ADMIN_EMAIL adds a head master with the first free name" {
  play(() => {
    _ = invited("usta", :master, name: "HEADMASTER 3")
    start(["ADMIN_EMAIL=second@example.com"])
    start(["ADMIN_EMAIL=third@example.com"])
    start([])
    expect signed_in("second").send(Server.account.me()).name == "Head master 2"
    expect names_of_everyone(signed_in("admin"))
      == ["HEADMASTER 3", "Head master", "Head master 2", "Head master 4"]
  })
}
