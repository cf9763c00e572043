// Who may give or change a name, and which names are taken.
import calls { Edit }
import tasks
import test_tabs { css }
import server/scenarios { TestClient, checkpoint, consistently, start }
import ./account { UserName }
import ./helpers/accounts { id_of, invited, joined, signed_in }
import ./helpers/work { assign_set, log_batch }
import ./main { play }
import ./people
import ./roles { Role }

with scenarios, test_tabs

const taken = "That name is taken."

fn names_of_everyone(master: TestClient) -> List<Text> {
  master.send(Server.people.list()).map(it => it.name).sorted()
}

test "a name is taken however it's spaced or capitalized, even by someone who is disabled" {
  play(() => {
    (master, (_, id)) = (signed_in("admin"), invited("ipek", name: "İpek Işık"))
    master.send(Server.people.set_disabled(id, true))

    since = checkpoint()
    for name in ["IPEK  IŞIK", "ipekışık"] {
      expect master.send(Server.people.invite(name, "other@example.com", :apprentice)) fails e
        and e.message == taken
    }

    expect consistently(1m, () => since.outgoing_calls("MAIL").is_empty())
    _ = invited("other", name: "İpek Işık Kaya")
    expect names_of_everyone(master) == ["Head master", "İpek Işık", "İpek Işık Kaya"]

    // Nobody else has her name, so it can be written another way.
    expect master.send(Server.people.rename(id, Edit.of("İpek Işık", "İPEK IŞIK"))) == "İPEK IŞIK"
  })
}

test "invisible characters don't make a name free, and can't be all of one" {
  play(() => {
    (master, _, (_, id)) = (signed_in("admin"), invited("Elif"), invited("Can"))
    blank = "Enter a name that isn't blank."
    refusals: List<(UserName, Text)> = [
      ("Elif\u{2800}", taken),
      ("Elif\u{0}", taken),
      ("Elif\u{7}", taken),
      ("\u{2800}", blank),
      ("\u{200b} \u{7}", blank),
      (
        "\u{202e}filE",
        "That name has a hidden character that reverses its letters. Type it again.",
      ),
    ]
    for (name, reason) in refusals {
      expect master.send(Server.people.invite(name, "new@example.com", :apprentice)) fails e
        and e.message == reason
      expect master.send(Server.people.rename(id, Edit.of("Can", name))) fails e
        and e.message == reason
      expect master.send(Server.account.rename(Edit.of("Head master", name))) fails e
        and e.message == reason
    }

    _ = invited("new", name: "Elif Kaya")
    expect names_of_everyone(master) == ["Can", "Elif", "Elif Kaya", "Head master"]
  })
}

test "a direction mark other than U+202E is accepted, and ignored when names are compared" {
  play(() => {
    (master, _) = (signed_in("admin"), invited("Elif"))
    expect invited("second-elif", name: "Elif\u{200f}") fails e and e.message == taken
    _ = invited("zeynep", name: "\u{202b}Zeynep")
    expect invited("second-zeynep", name: "Zeynep") fails e and e.message == taken
    expect names_of_everyone(master) == ["Elif", "Head master", "\u{202b}Zeynep"]
  })
}

test "an apprentice can't rename herself" {
  play(() => {
    elif = joined("Elif")
    change: Edit<UserName> = Edit.of("Elif", "Elif Kaya")
    renaming = each(Server.account.rename(change), Server.people.rename(id_of(elif), change))
    expect elif.send(renaming) fails e and e.kind is :forbidden
  })
}

test "a master renames an apprentice under People, and the kiln and her history show it" {
  play(() => {
    ((usta, _), elif) = (invited("Usta", :master), joined("Elif"))
    set = assign_set(usta, elif, 24)
    _ = log_batch(elif, set, 12)

    tab = usta.open_tab("/people")
    expect not tab.is_visible("Change admin@example.com")
    tab.click("Change elif@example.com")
    tab.click("Change name")
    expect tab.value("Name") == "Elif"
    tab.type("Name", "USTA")
    tab.click("Save")
    expect tab.is_visible(taken)
    tab.type("Name", "Elif Kaya")
    tab.click("Save")

    tab.click("Kiln")
    expect tab.texts(css("article h2")) == ["Elif Kaya, 12 tiles"]
    hers = elif.open_tab("/sets/{set}")
    hers.click("History")
    expect hers.texts(css(".history p")) == ["Elif Kaya logged batch 1, of 12 tiles."]
  })
}

test "someone else can be renamed by just those who can disable them" {
  play(() => {
    (role, other_role) = (each(Role.all), each(Role.all))
    ((person, _), (_, id)) = (invited("ann", role), invited("bo", other_role))
    renamed = person.post_call(Server.people.rename(id, Edit.of("bo", "Bora"))).status()
    expect renamed == person.post_call(Server.people.set_disabled(id, true)).status()

    is_allowed = role is :head_master or (role is :master and other_role is :apprentice)
    expect renamed == if is_allowed { 200 } else { 403 }
  })
}

test "someone who is only invited holds their name, until the invitation is withdrawn" {
  play(() => {
    master = signed_in("admin")
    master.send(Server.people.invite("Can", "can@example.com", :apprentice))
    master.send(Server.people.invite("CAN", "can@example.com", :apprentice))
    second = Server.people.invite("Can", "other@example.com", :apprentice)
    expect master.send(second) fails e and e.message == taken
    expect master.send(Server.people.invite("Head master", "can@example.com", :apprentice)) fails e
      and e.message == "That address belongs to Can, who is invited as an apprentice."

    can = master.send(Server.people.list()).first_where(it => it.name == "Can") else never
    master.send(Server.people.withdraw(can.id))
    master.send(second)
  })
}

test "a master can't rename another by inviting them again" {
  play(() => {
    signed_in("admin").send(Server.people.invite("Bo", "bo@example.com", :master))
    (usta, _) = invited("Usta", :master)
    expect usta.send(Server.people.invite("Bora", "bo@example.com", :apprentice)) fails e
      and e.message == "That address belongs to Bo, who is invited as a master."
    expect usta.send(Server.people.invite("Bo", "bo@example.com", :master)) fails e
      and e.kind is :forbidden
  })
}

test "of three people who are given one name at the same time, one gets it" {
  play(() => {
    (head, (usta, _), (_, id)) = (signed_in("admin"), invited("Usta", :master), invited("Can"))
    simulate(only: [], () => {
      statuses = tasks.map_index(3, i => match i {
        0 => head.post_call(Server.people.rename(id, Edit.of("Can", "Deniz"))).status()
        1 => usta.post_call(Server.account.rename(Edit.of("Usta", "DENİZ"))).status()
        else => head.post_call(Server.people.invite("deniz", "d@example.com", :apprentice)).status()
      })

      expect statuses.sorted() == [200, 400, 400]
    })
  })
}

test "a master can't pass as the head master" {
  play(() => {
    (usta, _) = invited("Usta", :master)
    expect usta.send(Server.account.rename(Edit.of("Usta", "head master"))) fails e
      and e.message == taken
  })
}

test "each new ADMIN_EMAIL adds a head master with the first free name" {
  play(() => {
    _ = invited("usta", :master, name: "HEADMASTER 3")
    start(["ADMIN_EMAIL=second@example.com"])
    start(["ADMIN_EMAIL=third@example.com"])
    start([])
    expect signed_in("second").send(Server.account.me()).name == "Head master 2"
    expect names_of_everyone(signed_in("admin"))
      == ["HEADMASTER 3", "Head master", "Head master 2", "Head master 4"]
  })
}
