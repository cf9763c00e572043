import tasks
import test_tabs { open_tab }
import server/scenarios { anonymous, checkpoint, consistently, wait }
import ./account
import ./helpers/accounts { id_for_login, invited, mailed_code, signed_in }
import ./helpers/work { look_at_set, tulips }
import ./main { play }
import ./people
import ./reset
import ./roles { Role }
import ./sets

test "a head master invites a master, demotes them, and disables them" with scenarios, test_tabs {
  play(() => {
    (office, since) = (signed_in("admin").open_tab("/account"), checkpoint())
    office.click("People")
    office.type("Their name", "ann")
    office.type("Their email", "ann@example.com")
    office.type("Their role", "Master")
    office.click("Invite")
    anonymous().send(Server.reset.set_password(mailed_code("ann", since), "a-password"))

    ann = signed_in("ann")
    expect ann.send(Server.people.list()).size == 2
    office.click("Change ann@example.com")
    office.click("Make apprentice")
    expect ann.send(Server.people.list()) fails e and e.kind is :forbidden
    office.click("Change ann@example.com")
    office.click("Disable account")
    expect ann.send(Server.people.list()) fails e and e.kind is :signed_out
  })
}

test "a master can't give a role, or change their equals or a head master" with scenarios {
  play(() => {
    ((ann, _), _) = (invited("ann", :master), invited("bo", :master))
    expect not ann.send(Server.account.me()).is_head_master
    inviting = Server.people.invite("cy", "cy@example.com", :master)
    expect ann.send(inviting) fails e and e.kind is :forbidden
    for person in ann.send(Server.people.list()) {
      expect ann.send(Server.people.set_disabled(person.id, true)) fails e and e.kind is :forbidden
    }
  })
}

test "a head master can disable another, even the first, but not themselves" with scenarios {
  play(() => {
    ((ann, ann_id), first) = (invited("ann", :head_master), signed_in("admin"))
    ann.send(Server.people.set_disabled(id_for_login(ann, "admin"), true))
    expect first.send(Server.people.list()) fails e and e.kind is :signed_out
    expect ann.send(Server.people.set_disabled(ann_id, true)) fails e and e.kind is :forbidden
  })
}

test "an invitation isn't withdrawn from under a set" with scenarios {
  play(() => {
    master = signed_in("admin")
    master.send(Server.people.invite("Elif", "elif@example.com", :apprentice))
    id = id_for_login(master, "elif")
    set = master.send(Server.sets.assign(id, tulips(24)))
    expect master.send(Server.people.withdraw(id)) fails e
      and e.message == "They've been assigned a set. Delete that first."

    master.send(Server.sets.delete(look_at_set(master, set)))
    master.send(Server.people.withdraw(id))
    expect master.send(Server.people.list()).size == 1
  })
}

// ## Inviting an address again

const family = "family@example.com"

test "a second person at an invited address is refused, and the first keeps her link and her set"
    with scenarios {
  play(() => {
    (master, before_hers) = (signed_in("admin"), checkpoint())
    master.send(Server.people.invite("Zeynep", family, :apprentice))
    code = mailed_code("family", before_hers)
    _ = master.send(Server.sets.assign(id_for_login(master, "family"), tulips(24)))

    since = checkpoint()
    second = Server.people.invite("Emre", each(family, "Family@Example.com"), :apprentice)
    expect master.send(second) fails e
      and e.message == "That address belongs to Zeynep, who is invited as an apprentice."
    expect consistently(1m, () => since.outgoing_calls("MAIL").is_empty())

    anonymous().send(Server.reset.set_password(code, "a-password"))
    expect signed_in("family").send(Server.sets.list()).map(it => it.apprentice) == ["Zeynep"]
    expect master.send(second) fails e
      and e.message == "That address belongs to Zeynep, who has joined as an apprentice."
  })
}

test "inviting her again in capitals sends a new link, and her name stays as it was"
    with scenarios {
  play(() => {
    (master, before_first) = (signed_in("admin"), checkpoint())
    master.send(Server.people.invite("Zeynep", family, :apprentice))
    (first, since) = (mailed_code("family", before_first), checkpoint())
    master.send(Server.people.invite("ZEYNEP", family, :apprentice))
    second = mailed_code("family", since)

    expect anonymous().send(Server.reset.set_password(first, "a-password")) fails e
      and e.kind is :invalid
    anonymous().send(Server.reset.set_password(second, "a-password"))
    expect signed_in("family").send(Server.account.me()).name == "Zeynep"
  })
}

test "a master who is invited again with the form's first role stays a master"
    with scenarios, test_tabs {
  play(() => {
    (head, before_first) = (signed_in("admin"), checkpoint())
    head.send(Server.people.invite("Hasan", "hasan@example.com", :master))
    _ = mailed_code("hasan", before_first)

    (tab, since) = (head.open_tab("/people"), checkpoint())
    tab.type("Their name", "Hasan")
    tab.type("Their email", "hasan@example.com")
    tab.click("Invite")
    expect tab.is_visible("That address belongs to Hasan, who is invited as a master.")
    expect tab.is_visible("Master · hasan@example.com")

    tab.type("Their role", "Master")
    tab.click("Invite")
    anonymous().send(Server.reset.set_password(mailed_code("hasan", since), "a-password"))
    expect signed_in("hasan").send(Server.account.me()).is_master
  })
}

test "the refusal also names the first head master, or someone who is disabled" with scenarios {
  play(() => {
    head = signed_in("admin")
    expect head.send(Server.people.invite("Emre", "admin@example.com", :apprentice)) fails e
      and e.message == "That address belongs to Head master, who has joined as a head master."

    inviting = Server.people.invite("Zeynep", family, :apprentice)
    head.send(inviting)
    head.send(Server.people.set_disabled(id_for_login(head, "family"), true))
    expect head.send(inviting) fails e
      and e.message
        == "That address belongs to Zeynep, who is invited as an apprentice. Their account is disabled."
  })
}

test "however an address is invited again, everyone keeps their name, role and sets"
    with scenarios {
  set_time_limit(2m)
  (her_role, has_joined, is_disabled) = (each(Role.all), each(false, true), each(false, true))
  play(() => {
    (head, start) = (signed_in("admin"), checkpoint())
    head.send(Server.people.invite("Zeynep", family, :apprentice))
    (id, code) = (id_for_login(head, "family"), mailed_code("family", start))
    if has_joined {
      anonymous().send(Server.reset.set_password(code, "a-password"))
    }

    _ = head.send(Server.sets.assign(id, tulips(24)))
    head.send(Server.people.set_role(id, her_role))
    if is_disabled { head.send(Server.people.set_disabled(id, true)) }
    (everyone, sets) = (head.send(Server.people.list()), head.send(Server.sets.list()))

    for name in ["Zeynep", "ZEY NEP", "Emre", "Head master"] {
      for role in Role.all {
        for email in [family, "FAMILY@example.com"] {
          since = checkpoint()
          reply = head.post_call(Server.people.invite(name, email, role))
          wait(20s)
          expect head.send(Server.people.list()) == everyone
          expect head.send(Server.sets.list()) == sets

          is_sent = name.starts_with("Z") and role == her_role and not (has_joined or is_disabled)
          expect reply.status() == if is_sent { 200 } else { 400 }
          expect since.outgoing_calls("MAIL").size == Int(is_sent)
          expect is_sent or reply.text_at("message").contains("Zeynep")
        }
      }
    }
  })
}

test "of two people who are invited at one address at the same time, the first stays"
    with scenarios {
  play(() => {
    (masters, names) = ([signed_in("admin"), invited("Usta", :master).0], ["Zeynep", "Emre"])
    simulate(only: [], () => {
      statuses = tasks.map_index(2, i => {
        masters[i].post_call(Server.people.invite(names[i], family, :apprentice)).status()
      })

      expect statuses.sorted() == [200, 400]
      listed = masters[0].send(Server.people.list()).filter(it => it.email == family)
      expect listed.map(it => it.name) == [names[statuses.find(200) else never]]
    })
  })
}
