import tasks
import test_tabs { css, open_tab }
import server/scenarios { TestClient, anonymous, checkpoint, wait }
import ./account { mailed_code, signed_in }
import ./main { play }
import ./people
import ./reset

// Returns someone whom the first manager has invited, signed in.
pub fn invited(name: Str, role: Role) -> TestClient {
  (manager, since) = (signed_in("admin"), checkpoint())
  manager.send(Server.people.invite(name, "{name.lower_ascii()}@example.com", role))
  anonymous().send(Server.reset.set_password(mailed_code(name, since), "a-password"))
  signed_in(name)
}

pub fn as_listed(manager: TestClient, name: Str) -> Seen<Standing> {
  everyone = manager.send(Server.people.list())
  person = everyone.first_where(it => it.email == "{name}@example.com") else panic("not listed")
  Seen.of(person.standing)
}

test "a manager invites someone, changes their role, and disables them" with scenarios, test_tabs {
  play(() => {
    (office, since) = (signed_in("admin").open_tab("/"), checkpoint())
    office.click("People")
    office.type("Their name", "ann")
    office.type("Their email", "ann@example.com")
    office.type("Their role", "front_desk")
    office.click("Invite")
    anonymous().send(Server.reset.set_password(mailed_code("ann", since), "a-password"))

    ann = signed_in("ann")
    expect ann.send(Server.account.me()).role is :front_desk
    office.click("Change ann@example.com")
    office.click("Make dive center")
    expect ann.send(Server.account.me()).role is :dive_center
    office.click("Change ann@example.com")
    office.click("Disable")
    expect ann.send(Server.account.me()) fails e and e.kind is :signed_out
  })
}

test "only a manager can list, invite or change people" with scenarios {
  play(() => {
    ann = invited("ann", each(Role.observer, Role.dive_center, Role.front_desk))
    herself = as_listed(signed_in("admin"), "ann")
    expect ann.send(Server.people.list()) fails e and e.kind is :forbidden
    expect ann.send(Server.people.invite("cy", "cy@example.com", :observer)) fails e
      and e.kind is :forbidden
    expect ann.send(Server.people.set_role(herself, :manager)) fails e and e.kind is :forbidden
  })
}

test "a manager can disable another, even the first, but not themselves" with scenarios {
  play(() => {
    (ann, first) = (invited("ann", :manager), signed_in("admin"))
    ann.send(Server.people.set_disabled(as_listed(ann, "admin"), true))
    expect first.send(Server.people.list()) fails e and e.kind is :signed_out
    expect ann.send(Server.people.set_disabled(as_listed(ann, "ann"), true)) fails e
      and e.kind is :forbidden
  })
}

test "a role from an old screen doesn't replace the one that another manager gave" with scenarios {
  play(() => {
    (ann, bo, first) = (invited("ann", :manager), invited("bo", :observer), signed_in("admin"))
    on_old_screen = as_listed(ann, "bo")
    first.send(Server.people.set_role(as_listed(first, "bo"), :dive_center))
    expect ann.send(Server.people.set_role(on_old_screen, :front_desk)) fails e
      and e.code == "changed_elsewhere"
    expect bo.send(Server.account.me()).role is :dive_center
  })
}

test "an old screen's Enable doesn't let in someone whom a colleague has disabled again"
    with scenarios {
  play(() => {
    (ann, _, first) = (invited("ann", :manager), invited("bo", :front_desk), signed_in("admin"))
    first.send(Server.people.set_disabled(as_listed(first, "bo"), true))
    on_old_screen = as_listed(ann, "bo")
    for is_disabled in [false, true] {
      first.send(Server.people.set_disabled(as_listed(first, "bo"), is_disabled))
    }

    expect ann.send(Server.people.set_disabled(on_old_screen, false)) fails e
      and e.code == "changed_elsewhere"
    expect as_listed(first, "bo").value.is_disabled
  })
}

type Step = make(Role) | disable | enable

fn taking(step: Step, seen: Seen<Standing>) -> calls.ExportCall<()> {
  match step {
    :make(role) => Server.people.set_role(seen, role)
    else => Server.people.set_disabled(seen, step is :disable)
  }
}

test "whatever a colleague does to an account, no screen from before that can change it" (
  steps: [Step; 3],
  late: Step,
) with scenarios {
  play(() => {
    (ann, first) = (invited("ann", :manager), signed_in("admin"))
    first.send(Server.people.invite("bo", "bo@example.com", :observer))
    var old_screens = List<Seen<Standing>>()
    for step in steps {
      old_screens.push(as_listed(ann, "bo"))
      first.send(taking(step, as_listed(first, "bo")))
    }

    for seen in old_screens {
      for call in [taking(late, seen), Server.people.withdraw(seen)] {
        expect ann.send(call) fails e and e.code == "changed_elsewhere"
      }
    }
  })
}

test "an invitation from an old screen doesn't replace another manager's, but can be sent again"
    with scenarios {
  play(() => {
    (ann, first) = (invited("ann", :manager), signed_in("admin"))
    first.send(Server.people.invite("bo", "bo@example.com", :dive_center))
    (name, role) = each(("bo", Role.front_desk), ("Bob", Role.dive_center))
    expect ann.send(Server.people.invite(name, "Bo@example.com", role)) fails e
      and e.message.contains("already been invited")

    since = checkpoint()
    ann.send(Server.people.invite("bo", "bo@example.com", :dive_center))
    anonymous().send(Server.reset.set_password(mailed_code("bo", since), "a-password"))
    me = signed_in("bo").send(Server.account.me())
    expect me.name == "bo" and me.role is :dive_center
  })
}

test "an old screen can't withdraw an invitation that another manager has changed"
    with scenarios, test_tabs {
  play(() => {
    (ann, first) = (invited("ann", :manager), signed_in("admin"))
    first.send(Server.people.invite("bo", "bo@example.com", :observer))
    tab = ann.open_tab("/people")
    tab.click("Change bo@example.com")
    tab.set_network(:late_request(3s))
    tab.click("Withdraw the invitation")
    first.send(Server.people.set_role(as_listed(first, "bo"), :dive_center))
    tab.set_network(:ok)
    wait(10s)
    expect first.send(Server.people.list()).any(it => it.name == "bo")

    tab.click("Change bo@example.com")
    tab.click("Withdraw the invitation")
    expect not first.send(Server.people.list()).any(it => it.name == "bo")
  })
}
