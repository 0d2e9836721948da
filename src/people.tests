import tasks
import test_tabs { css, open_tab }
import server/scenarios { TestClient, anonymous, checkpoint, kill, start }
import ./account
import ./account { mailed_code, signed_in }
import ./crews { new_crew, post }
import ./main { play }
import ./people
import ./reset
import ./roles { Role }

// Returns someone whom the admin has invited, and their account's id.
pub fn invited(name: Str, role: Role = :member) -> (TestClient, Text) {
  (admin, since) = (signed_in("admin"), checkpoint())
  admin.send(Server.people.invite(name, "{name}@example.com", role))
  anonymous().send(Server.reset.set_password(mailed_code(name, since), "a-password"))
  (signed_in(name), id_of(admin, name))
}

pub fn id_of(staff: TestClient, name: Str) -> Text {
  everyone = staff.send(Server.people.list())
  copy (everyone.first_where(it => it.email == "{name}@example.com") else panic("not listed")).id
}

test "an admin invites someone as an engineer, demotes them, and disables them"
    with scenarios, test_tabs {
  play(() => {
    (office, since) = (signed_in("admin").open_tab("/"), checkpoint())
    office.click("People")
    office.click("Invite someone")
    office.type("Their name", "ann")
    office.type("Their email", "ann@example.com")
    office.type("Their role", "engineer")
    office.click("Invite")
    anonymous().send(Server.reset.set_password(mailed_code("ann", since), "a-password"))

    ann = signed_in("ann")
    expect ann.send(Server.people.list()).size == 2
    office.click("Change ann@example.com")
    office.click("Make member")
    expect ann.send(Server.people.list()) fails e and e.kind is :forbidden
    office.click("Change ann@example.com")
    office.click("Disable")
    expect ann.send(Server.people.list()) fails e and e.kind is :signed_out
  })
}

test "an engineer can't give a role, or change their equals or an admin" with scenarios {
  play(() => {
    ((ann, _), _) = (invited("ann", :engineer), invited("bo", :engineer))
    inviting = Server.people.invite("cy", "cy@example.com", :engineer)
    expect ann.send(inviting) fails e and e.kind is :forbidden
    for person in ann.send(Server.people.list()) {
      expect ann.send(Server.people.set_disabled(person.id, true)) fails e and e.kind is :forbidden
    }
  })
}

test "an admin can disable another, even the first, but not themselves" with scenarios {
  play(() => {
    ((ann, ann_id), first) = (invited("ann", :admin), signed_in("admin"))
    ann.send(Server.people.set_disabled(id_of(ann, "admin"), true))
    expect first.send(Server.people.list()) fails e and e.kind is :signed_out
    expect ann.send(Server.people.set_disabled(ann_id, true)) fails e and e.kind is :forbidden
  })
}

// Invites someone, and returns the code in their link.
fn invite_by(sender: TestClient, name: Str, role: Role) -> Text {
  since = checkpoint()
  sender.send(Server.people.invite(name, "{name}@example.com", role))
  mailed_code(name, since)
}

fn link_works(code: Str) -> Bool {
  anonymous().post_call(Server.reset.set_password(code, "a-password")).status() == 200
}

fn names_listed(staff: TestClient) -> List<Text> {
  staff.send(Server.people.list()).map(it => copy it.name).sorted()
}

test "a withdrawn invitation's link is refused, and its address can be invited again"
    with scenarios, test_tabs {
  play(() => {
    (engineer, _) = invited("cy", :engineer)
    first = invite_by(engineer, "kim", :member)
    tab = engineer.open_tab("/people")
    tab.click("Change kim@example.com")
    tab.click("Withdraw the invitation")
    expect tab.texts(css("tbody td:first-child")) == ["Admin", "cy"]
    expect not link_works(first)
    second = invite_by(engineer, "kim", :member)
    expect not link_works(first) and link_works(second)
  })
}

test "an admin who is disabled or demoted can't come back by an invitation of their own"
    with scenarios {
  play(() => {
    (admin, (mal, mal_id)) = (signed_in("admin"), invited("mal", :admin))
    max = invite_by(mal, "max", :admin)
    expect link_works(invite_by(mal, "kim", :member))
    lee = invite_by(admin, "lee", :member)
    is_disabled = each(true, false)
    if is_disabled {
      admin.send(Server.people.set_disabled(mal_id, true))
    } else {
      admin.send(Server.people.set_role(mal_id, each(Role.engineer, :member)))
    }

    expect not link_works(max)
    expect names_listed(admin) == ["Admin", "kim", "lee", "mal"]
    expect signed_in("kim").send(Server.account.me()).name == "kim" and link_works(lee)

    admin.send(Server.people.set_disabled(mal_id, false))
    admin.send(Server.people.set_role(mal_id, :admin))
    kill()
    start([])
    expect not link_works(max)
    expect link_works(invite_by(admin, "max", :member))
    expect not signed_in("max").send(Server.account.me()).is_engineer
  })
}

type Guest = max | kim | lee

type AccountStep =
  | invites(by_mal: Bool, guest: Guest, role: Role)
  | accepts(Guest)
  | gives_mal(Role)
  | disables_mal
  | enables_mal

data Link { code: Text, is_mals: Bool }

// The model has each unused link that should still work. Mal starts as an admin.
test "an invitation works just if it's the latest, and its sender has lost no access since" (
  steps: [AccountStep; 8],
) with scenarios {
  set_time_limit(2m)
  play(() => {
    (admin, (_, mal_id)) = (signed_in("admin"), invited("mal", :admin))
    var mal = signed_in("mal"), mals_role = Role.admin, is_disabled = false
    var live = Map<Guest, Link>(), sent = List<Text>(), in_use = List<Text>()
    opening: List<AccountStep> = [:invites(true, :max, :admin), :invites(true, :kim, :member)]
    for step in opening + steps {
      match step {
        :invites(by_mal, guest, role) => {
          since = checkpoint()
          call = Server.people.invite(guest.name, "{guest.name}@example.com", role)
          if (if by_mal { mal } else { admin }).post_call(call).status() != 200 { continue }
          code = mailed_code(guest.name, since)
          live[guest] = Link { code, is_mals: by_mal }
          sent.push(code)
        }
        :accepts(guest) => if live.swap_remove(guest) is some(link) {
          expect link_works(link.code)
          sent.retain(it => it != link.code)
          in_use.push(guest.name)
        }
        :gives_mal(role) => {
          admin.send(Server.people.set_role(mal_id, role))
          if role.rank() < mals_role.rank() { live.retain((_, it) => not it.is_mals) }
          mals_role = role
        }
        :disables_mal => {
          admin.send(Server.people.set_disabled(mal_id, true))
          live.retain((_, it) => not it.is_mals)
          is_disabled = true
        }
        :enables_mal => if replace(edit is_disabled, false) {
          admin.send(Server.people.set_disabled(mal_id, false))
          mal = signed_in("mal")
        }
      }
    }

    expected = in_use + live.keys().map(it => Text(it.name)) + ["Admin", "mal"]
    expect names_listed(admin) == expected.sorted()
    for code in sent {
      expect link_works(code) == live.any((_, it) => it.code == code)
    }
  })
}

test "raising someone's role withdraws none of their invitations, and lowering it again does"
    with scenarios {
  play(() => {
    (admin, (mal, mal_id)) = (signed_in("admin"), invited("mal", :engineer))
    kim = invite_by(mal, "kim", :member)
    post(admin, "kim", new_crew(admin, "Yak"))
    admin.send(Server.people.set_role(mal_id, :admin))
    expect names_listed(admin) == ["Admin", "kim", "mal"]
    admin.send(Server.people.set_role(mal_id, :engineer))
    expect names_listed(admin) == ["Admin", "mal"] and not link_works(kim)
  })
}

test "an invitation that's sent just as its sender is disabled or demoted doesn't stay"
    with scenarios {
  play(() => {
    (admin, (mal, mal_id)) = (signed_in("admin"), invited("mal", :admin))
    removal = if each(true, false) {
      Server.people.set_disabled(mal_id, true)
    } else {
      Server.people.set_role(mal_id, :member)
    }

    inviting = Server.people.invite("max", "max@example.com", :admin)
    simulate(only: [], () => {
      statuses = tasks.map_index(2, i => {
        (if i == 0 { mal.post_call(inviting) } else { admin.post_call(removal) }).status()
      })

      expect statuses[0] is 200 | 401 | 403 and statuses[1] == 200
      expect names_listed(admin) == ["Admin", "mal"]
    })
  })
}
