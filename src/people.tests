import tasks
import test_tabs { open_tab }
import server/scenarios { TestClient, anonymous, checkpoint, kill, start, wait }
import ./account { joined, mailed_code, signed_in }
import ./main { play }
import ./people
import ./reset
import ./roles { Role }

// Returns the code in the link.
fn invite_by(sender: TestClient, name: Str, role: Role) -> Text {
  since = checkpoint()
  sender.send(Server.people.invite(name, "{name}@example.com", role))
  mailed_code(name, since)
}

// If it does, this accepts the invitation.
fn link_works(code: Str) -> Bool {
  anonymous().send(Server.reset.set_password(code, "a-password")) catch e {
    expect e.code == "bad-link"
    return false
  }

  true
}

// Returns someone who has accepted the admin's invitation, and their account's id.
pub fn invited(name: Str, role: Role = :student) -> (TestClient, Text) {
  admin = signed_in("admin")
  expect link_works(invite_by(admin, name, role))
  (signed_in(name), id_of(admin, name))
}

pub fn id_of(staff: TestClient, name: Str) -> Text {
  everyone = staff.send(Server.people.list())
  copy (everyone.first_where(it => it.email == "{name}@example.com") else panic("not listed")).id
}

test "an admin invites someone as an instructor, demotes them, and disables them"
    with scenarios, test_tabs {
  play(() => {
    (office, since) = (signed_in("admin").open_tab("/account"), checkpoint())
    office.click("People")
    office.type("Their name", "ann")
    office.type("Their email", "ann@example.com")
    office.type("Their role", "instructor")
    office.click("Invite")
    expect link_works(mailed_code("ann", since))

    ann = signed_in("ann")
    expect ann.send(Server.account.is_instructor())
    office.click("Change ann@example.com")
    office.click("Make student")
    expect not ann.send(Server.account.is_instructor())
    office.click("Change ann@example.com")
    office.click("Disable")
    expect ann.send(Server.people.list()) fails e and e.kind is :signed_out
  })
}

test "instructors can't list, invite or change anyone" with scenarios {
  play(() => {
    ((ann, _), _) =
      (invited("ann", :instructor), invited("bo", each(Role.student, Role.instructor)))
    inviting = Server.people.invite("cy", "cy@example.com", :instructor)
    expect ann.send(inviting) fails e and e.kind is :forbidden
    expect ann.send(Server.people.list()) fails e and e.kind is :forbidden
    for person in signed_in("admin").send(Server.people.list()) {
      expect ann.send(Server.people.set_disabled(person.id, true)) fails e and e.kind is :forbidden
    }
  })
}

test "an admin can disable another, even the first, but not themselves" with scenarios {
  play(() => {
    ((ann, ann_id), first) = (invited("ann", :admin), signed_in("admin"))
    ann.send(Server.people.set_disabled(id_of(ann, "admin"), true))
    expect first.send(Server.people.list()) fails e and e.kind is :signed_out
    expect ann.send(Server.people.set_disabled(ann_id, true)) fails e and e.kind is :forbidden
  })
}

// ## Withdrawing invitations

fn listed(staff: TestClient) -> List<Text> {
  staff.send(Server.people.list()).map(it => "{it.name} {it.role.name}").sorted()
}

test "withdrawing an invitation frees its address, but one that was accepted stays" with scenarios {
  play(() => {
    admin = signed_in("admin")
    (for_jo, (lee, lee_id)) = (invite_by(admin, "jo", :instructor), invited("lee", :instructor))
    admin.send(Server.people.withdraw(id_of(admin, "jo")))
    expect listed(admin) == ["Admin admin", "lee instructor"] and not link_works(for_jo)
    _ = joined("jo")

    expect admin.send(Server.people.withdraw(lee_id)) fails _
    expect listed(admin) == ["Admin admin", "jo student", "lee instructor"]
    expect lee.send(Server.account.is_instructor())
  })
}

test "disabling or demoting an admin withdraws her invitations for good" with scenarios {
  (is_demoted, restarts) = (each(false, true), each(false, true))
  play(() => {
    (admin, (ivy, ivy_id)) = (signed_in("admin"), invited("ivy", :admin))
    (jo, kim) = (invite_by(ivy, "jo", :admin), invite_by(ivy, "kim", :instructor))
    expect link_works(invite_by(ivy, "lee", :instructor))
    for_max = invite_by(admin, "max", :student)
    if restarts {
      kill()
      start([])
    }

    if is_demoted {
      admin.send(Server.people.set_role(ivy_id, :instructor))
    } else {
      admin.send(Server.people.set_disabled(ivy_id, true))
    }

    expect not link_works(jo) and not link_works(kim)
    ivy_now = if is_demoted { "ivy instructor" } else { "ivy admin" }
    expect listed(admin) == ["Admin admin", ivy_now, "lee instructor", "max student"]
    expect link_works(for_max) and signed_in("lee").send(Server.account.is_instructor())

    wait(11m)  // Until then, nobody would be sent another link anyway.
    since = checkpoint()
    for name in ["jo", "kim"] {
      anonymous().send(Server.reset.send_link("{name}@example.com"))
    }

    wait(1m)
    expect since.outgoing_calls("MAIL").is_empty()

    admin.send(Server.people.set_role(ivy_id, :admin))
    admin.send(Server.people.set_disabled(ivy_id, false))
    expect not link_works(jo) and not link_works(kim)
    expect link_works(invite_by(admin, "jo", :admin))
  })
}

// The first admin makes every change to the others.
type Colleague = ivy | uma
type Guest = jo | kim | lee

type Event =
  | invite(sender: Colleague?, guest: Guest, role: Role)
  | accept(Guest)
  | set_role(Colleague, Role)
  | set_disabled(Colleague, Bool)

data Link { sender: Colleague?, code: Text }

test "a link works just if it's the newest, and its sender has been an admin ever since" (
  events: [Event; 10],
) with scenarios {
  set_time_limit(3m)
  play(() => {
    admin = signed_in("admin")
    ids = Colleague.all.map(it => invited(it.name, :admin).1)
    var disabled = Set<Colleague>(), demoted = Set<Colleague>(), accepted = Set<Guest>()
    var waiting = Map<Guest, Link>(), ended = List<Text>()
    for event in events {
      match event {
        :invite(sender, guest, role) => {
          if accepted.has(guest) { continue }
          if sender is some(it) and (disabled.has(it) or demoted.has(it)) { continue }
          code = invite_by(signed_in(sender?.name else "admin"), guest.name, role)
          if waiting.get(guest) is some(earlier) { ended.push(earlier.code) }
          waiting[guest] = Link { sender, code }
        }
        :accept(guest) => if waiting.swap_remove(guest) is some(link) {
          expect link_works(link.code)
          accepted.add(guest)
        }
        :set_role(who, role) => {
          admin.send(Server.people.set_role(ids[Int(who)], role))
          if role == :admin { demoted.swap_remove(who) } else { demoted.add(who) }
        }
        :set_disabled(who, is_disabled) => {
          admin.send(Server.people.set_disabled(ids[Int(who)], is_disabled))
          if is_disabled { disabled.add(who) } else { disabled.swap_remove(who) }
        }
      }

      for guest in waiting.keys() {
        link = copy (waiting.get(guest) else never)
        if link.sender is some(it) and (disabled.has(it) or demoted.has(it)) {
          ended.push(link.code)
          _ = waiting.swap_remove(guest)
        }
      }
    }

    expect not ended.any(code => link_works(code))
    expect listed(admin).size == 3 + accepted.size + waiting.size
    for _, link in waiting { expect link_works(link.code) }
  })
}

test "an invitation doesn't outlast its sender by being sent just as she's removed" with scenarios {
  is_demoted = each(false, true)
  play(() => {
    (admin, (ivy, ivy_id)) = (signed_in("admin"), invited("ivy", :admin))
    simulate(only: [], () => {
      replies = tasks.map_index(2, i => if i == 0 {
        ivy.post_call(Server.people.invite("jo", "jo@example.com", :admin))
      } else if is_demoted {
        admin.post_call(Server.people.set_role(ivy_id, :student))
      } else {
        admin.post_call(Server.people.set_disabled(ivy_id, true))
      })

      expect replies[1].status() == 200 and not listed(admin).has("jo admin")
    })
  })
}
