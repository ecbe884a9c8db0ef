// What becomes of the invitations that are outstanding when an admin is disabled or demoted.
import tasks
import test_tabs { css }
import server/scenarios { anonymous, checkpoint, kill, start, TestClient }
import ./account { mailed_code, signed_in }
import ./main { play }
import ./people { accept_link, id_of, invite_by, invited, Person }
import ./reset
import ./roles { Role }

with scenarios

fn role_of(name: Str) -> Role? {
  signed_in("admin").send(Server.people.list()).first_where(it => it.name == name)?.role
}

test "an admin who is disabled or demoted can't come back by an invitation" with test_tabs {
  play(() => {
    ((ida, _), admin) = (invited("ida", :admin), signed_in("admin"))
    (idas_code, _) = (invite_by(ida, "ida2", :admin), invite_by(ida, "jo", :member))
    kits_code = invite_by(admin, "kit", :dispatcher)
    office = admin.open_tab("/people")
    office.click(each("Disable ida@example.com", "Make ida@example.com dispatcher"))
    expect office.texts(css(".list small"))[2..]
      == ["ida2", "jo", "kit"].map(name => "{name}@example.com · member, invited")
    expect office.has_text(css(".toast"), "2 invitations dropped to a member's role.")

    kill()
    start([])
    returned = accept_link("ida2", idas_code)
    expect returned.send(Server.people.list()) fails e and e.kind is :forbidden
    expect returned.send(Server.people.set_disabled(id_of(admin, "admin"), true)) fails e
      and e.kind is :forbidden

    office.click("Make kit@example.com dispatcher")
    expect accept_link("kit", kits_code).send(Server.account.me()).is_dispatcher
    expect role_of("kit") == :dispatcher
  })
}

test "disabling a dispatcher, or demoting an admin who hasn't joined, drops nothing"
    with test_tabs {
  play(() => {
    (_, admin) = (invited("eve", :dispatcher), signed_in("admin"))
    codes = [("kit", invite_by(admin, "kit", :dispatcher)), ("lu", invite_by(admin, "lu", :admin))]
    office = admin.open_tab("/people")
    office.click("Disable eve@example.com")
    office.click("Make lu@example.com dispatcher")
    expect office.count(css(".toast")) == 0
    for (name, code) in codes {
      _ = accept_link(name, code)
      expect role_of(name) == :dispatcher
    }
  })
}

test "a disabled invitation drops too, and a role that's given again outlasts a second Disable" {
  play(() => {
    ((ida, idas_id), admin) = (invited("ida", :admin), signed_in("admin"))
    _ = invite_by(ida, "kit", :admin)
    kits_id = id_of(admin, "kit")
    expect ida.send(Server.people.set_disabled(kits_id, true)) == 0
    expect admin.send(Server.people.set_disabled(idas_id, true)) == 1 and role_of("kit") == :member

    expect admin.send(Server.people.set_role(kits_id, :dispatcher)) == 0
    expect admin.send(Server.people.set_disabled(idas_id, true)) == 0
    expect admin.send(Server.people.set_role(idas_id, :member)) == 1
  })
}

// ## Anything, in any order

type Act = invite | accept | set_role | disable | enable | withdraw

data Step { act: Act, actor: u8, target: u8, role: Role }

const names = ["ida", "max", "eve", "kit", "lu", "jo"]

// Ida and Max are admins, Eve is a dispatcher, and Kit and Lu have been invited. This goes by what
// People lists before and after each step.
test "invitations lose their roles when any admin loses hers, and nobody else's changes" (
  steps: [Step; 16],
) {
  set_time_limit(5m)
  play(() => {
    admin = signed_in("admin")
    actors = [copy admin, invited("ida", :admin).0, invited("max", :admin).0]
    _ = invited("eve", :dispatcher)
    var codes = Map<Text, Text>()
    codes["kit"] = invite_by(admin, "kit", :dispatcher)
    codes["lu"] = invite_by(actors[1], "lu", :admin)
    for step in steps {
      (before, target) = (admin.send(Server.people.list()), names[step.target % names.size])
      perform(step, actors[step.actor % 3], target, before, edit codes)
      after = admin.send(Server.people.list())
      has_lost_admin = before.any(was => after.any(now => is_admin_put_down(was, now)))
      for was in before {
        now = after.first_where(it => it.id == was.id) else continue
        if has_lost_admin and now.is_invited {
          expect now.role is :member
        } else if was.name != target or step.act is not :invite | :set_role {
          expect now.role == was.role
        }
      }
    }
  })
}

fn is_admin_put_down(was: Person, now: Person) -> Bool {
  was.id == now.id
    and was.role is :admin
    and not was.is_invited
    and (now.role is not :admin or (now.is_disabled and not was.is_disabled))
}

// Any step may be refused.
fn perform(
  step: Step,
  actor: TestClient,
  name: Str,
  everyone: [Person],
  edit codes: Map<Text, Text>,
) {
  (id, since) = (everyone.first_where(it => it.name == name)?.id else "", checkpoint())
  reply = match step.act {
    :invite => actor.post_call(Server.people.invite(name, "{name}@example.com", step.role))
    :accept =>
      anonymous().post_call(Server.reset.set_password(codes.get(name) else return, "a-password"))
    :set_role => actor.post_call(Server.people.set_role(id, step.role))
    :disable | :enable => actor.post_call(Server.people.set_disabled(id, step.act is :disable))
    :withdraw => actor.post_call(Server.people.withdraw(id))
  }

  expect reply.status() < 500
  if step.act is :invite and reply.status() < 300 { codes[name] = mailed_code(name, since) }
}

test "an invitation that she sends just as she's put down gives no role either" {
  set_time_limit(5m)
  play(() => {
    simulate(only: [], () => {
      ((ida, id), admin) = (invited("ida", :admin), signed_in("admin"))
      is_disabled = each(true, false)
      replies = tasks.map_index(2, i => {
        if i == 0 {
          ida.post_call(Server.people.invite("ida2", "ida2@example.com", :admin))
        } else if is_disabled {
          admin.post_call(Server.people.set_disabled(id, true))
        } else {
          admin.post_call(Server.people.set_role(id, :dispatcher))
        }
      })

      expect replies[0].status() < 500 and replies[1].status() < 300
      expect role_of("ida2") == if replies[0].status() < 300 { some(Role.member) } else { none }
    })
  })
}
