// What becomes of the invitations that are outstanding when an admin is disabled or demoted.
import test_tabs { css }
import server/scenarios { anonymous, checkpoint, kill, start, TestClient }
import ./account { mailed_code, signed_in }
import ./main { play }
import ./people { id_of, invited }
import ./reset
import ./roles { Role }

with scenarios

// Returns the code in the link that's mailed.
fn invite(sender: TestClient, name: Str, role: Role) -> Text {
  since = checkpoint()
  sender.send(Server.people.invite(name, "{name}@example.com", role))
  mailed_code(name, since)
}

fn accept(name: Str, code: Str) -> TestClient {
  anonymous().send(Server.reset.set_password(code, "a-password"))
  signed_in(name)
}

fn role_of(name: Str) -> Role? {
  signed_in("admin").send(Server.people.list()).first_where(it => it.name == name)?.role
}

test "an admin who is disabled or demoted can't come back by an invitation" with test_tabs {
  play(() => {
    ((ida, _), admin) = (invited("ida", :admin), signed_in("admin"))
    (idas_code, _) = (invite(ida, "ida2", :admin), invite(ida, "jo", :member))
    kits_code = invite(admin, "kit", :dispatcher)
    office = admin.open_tab("/people")
    office.click(each("Disable ida@example.com", "Make ida@example.com dispatcher"))
    expect office.texts(css(".list small"))[2..]
      == ["ida2", "jo", "kit"].map(name => "{name}@example.com · member, invited")
    expect office.has_text(css(".toast"), "2 invitations dropped to a member's role.")

    kill()
    start([])
    returned = accept("ida2", idas_code)
    expect returned.send(Server.people.list()) fails e and e.kind is :forbidden
    expect returned.send(Server.people.set_disabled(id_of(admin, "admin"), true)) fails e
      and e.kind is :forbidden

    office.click("Make kit@example.com dispatcher")
    expect accept("kit", kits_code).send(Server.account.me()).is_dispatcher
    expect role_of("kit") == :dispatcher
  })
}

test "disabling a dispatcher, or demoting an admin who hasn't joined, drops nothing"
    with test_tabs {
  play(() => {
    (_, admin) = (invited("eve", :dispatcher), signed_in("admin"))
    codes = [("kit", invite(admin, "kit", :dispatcher)), ("lu", invite(admin, "lu", :admin))]
    office = admin.open_tab("/people")
    office.click("Disable eve@example.com")
    office.click("Make lu@example.com dispatcher")
    expect office.count(css(".toast")) == 0
    for (name, code) in codes {
      _ = accept(name, code)
      expect role_of(name) == :dispatcher
    }
  })
}
