// What a dispatcher who has a card may do to the line that she stands in.
import calls { Edit, Seen }
import server/scenarios { Reply, TestClient, wait }
import ./account { signed_in }
import ./call { card, job, monday }
import ./dispatch
import ./hall { board_for, dispatcher_in_line, Docker, Hall, on_roster, record_for }
import ./history
import ./main { play }
import ./member
import ./people
import ./roles { Role }
import ./roster

with scenarios

const while_waiting = "Ask another dispatcher, or leave the line first."
const barred = "has taken someone else out of this call's line"

// Before the start, a skip is a check-out.
type Way = skip | remove_card | disable

fn take_out(dispatcher: TestClient, docker: Docker, way: Way) -> Reply {
  match way {
    :skip => dispatcher.post_call(Server.dispatch.skip(monday, docker.id))
    :remove_card => {
      members = dispatcher.send(Server.roster.list()).members
      seen = Seen.of(members.first_where(it => it.id == docker.id)?.card else card(1, 0))
      dispatcher.post_call(Server.roster.remove(docker.id, seen))
    }
    :disable => dispatcher.post_call(Server.people.set_disabled(docker.id, true))
  }
}

test "while she's waiting, she can't take anyone else out in any way" {
  play(() => {
    Hall { ann, bo, cy, dee, eve } = dispatcher_in_line(each(Role.dispatcher, :admin))
    for has_started in [false, true] {
      if has_started { eve.send(Server.dispatch.start(monday)) }
      before = (board_for(eve), eve.send(Server.roster.list()))
      for docker in [copy ann, copy bo, copy cy] {
        for way in Way.all {
          expect take_out(dee.client, docker, way).contains(while_waiting)
        }
      }

      expect (board_for(eve), eve.send(Server.roster.list())) == before
    }

    expect board_for(ann.client).choices is not none and record_for(signed_in("cy")).is_empty()
  })
}

test "once she has taken someone out, nobody can put her in that line" {
  set_time_limit(2m)
  play(() => {
    Hall { ann, dee, eve, .. } = dispatcher_in_line()
    if each(false, true) { eve.send(Server.dispatch.start(monday)) }
    expect take_out(dee.client, dee, :skip).status() < 300
    expect take_out(dee.client, ann, each(Way.skip, :remove_card, :disable)).status() < 300
    for asker in [copy dee.client, eve] {
      expect asker.send(Server.dispatch.admit(monday, dee.id)) fails e
        and e.message.contains(barred)
    }
  })
}

test "she can't check in again after she has checked another out, though the other can" {
  play(() => {
    Hall { ann, dee, .. } = dispatcher_in_line()
    dee.client.send(Server.member.check_out(monday))
    dee.client.send(Server.dispatch.skip(monday, ann.id))
    if each(false, true) {
      signed_in("admin").send(Server.people.set_role(dee.id, :member))
    }

    expect dee.client.send(Server.member.check_in(monday)) fails e
      and e.message == "You've taken someone else out of this call's line, so you can't join it."
    ann.client.send(Server.member.check_in(monday))
    expect record_for(ann.client) == ["ann taken_out by dee"]
  })
}

test "while she's waiting she does her other work, and can step out and back" {
  play(() => {
    Hall { ann, dee, eve, .. } = dispatcher_in_line()
    dee.client.send(Server.dispatch.post(monday, job("Labor"), 1))
    dee.client.send(Server.dispatch.start(monday))
    dee.client.send(Server.dispatch.admit(monday, on_roster(dee.client, "fay", card(5, 1)).id))
    eve.send(Server.dispatch.skip(monday, ann.id))

    // Ann is out already, so none of these takes anyone out.
    for way in Way.all { expect take_out(dee.client, ann, way).status() < 300 }
    dee.client.send(Server.dispatch.skip(monday, dee.id))
    dee.client.send(Server.dispatch.skip(monday, ann.id))
    dee.client.send(Server.dispatch.admit(monday, dee.id))
    expect record_for(eve) == [
      "fay added_late by dee",
      "ann taken_out by eve",
      "dee taken_out by dee",
      "dee put_back by dee",
    ]
  })
}

test "a call whose day has passed doesn't restrict her" {
  play(() => {
    Hall { ann, dee, eve, .. } = dispatcher_in_line()
    wait(15h)
    expect take_out(dee.client, ann, each(Way.remove_card, :disable)).status() < 300
    yesterday = eve.send(Server.history.one(monday))
    expect yesterday.line.size == 4 and yesterday.record.is_empty()
  })
}
