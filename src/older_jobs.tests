// Jobs that were saved before jobs had lengths.
import test_tabs { css }
import server/backend
import server/http
import server/saved_state
import server/scenarios { kill, start }
import server/verbs { Verbs }
import ./call { job, monday }
import ./corrections { correct }
import ./hall { board_for, check_in_all, four_members, Hall, line_on, march, run_monday }
import ./dispatch
import ./main { test_settings }
import ./routes
import ./state { database }

with scenarios

// Nothing in this build posts a job with no length, so OLD=1 starts a server that only does that.
fn either_server() -> u8 {
  if Env.get("OLD") != "1" { return main.main() }
  serve_old_jobs() catch e { panic("{e}") }
  0
}

fn serve_old_jobs() {
  with saved_state.Store = database.open(state.store_options) {
    http.serve(
      "127.0.0.1",
      8090,
      routes.config(),
      routes.identify,
      backend.error_response,
      store: database.upkeep(),
      router => router.write("POST /old-job", post_old_job),
    )
  }
}

fn post_old_job(caller: http.SignedIn<Text>, request: http.Request) -> http.Response {
  database.write(request, caller, (db, _) => {
    old_job = job("Labor", length: none)
    _ = db.calls.update(monday, call => call.post(old_job, poster: "dee")) catch _ { never }
    http.empty(204)
  })
}

fn with_older_jobs(scene: fn(Hall)) {
  scenarios.run(either_server, settings: test_settings().map(it => it[..]), () => {
    hall = four_members()
    kill()
    start(["OLD=1"])
    for _ in 0..2 { expect hall.eve.post("/old-job", "").status() == 204 }
    kill()
    start(["OLD=0"])
    scene(hall)
  })
}

test "a job with no length credits nothing until it's corrected, and its copy gets 8"
    with test_tabs {
  with_older_jobs(hall => {
    run_monday(hall)
    Hall { ann, bo, eve, .. } = hall
    eve.send(Server.dispatch.open(march(2), true))
    check_in_all(march(2), [copy ann, copy bo])
    expect line_on(eve, march(2)) == ["ann 0.00", "bo 4.00"]
    expect board_for(eve).gangs.map(gang => (gang.job.length, gang.open_ids.size)) == [(8, 2)]

    phone = ann.client.open_tab("/hours")
    expect phone.texts(css(".who strong")) == ["Labor"] and phone.texts(css(".credit b")) == ["0 h"]
    correct(eve, ann, 0, 8)
    expect line_on(eve, march(2)) == ["bo 4.00", "ann 8.00"]
  })
}

test "More of a job with no length posts one of 8 hours" with test_tabs {
  with_older_jobs(hall => {
    desk = hall.eve.open_tab("/")
    desk.click(css("button", text: "More"))
    expect desk.texts(css(".gang .muted")) == ["Berth 4 · 8:00 AM", "Berth 4 · 8:00 AM · 8 h"]
  })
}
