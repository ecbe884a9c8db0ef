import calls
import ./call { by_dee, card, forced_pick, job, monday, started, with_record }

// Ann is up. She has the only crane certificate, and Bo and Cy are behind her.
fn morning() -> Call {
  started(
    [job("Labor"), job("Crane", "Crane")],
    [("ann", card(1, 0, ["Crane"])), ("bo", card(2, 5)), ("cy", card(3, 9))],
  )
}

fn after(change: fn(edit Call) fails calls.CallError) -> Call {
  var call = morning()
  change(edit call)
  call
}

test "only the member who is up can take a turn" {
  for turn in [after(call => call.pick("ann", 2)), after(call => call.pass("ann"))] {
    expect only_own_turn_is_taken(morning(), turn, "ann")
    expect not only_own_turn_is_taken(morning(), turn, "dee")
  }

  out_of_turn = after(call => {
    call.take_out("ann", by_dee)
    call.pick("bo", 1)
  })

  expect not only_own_turn_is_taken(morning(), out_of_turn, "bo")
}

test "a turn can't change her own entry, anyone else's or the jobs" {
  for turn in [after(call => call.pick("ann", 2)), after(call => call.pass("ann"))] {
    expect turn_changes_only_her_status(morning(), turn)
  }

  expect turn_changes_only_her_status(morning(), after(call => call.take_out("ann", by_dee)))
  var more = morning()
  match each(0..6) {
    0 => more.update_card("ann", card(1, 0, ["Crane", "Lashing"]))
    1 => more.update_card("bo", card(2, 5, ["Crane"]))
    2 => more.check_in("di", card(4, 20, ["Crane"]), by_dee)
    3 => more.take_out("cy", by_dee)
    4 => more.post(job("Labor"), poster: "dee")
    else => more.withdraw(1)
  }

  expect not turn_changes_only_her_status(morning(), forced_pick(more, "ann", 2))
  more.pass("ann")
  expect not turn_changes_only_her_status(morning(), more)
}

test "a pick can't lose a job, or a specialist job" {
  expect picks_lose_no_job(morning(), after(call => call.pick("ann", 2)))
  expect not picks_lose_no_job(morning(), forced_pick(morning(), "ann", 1))

  alone = started([job("Labor"), job("Crane", "Crane")], [("ann", card(1, 0, ["Crane"]))])
  expect not picks_lose_no_job(alone, forced_pick(alone, "ann", 1))

  // This one loses only general work.
  both = started(
    [job("Labor"), job("Labor"), job("Crane", "Crane")],
    [("ann", card(1, 0)), ("bo", card(2, 5))],
  )

  var without_bo = forced_pick(both, "ann", 1)
  without_bo.take_out("bo", by_dee)
  expect not picks_lose_no_job(both, without_bo)
}

test "a pick, a pass, the start and the close can't be undone" {
  expect not decisions_stand(after(call => call.pick("ann", 2)), morning())
  expect not decisions_stand(after(call => call.pass("ann")), morning())
  expect not decisions_stand(after(call => call.close()), morning())
  expect not decisions_stand(morning(), Call(monday))
  expect decisions_stand(after(call => call.take_out("ann", by_dee)), morning())
}

test "a job can't be edited, and a place can't change once the call has started" {
  other = started([job("Lashing")], [("ann", card(1, 7)), ("bo", card(2, 5)), ("cy", card(3, 9))])
  expect not jobs_stay_as_posted(morning(), other)
  expect jobs_stay_as_posted(morning(), after(call => call.withdraw(1)))
  expect not places_are_fixed(morning(), other)
  expect places_are_fixed(morning(), after(call => call.take_out("bo", by_dee)))
}

test "a job's id can't come back, or be set free for a later job" {
  withdrawn = after(call => call.withdraw(1))
  expect job_ids_are_new(morning(), withdrawn)
  expect job_ids_are_new(morning(), after(call => call.post(job("Labor"), poster: "dee")))
  expect not job_ids_are_new(withdrawn, morning())
  expect not job_ids_are_new(morning(), Call(monday))
}

test "a move needs just one entry, which says what happened, who did it and when" {
  skipped = after(call => call.take_out("ann", by_dee))
  var checking_in = Call(monday), put_back = copy skipped
  checking_in.check_in("ann", card(1, 0), by_dee)
  put_back.check_in("ann", card(1, 0), by_dee)
  var checked_out = copy checking_in
  checked_out.take_out("ann", by_dee)
  late = after(call => call.check_in("di", card(4, 0), by_dee))
  (was, now) =
    each((morning(), skipped), (skipped, put_back), (morning(), late), (checking_in, checked_out))
  expect record_follows_line(was, now, by_dee)

  right = copy now.line_record[was.line_record.size]
  wrongs: List<List<LineChange>> = [
    [],
    [right, right],
    [right, LineChange { ..right, member: "bo" }],
    [LineChange { ..right, move: if right.move is :put_back { :added_late } else { :put_back } }],
    [LineChange { ..right, stamp: Stamp { ..by_dee, user_id: "eve" } }],
    [LineChange { ..right, stamp: Stamp { ..by_dee, at: by_dee.at + 1m } }],
  ]
  for added in wrongs {
    expect not record_follows_line(was, with_record(now, was.line_record + added), by_dee)
  }
}

test "an entry can't be altered or dropped" {
  skipped = after(call => call.take_out("ann", by_dee))
  altered = LineChange { ..skipped.line_record[0], member: "bo" }
  expect record_follows_line(skipped, skipped, by_dee)
  expect not record_follows_line(skipped, with_record(skipped, []), by_dee)
  expect not record_follows_line(skipped, with_record(skipped, [altered]), by_dee)
}

test "whoever takes another out keeps a job that she had, and can't gain one" {
  picked = after(call => call.pick("ann", 2))
  var skipped = copy picked
  skipped.take_out("bo", Stamp { ..by_dee, user_id: "ann" })
  expect taking_out_ends_her_call(picked, skipped)
  expect not taking_out_ends_her_call(morning(), skipped)
}

test "a member can't post, close, skip, join late or put herself back" {
  expect is_members_own_business(morning(), after(call => call.pick("ann", 2)), "ann")
  expect not is_members_own_business(
    morning(),
    after(call => call.post(job("Labor"), poster: "dee")),
    "ann",
  )
  expect not is_members_own_business(morning(), after(call => call.close()), "ann")
  expect not is_members_own_business(morning(), after(call => call.take_out("ann", by_dee)), "bo")
  expect not is_members_own_business(
    morning(),
    after(call => call.check_in("di", card(4, 0), by_dee)),
    "di",
  )
  expect not is_members_own_business(after(call => call.take_out("ann", by_dee)), morning(), "ann")

  var with_ann = Call(monday)
  with_ann.check_in("ann", card(1, 0), by_dee)
  expect is_members_own_business(Call(monday), with_ann, "ann")
  expect not is_members_own_business(Call(monday), with_ann, "bo")
  expect not is_members_own_business(with_ann, Call(monday), "bo")
}
