// How a saved call has to agree with the members' cards. Turns and offers go by the line's copy of
// each card, so these are what tie them to what the dispatcher recorded, and to each one's credits.
part of state

// Each call is under its own date, and in the one that's open, whoever is waiting agrees with her
// card and her credits.
pub spec fn State.is_valid(self) -> Bool {
  @has_one_open_call_at_most() and every date: Date {
    if @calls.row(date) is some(call) {
      call.date == date
        and (call.stage is :closed
          or every member, entry in call.line { @agrees_with_card(call, member, entry) })
    }
  }
}

// Otherwise a pick in one could change the hours of those waiting in another.
spec fn State.has_one_open_call_at_most(self) -> Bool {
  every first: Date, second: Date {
    if @calls.row(first) is some(one) and @calls.row(second) is some(other) {
      first == second or one.stage is :closed or other.stage is :closed
    }
  }
}

// The same as `is_valid` for one member, so that a proof can treat the one whose card changes by
// herself.
pub spec fn State.is_in_step(self, member: Str) -> Bool {
  every date: Date {
    if @calls.row(date) is some(call) and call.line.get(member) is some(entry) {
      call.stage is :closed or @agrees_with_card(call, member, entry)
    }
  }
}

// She's in step once the open call has the card that was just saved for her.
pub proof fn card_puts_her_in_step(db: State, member: Text, card: Card) {
  require identical(db.cards.row(member), some(Private(member, card)))
  require every date: Date {
    if db.calls.row(date) is some(call) and call.stage is not :closed and call.is_waiting(member) {
      entry = call.line[member]
      entry.certificates == card.certificates_on(call.date)
        and (call.stage is :calling
          or (entry.hours.units == card.hours.units + db.right_sum(member, call.date)
            and entry.seniority == card.seniority))
    }
  }

  claim db.is_in_step(member)
}

// All that any number of changes to cards can do to the calls.
pub spec fn State.only_follows_cards(self, before: State, today: Date) -> Bool {
  every date: Date {
    match (before.calls.row(date), @calls.row(date)) {
      (some(was), some(now)) => has_same_turns(was, now)
        and if was.stage is :closed {
          identical(now, was)
        } else if date < today {
          identical(now.line, was.line) and (now.stage == was.stage or now.stage is :closed)
        } else {
          now.stage == was.stage
        }
      (was, now) => was is none and now is none
    }
  }
}

// The two differ at most in their stage, and in what the line copies from waiting members' cards.
spec fn has_same_turns(was: Call, now: Call) -> Bool {
  now.date == was.date
    and now.serial == was.serial
    and now.next_job_id == was.next_job_id
    and identical(now.jobs, was.jobs)
    and identical(now.line_record, was.line_record)
    and identical(now.late_posters, was.late_posters)
    and every member: Text {
      match (was.line.get(member), now.line.get(member)) {
        (some(earlier), some(later)) => later.status == earlier.status
          and (earlier.status is :waiting or identical(later, earlier))
          and (was.stage is :check_in or later.rank() == earlier.rank())
        (earlier, later) => earlier is none and later is none
      }
    }
}

pub proof fn new_state_is_valid() { claim State {}.is_valid() }

fn State.line_agrees_with_cards(self) -> Bool {
  call = @open_call() else return true
  call.line.all((member, entry) => @agrees_with_card(call, member, entry))
}

fn State.agrees_with_card(self, call: Call, member: Str, entry: Entry) -> Bool {
  if entry.status is not :waiting { return true }
  card = @card_of(member) else return false
  entry.certificates == card.certificates_on(call.date)
    and (call.stage is :calling or @gives_place(member, card, call.date, entry))
}

// A place is fixed by the start, or by joining the line after it. Either way it has to be the one
// that her card and credits give her then, whatever her status. A call that's closed unstarted
// stays as it was.
fn State.sets_places(self, was: Call, now: Call) -> Bool {
  claim if @is_valid() and now.stage is :check_in and identical(@calls.row(now.date), some(now)) {
    result
  }

  claim if now.stage is :closed and identical(now.line, was.line) { result }
  claim if was.stage is :calling and (every member, _ in now.line { was.line.has(member) }) {
    result
  }

  now.line.all((member, entry) => {
    if was.stage is not :check_in and was.line.has(member) { return true }
    if now.stage is :closed and was.line.get(member) == entry { return true }
    @card_of(member) is some(card) and @gives_place(member, card, now.date, entry)
  })
}

fn State.certifies_picks(self, was: Call, now: Call) -> Bool {
  now.line.all((member, entry) => {
    :took(job_id) = entry.status else return true
    if was.line.get(member)?.status == entry.status { return true }
    card = @card_of(member) else return false
    is_certified_for(card, now.jobs[job_id].needs, now.date)
  })
}

// This reads the card's own tickets, and not the line's copy of them.
fn is_certified_for(card: Card, needs: Certificate?, day: Date) -> Bool {
  claim result == can_do(card.certificates_on(day), needs)

  needed = needs else return true
  card.tickets.any(ticket => {
    ticket.certificate == needed and not (ticket.expires is some(last_day) and last_day < day)
  })
}

fn State.gives_place(self, member: Str, card: Card, date: Date, entry: Entry) -> Bool {
  entry.hours == card.hours + @credited(member, date) and entry.seniority == card.seniority
}

fn State.card_of(self, member: Str) -> Card? {
  stored = try @cards.get(member)
  copy try stored.read(private_rows.read_as(member))
}
