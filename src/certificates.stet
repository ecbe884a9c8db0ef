// The certificates that this hall's jobs can ask for.
import calls
import fields
import unicode
import server/backend { Now, ServerZone, Staff }
import ./access
import ./card { Card, Certificate }
import ./state { State }

// `holders` counts the members whose certificate is good today, and `expired` the rest who have it.
pub data Listed { key name: Certificate, holders: Int, expired: Int }

pub Listed is fields.Fields

export query list(dispatcher: Staff, zone: ServerZone, now: Now, db: State) -> List<Listed> {
  (cards, today) = (all_cards(db, dispatcher), zone.to_local(now).date)
  db.certificates.all().values().map(name => {
    holders = cards.count(card => card.certificates_on(today).has(name))
    Listed { name, holders, expired: cards.count(card => card.lists(name)) - holders }
  })
}

export mutation add(_: Staff, edit db: State, name: Certificate) {
  trimmed =
    Certificate.of(unicode.trim(name)) else fail calls.invalid("Enter a name.", field: "name")
  if db.certificates.get(unicode.name_key(trimmed)) is some(existing) {
    fail calls.invalid("{existing} is already on the list.", field: "name")
  }

  db.certificates.insert(unicode.name_key(trimmed), trimmed)
}

export mutation remove(dispatcher: Staff, edit db: State, name: Certificate) {
  check_known(db, name)
  holders = all_cards(db, dispatcher).count(card => card.lists(name))
  if holders > 0 {
    fail calls.invalid("{name} is on {holders.with_noun("card", "cards")}, so it can't be removed.")
  }

  if db.open_call() is some(call) and call.jobs.any((_, job) => job.needs == name) {
    fail calls.invalid("A job in the open call needs {name}, so it can't be removed.")
  }

  db.certificates.remove(unicode.name_key(name))
}

// Cards and jobs compare names exactly, so each has to be spelled as it is on the list.
pub fn is_known(db: State, name: Str) -> Bool {
  db.certificates.get(unicode.name_key(name)) == name
}

pub fn check_known(db: State, name: Str) {
  if not is_known(db, name) {
    fail calls.invalid("{name} isn't one of the hall's certificates.")
  }
}

fn all_cards(db: State, dispatcher: Staff) -> List<Card> {
  db.cards.all().keys().filter_map(id => access.any_card(db, dispatcher, id))
}
