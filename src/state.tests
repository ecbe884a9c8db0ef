// These tests break each rule in `State.rules` on purpose. The mutations never do, so nothing else
// would notice if a rule were weakened or removed.

const dispatcher = Role.dispatcher.rank()
const anns_card = Card { seniority: 1, hours: 10 }

// Returns whether the rules let `user_id` make this edit, starting from a State in which Ann has
// a card.
fn is_allowed(user_id: Str, role: Int = 0, make_edit: fn(edit State)) -> Bool {
  var before = State {}
  before.cards.insert("ann", Private("ann", anns_card))
  var after = copy before, tx = saved_state.fake_tx(user_id, Moment.epoch(), role)
  make_edit(edit after)
  saved_state.run_rules(before, after, edit tx)
  tx.broken_rule is none
}

test "only a dispatcher can set someone else's name" {
  expect is_allowed("ann", db => db.names.put("ann", "Ann"))
  expect not is_allowed("bo", db => db.names.put("ann", "Ann"))
  expect is_allowed("bo", dispatcher, db => db.names.put("ann", "Ann"))
}

test "only a dispatcher changes a card, and never her own" {
  rested = Private("ann", Card { ..anns_card, hours: 0 })
  expect is_allowed("dee", dispatcher, db => db.cards.put("ann", rested))
  expect not is_allowed(each("ann", "bo"), db => db.cards.put("ann", rested))
  expect not is_allowed("ann", dispatcher, db => db.cards.put("ann", rested))
  expect not is_allowed("bo", db => db.cards.remove("ann"))
}

test "only a dispatcher changes the certificates" {
  expect is_allowed("dee", dispatcher, db => db.certificates.put("crane", "Crane"))
  expect not is_allowed("ann", db => db.certificates.put("crane", "Crane"))
}
