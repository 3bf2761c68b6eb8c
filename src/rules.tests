// These tests break each rule on purpose. The mutations never do, so nothing else would notice if a
// rule were weakened or removed.
import ../share/fit { joist }

fn sample_state() -> State {
  var sample = State {}
  sample.projects.put("barn", Project { name: "Barn" })
  sample
}

fn is_allowed(user_id: Str, make_edit: fn(edit State)) -> Bool {
  role = if user_id == "lead" { Role.lead } else { Role.installer }
  before = sample_state()
  var after = copy before, tx = saved_state.fake_tx(user_id, Moment.epoch(), role.rank())
  make_edit(edit after)
  saved_state.run_rules(before, after, edit tx)
  tx.broken_rule is none
}

test "only a lead sets someone else's name" {
  expect is_allowed(each("paul", "lead"), db => db.names.put("paul", "Paul"))
  expect not is_allowed("elke", db => db.names.put("paul", "Paul"))
}

test "only a lead sets up a project" {
  who = each("lead", "paul")
  expect is_allowed(who, db => db.projects.put("barn", Project { name: "Shed" })) == (who == "lead")
  expect is_allowed(who, db => db.crew.put(("barn", "nora"), :plumbing)) == (who == "lead")
  expect is_allowed(who, db => db.beams.put(("barn", "b9"), SavedBeam { spec: joist("B9") }))
    == (who == "lead")
}
