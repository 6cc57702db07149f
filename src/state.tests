// These tests break each rule on purpose. The mutations never do, so nothing else would notice if a
// rule were weakened or removed.
import ./house { Location }
import ./poll { Settings }

fn new_house() -> House {
  House { location: Location { address: "Mill", directions: "" } }
}

fn village() -> State {
  var db = State {}
  settings = Settings { name: "Ferry poll", zone: "UTC", required_attempts: 2 }
  db.polls.insert("poll", Poll { settings })
  db
}

// Returns the name of the rule that stops this edit of `village()`, if any does. Cora coordinates.
fn broken_rule(user_id: Str, make_edit: fn(edit State)) -> Text? {
  before = village()
  role: Role = if user_id == "cora" { :coordinator } else { :interviewer }
  var after = copy before, tx = saved_state.fake_tx(user_id, Moment.epoch(), role.rank())
  make_edit(edit after)
  saved_state.run_rules(before, after, edit tx)
  tx.broken_rule.map(rule => "{rule.text()}")
}

test "only a coordinator sets someone else's name" {
  expect broken_rule(each("ann", "cora"), db => db.names.put("ann", "Ann")) is none
  expect broken_rule("bo", db => db.names.put("ann", "Ann"))
    == "only a coordinator sets someone else's name"
}

test "only a coordinator plans a poll" {
  expect broken_rule("cora", db => db.polls.remove("poll")) is none
  expect broken_rule("ann", db => db.polls.remove("poll")) == "only a coordinator plans a poll"
  expect broken_rule("ann", db => db.houses.put(("poll", "new"), new_house()))
    == "only a coordinator plans a poll"
}
