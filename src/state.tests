// These tests break each rule on purpose. The mutations never do, so nothing else would notice if a
// rule were weakened or removed.
import ./house { new_house }
import ./listing { Draw }
import ./poll { Settings }

// Fieldwork has started, with two sampled houses and two reserves. Ann and Bo are the team.
fn village() -> State {
  var db = State {}
  settings = Settings { name: "Ferry poll", zone: "UTC", required_attempts: 2 }
  db.polls.insert("poll", Poll {
    settings,
    stage: :fieldwork,
    team: ["ann", "bo"],
    sample: ["s1", "s2"],
    reserves: ["r1", "r2"],
  })

  for id in ["s1", "s2", "r1", "r2"] { db.houses.insert(("poll", id), new_house()) }
  list_adults(edit db, "s1", chosen: 0)
  db
}

fn list_adults(edit db: State, house_id: Text, chosen: Int) {
  draw = Draw { adults: ["Ida", "Joel"], chosen }
  listed = Listing { draw, lister_id: "ann", listed_at: Moment.epoch() }
  db.listings.put(("poll", house_id), Private("poll", listed))
}

fn edit_poll(edit db: State, change: fn(edit Poll)) { expect db.polls.update("poll", change) }

// Returns the name of the rule that stops this edit of `village()`, if any does. Cora coordinates.
fn broken_rule(user_id: Str, make_edit: fn(edit State)) -> Text? {
  before = village()
  role: Role = if user_id == "cora" { :coordinator } else { :interviewer }
  var after = copy before, tx = saved_state.fake_tx(user_id, Moment.epoch(), role.rank())
  make_edit(edit after)
  saved_state.run_rules(before, after, edit tx)
  tx.broken_rule.map(rule => "{rule.text()}")
}

test "only a coordinator sets someone else's name" {
  expect broken_rule(each("ann", "cora"), db => db.names.put("ann", "Ann")) is none
  expect broken_rule("bo", db => db.names.put("ann", "Ann"))
    == "only a coordinator sets someone else's name"
}

test "only a coordinator plans a poll" {
  expect broken_rule("cora", db => edit_poll(edit db, it => it.team.push("cy"))) is none
  expect broken_rule("ann", db => edit_poll(edit db, it => it.team.push("cy")))
    == "only a coordinator plans a poll"
  expect broken_rule("ann", db => db.houses.put(("poll", "new"), new_house()))
    == "only a coordinator plans a poll"
}

test "fieldwork fixes the plan" {
  rule = "fieldwork fixes the plan"
  expect broken_rule("cora", db => edit_poll(edit db, it => it.reserves.push("r3"))) is none
  expect broken_rule("cora", db => edit_poll(edit db, it => it.reserves.reverse())) == rule
  expect broken_rule("cora", db => edit_poll(edit db, it => it.sample.push("s3"))) == rule
  expect broken_rule("cora", db => edit_poll(edit db, it => { it.stage = :planning })) == rule
  expect broken_rule("cora", db => edit_poll(edit db, it => { it.settings.required_attempts = 5 }))
    == rule
  expect broken_rule("cora", db => db.houses.remove(("poll", "s2"))) == rule
  expect broken_rule("cora", db => db.polls.remove("poll")) == rule
}

test "a resident is never redrawn" {
  (rule, user_id) = ("a resident is never redrawn", each("ann", "cora"))
  expect broken_rule(user_id, db => list_adults(edit db, "s2", chosen: 1)) is none
  expect broken_rule(user_id, db => list_adults(edit db, "s1", chosen: 1)) == rule
  expect broken_rule(user_id, db => db.listings.remove(("poll", "s1"))) == rule
}
