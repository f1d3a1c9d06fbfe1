// These tests break each rule in `State.rules` on purpose. The routes never do, so nothing else
// would notice if a rule were weakened or removed.

fn red_roll() -> Roll {
  Roll { color: "red", batch: "A", width: 620, margin: 10, length: 5000 }
}

fn shop() -> State {
  var state = State {}
  state.rolls.insert("R1", red_roll())
  state
}

// Returns the rule that this edit breaks, or "" if it's allowed.
fn broken_by(before: State, make_edit: fn(edit State)) -> Text {
  var after = copy before, tx = saved_state.fake_tx("ann", Moment.epoch())
  make_edit(edit after)
  saved_state.run_rules(before, after, edit tx)
  if tx.broken_rule is some(rule) { "{rule.text()}" } else { "" }
}

test "a roll stays the same vinyl" {
  rule = "a roll stays the same vinyl"
  expect broken_by(shop(), state => state.rolls.insert("R2", red_roll())) == ""
  expect broken_by(shop(), state => state.rolls.remove("R1")) == rule
  for changed in [Roll { ..red_roll(), batch: "B" }, Roll { ..red_roll(), length: 4000 }] {
    expect broken_by(shop(), state => state.rolls.put("R1", changed)) == rule
  }
}

test "a roll loses just its layouts' lengths" {
  rule = "a roll loses just its layouts' lengths"
  expect broken_by(shop(), state => state.rolls.put("R1", Roll { ..red_roll(), used: 1 })) == rule
}
