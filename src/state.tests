// These tests break each rule in `State.rules` on purpose. The routes never do, so nothing else
// would notice if a rule were weakened or removed.

import ./cutting { Ticket }
import ./ganging { Placement, Terms }
import ./layout { Report }
import ./sheet { Shape }
import ./sign { Piece, Source }
import ./vinyl { Extent }

fn red_roll() -> Roll {
  Roll { color: "red", batch: "A", width: 620, margin: 10, length: 5000 }
}

fn order() -> Sign {
  piece = Piece {
    label: "",
    color: "red",
    due: time.date(Moment.epoch()),
    shape: Shape { width: 600, length: 100 },
  }

  Sign("Cafe", [piece, piece])
}

fn shop() -> State {
  var state = State {}
  state.rolls.insert("R1", red_roll())
  state.signs.insert("S1", order())
  state
}

// Puts the sign's first piece on layout L1.
fn claim_first(edit state: State) { claim_up_to(edit state, 100) }

fn claim_up_to(edit state: State, max_length: Extent) {
  terms = Terms { urgent_through: time.date(Moment.epoch()), max_length }
  ticket = Ticket { layout_id: "L1", operator: "oli", now: Moment.epoch() }
  _ = cutting.claim_work(edit state, "R1", terms, ticket) catch _ { panic("R1 is in stock") }
}

fn busy_shop() -> State {
  var state = shop()
  claim_first(edit state)
  state
}

// Returns the rule that this edit breaks, or "" if it's allowed.
fn broken_by(before: State, make_edit: fn(edit State)) -> Text {
  var after = copy before, tx = saved_state.fake_tx("ann", Moment.epoch())
  make_edit(edit after)
  saved_state.run_rules(before, after, edit tx)
  if tx.broken_rule is some(rule) { "{rule.text()}" } else { "" }
}

test "a roll stays the same vinyl" {
  rule = "a roll stays the same vinyl"
  expect broken_by(shop(), state => state.rolls.insert("R2", red_roll())) == ""
  expect broken_by(shop(), state => state.rolls.remove("R1")) == rule
  for changed in [Roll { ..red_roll(), batch: "B" }, Roll { ..red_roll(), length: 4000 }] {
    expect broken_by(shop(), state => state.rolls.put("R1", changed)) == rule
  }
}

test "a retired roll stays as it is" {
  rule = "a retired roll stays as it is"
  retired_roll = Roll { ..red_roll(), is_retired: true }
  expect broken_by(shop(), state => state.rolls.put("R1", retired_roll)) == ""

  var retired = shop()
  retired.rolls.put("R1", retired_roll)
  expect broken_by(retired, state => state.rolls.put("R1", red_roll())) == rule
  expect broken_by(retired, state => {
    state.rolls.put("R1", red_roll())
    claim_first(edit state)
    _ = state.rolls.update("R1", roll => roll.is_retired = true)
  }) == rule
}

test "a roll loses just its layouts' lengths" {
  rule = "a roll loses just its layouts' lengths"
  expect broken_by(shop(), state => state.rolls.put("R1", Roll { ..red_roll(), used: 1 })) == rule
  expect broken_by(shop(), claim_first) == ""
  expect broken_by(shop(), state => {
    claim_first(edit state)
    state.rolls.put("R1", Roll { ..red_roll(), used: each(0, 99, 101) })
  }) == rule
}

fn report() -> Report { Report { at: Moment.epoch(), spoiled: [] } }

test "a layout is kept as it was claimed, and finished once" {
  rule = "a layout is kept as it was claimed, and finished once"
  expect broken_by(
    busy_shop(),
    state => _ = state.layouts.update("L1", it => it.placements[0].spot.x = 0),
  ) == rule

  var finished = busy_shop()
  _ = cutting.finish(edit finished, "L1", report())
  expect broken_by(finished, state => _ = state.layouts.update("L1", it => it.report = none))
    == rule
}

// Claims both of a sign's pieces, which lie side by side from margin to margin, and returns the
// rule that's broken by this edit of the new layout.
fn broken_by_misplacing(misplace: fn(edit List<Placement>)) -> Text {
  shape = Shape { width: 300, length: 300, is_directional: true }
  piece = Piece { ..order().pieces[0], shape }
  var before = shop()
  before.signs.put("S1", Sign("Cafe", [piece, piece]))
  broken_by(before, state => {
    claim_up_to(edit state, 300)
    _ = state.layouts.update("L1", layout => misplace(edit layout.placements))
  })
}

test "a layout fits its roll" {
  rule = "a layout fits its roll"
  expect broken_by_misplacing(placed => placed.reverse()) == ""
  expect broken_by_misplacing(placed => placed[0].spot.x = 9) == rule
  expect broken_by_misplacing(placed => placed[1].spot.x = 311) == rule
  expect broken_by_misplacing(placed => placed[1].spot.x = 309) == rule
  expect broken_by_misplacing(placed => placed[1].spot.y = 1) == rule
  expect broken_by_misplacing(placed => placed[1].spot.is_rotated = true) == rule

  // It mustn't take more vinyl than its pieces reach, either.
  expect broken_by(shop(), state => {
    claim_first(edit state)
    _ = state.layouts.update("L1", layout => layout.length = 101)
    state.rolls.put("R1", Roll { ..red_roll(), used: 101 })
  }) == rule
}

test "a layout's pieces follow it" {
  rule = "a layout's pieces follow it"
  expect broken_by(busy_shop(), state => _ = state.layouts.update("L1", it => it.report = report()))
    == rule

  for mistake in 0..3 {
    expect broken_by(shop(), state => {
      claim_first(edit state)
      _ = state.layouts.update("L1", layout => match mistake {
        0 => layout.placements.push(layout.placements[0])
        1 => layout.placements[0].id.piece = 1
        else => layout.placements[0].spot.shape.width = 599
      })
    }) == rule
  }
}

test "no piece is lost or handed out twice" {
  rule = "no piece is lost or handed out twice"
  source = Source { layout: "L1", batch: "A" }
  expect broken_by(busy_shop(), state => state.signs.remove("S1")) == rule
  expect broken_by(shop(), state => state.signs.put("S1", Sign("Cafe", [order().pieces[0]])))
    == rule

  for mistake in 0..3 {
    expect broken_by(busy_shop(), state => {
      _ = state.signs.update("S1", it => match mistake {
        0 => it.spoil(0)                     // while it's on an open layout
        1 => it.mark_cut(0, Moment.epoch())  // with no report
        else => it.hand_out(1, source)       // to a layout that doesn't have it
      })
    }) == rule
  }
}

test "of what was ordered, only a waiting piece's size may change" {
  rule = "no piece is lost or handed out twice"
  expect broken_by(busy_shop(), state => _ = state.signs.update("S1", it => it.resize(1, 5, 5)))
    == ""

  was = order().pieces[0]
  resized = Piece { ..was, shape: Shape { width: 5, length: 5 }, resized_from: was.shape }
  expect broken_by(shop(), state => state.signs.put("S1", Sign("Cafe", [resized, was]))) == ""
  for changed in [
    Piece { ..resized, label: "other" },
    Piece { ..resized, color: "blue" },
    Piece { ..resized, due: time.date(Moment.epoch() + 24h) },
    Piece { ..resized, shape: Shape { ..resized.shape, is_directional: true } },
    Piece { ..resized, resized_from: none },
  ] {
    expect broken_by(shop(), state => state.signs.put("S1", Sign("Cafe", [changed, was]))) == rule
  }

  // The first piece is on an open layout, and is left claimed.
  expect broken_by(busy_shop(), state => {
    _ = state.signs.update("S1", it => {
      it.spoil(0)
      it.resize(0, 5, 5)
      it.hand_out(0, Source { layout: "L1", batch: "A" })
    })
  }) == rule
}
