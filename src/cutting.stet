// Hands work to a cutter, and records how it went. Each function here runs inside one change, so a
// failure saves nothing.
import error
import server/store
import ./ganging { PieceId, Placement, Terms, is_placed }
import ./layout { Layout, Report }
import ./offering
import ./planning { is_wanted }
import ./rules as checks
import ./sign { Sign, Source }
import ./state { State }
import ./vinyl { Extent, Roll }

// Who is claiming, when, and the id for their layout.
pub data Ticket { layout_id: Text, operator: Text, now: Moment }

// Lays out waiting pieces on a roll, and takes their length off it. Returns none if there's no work
// for it on these terms. With a preview's `code`, it fails unless the layout is the one shown.
pub fn claim_work(
  edit state: State,
  roll_id: Str,
  terms: Terms,
  ticket: Ticket,
  is_urgent_only: Bool = false,
  code: Text? = none,
) -> Layout? {
  require not state.layouts.has(ticket.layout_id)

  // The layout that's returned is the one that's saved. It fits the roll that was named, which
  // loses exactly its length.
  claim if succeeds and result is some(claimed) {
    state.layouts.row(ticket.layout_id) == some(claimed)
      and (old state).rolls.row(roll_id) is some(was)
      and ganging.fits(was, claimed.placements, claimed.length)
      and state.rolls.row(roll_id) is some(now)
      and now.used == was.used + claimed.length
  }

  // Each placement is a different waiting piece, with the shape that it has now, which this roll's
  // color and batch may be used for.
  claim if succeeds and result is some(claimed) {
    (old state).rolls.row(roll_id) is some(roll)
      and claimed.placements.all_distinct(placed => placed.id)
      and every placed in claimed.placements {
        is_wanted(old state, roll, placed.id, placed.spot.shape)
      }
  }

  // It's just what was planned, so `plan`'s claims on urgent and later pieces hold of it. Only an
  // urgent-only claim declines that, and just when it has no urgent piece.
  claim if succeeds
      and (old state).rolls.row(roll_id) is some(roll)
      and planning.plan(old state, roll, terms) returns planned {
    if is_urgent_only
        and not offering.has_urgent(old state, planned.gang.placements, terms.urgent_through) {
      result is none
    } else {
      planned.gang.placements == (result?.placements else [])
        and planned.gang.length == (result?.length else 0)
    }
  }

  // Its pieces are recorded as being on it, and no others change.
  claim if succeeds and result is some(claimed) {
    state.agrees_with(ticket.layout_id, claimed)
      and claimed.report is none
      and changes_only(state, old state, claimed.placements)
  }

  // It gets what a preview of the same state shows.
  claim if succeeds and offering.offer(old state, roll_id, terms, is_urgent_only) returns offered {
    offered.placements == (result?.placements else []) and offered.length == (result?.length else 0)
  }

  // With a code, it never gets another layout, or comes back empty.
  claim if succeeds and code is not none {
    result is some(claimed) and offering.code_of(old state, roll_id, claimed.placements) == code
  }

  // If it's refused, or has no work, it takes nothing.
  claim if fails { identical(state, old state) }
  claim if succeeds and result is none { identical(state, old state) }
  claim if succeeds and (old state).is_valid() {
    state.is_valid() and checks.moves_are_explained(old state, state)
  }

  // It's refused only for a roll that's unknown, retired or used up, or a code that isn't that of
  // the layout on offer.
  claim if code is none {
    fails
      == not ((old state).rolls.row(roll_id) is some(roll)
        and not roll.is_retired
        and roll.used < roll.length)
  }

  claim if offering.offer(old state, roll_id, terms, is_urgent_only) returns offered
      and offering.code_of(old state, roll_id, offered.placements) returns its_code {
    succeeds == (code is none or code == its_code)
  }

  // All that could panic is the store's checks of its own tables and indexes.
  claim never panics except [
    store.panic_index_is_not_built,
    store.RawIndexes.check_has_all_entries,
    store.panic_row_is_left_out,
    store.panic_too_many_rows,
    store.panic_missing_row,
    store.panic_key_has_wrong_type,
  ]

  offer = offering.offer(state, roll_id, terms, is_urgent_only)
  if code is not none and offering.code_of(state, roll_id, offer.placements) != code {
    fail error.conflict("this claim wouldn't give the layout that was shown", code: "changed")
  }

  if offer.placements.is_empty() { return none }

  hand_out(edit state, offer.roll, offer.placements, ticket.layout_id)
  layout = Layout {
    roll: roll_id,
    length: offer.length,
    placements: offer.placements,
    claimed_by: ticket.operator,
    claimed_at: ticket.now,
  }

  state.layouts.insert(ticket.layout_id, layout)
  state.rolls.put(roll_id, Roll { ..offer.roll, used: offer.roll.used + layout.length })
  proof checks.explain_moves(old state, state)
  layout
}

// Whether every piece that isn't one of these is just as it was.
pub spec fn changes_only(state: State, earlier: State, placements: [Placement]) -> Bool {
  state.has_same_orders(earlier) and every id: PieceId {
    is_placed(placements, id) or state.piece(id) == earlier.piece(id)
  }
}

fn hand_out(edit state: State, roll: Roll, placements: [Placement], layout_id: Str) {
  proved require placements.all_distinct(placed => placed.id)
  proved require every placed in placements { is_wanted(state, roll, placed.id, placed.spot.shape) }
  claim identical(state, State { ..old state, signs: state.signs })
  claim state.has_same_orders(old state)
  claim every placed in placements {
    state.piece(placed.id)?.progress
      == some(:claimed(Source { layout: layout_id, batch: roll.batch }))
  }

  claim every id: PieceId {
    is_placed(placements, id) or state.piece(id) == (old state).piece(id)
  }

  source = Source { layout: layout_id, batch: roll.batch }
  for at, placed in placements {
    invariant every i in 0..at {
      state.piece(placements[i].id)?.progress == some(:claimed(source))
    }

    invariant every i in at..placements.size {
      is_wanted(state, roll, placements[i].id, placements[i].spot.shape)
    }

    // allow(slow-guard): it only looks at one sign's pieces.
    is_found = state.signs.update(placed.id.sign, sign => sign.hand_out(placed.id.piece, source))
    if not is_found { panic("a placed piece has a sign") }
  }
}

// Closes a layout. Its spoiled pieces rejoin the queue, and the others count as cut.
pub fn finish(edit state: State, layout_id: Str, report: Report) -> Layout {
  // A report is refused only if its layout isn't open, or it spoils a piece that isn't on it.
  claim fails
    == not ((old state).layouts.row(layout_id) is some(was)
      and was.report is none
      and every id in report.spoiled { is_placed(was.placements, id) })

  // The pieces that it names wait again, the layout's others are cut, and no more change.
  claim if succeeds {
    state.layouts.row(layout_id) == some(result)
      and result.report is some(filed)
      and (every id: PieceId { filed.spoiled.has(id) == report.spoiled.has(id) })
      and state.agrees_with(layout_id, result)
      and changes_only(state, old state, result.placements)
  }

  claim if succeeds and (old state).is_valid() {
    state.is_valid() and checks.moves_are_explained(old state, state)
  }

  var layout = error.found(state.layouts.get(layout_id))
  if layout.report is not none {
    fail error.conflict("that layout is finished", code: "finished")
  }

  spoiled = Set.of(report.spoiled)
  if not layout.piece_ids().has_all(spoiled) {
    fail error.with_field(error.bad_request("has a piece that isn't on this layout"), "spoiled")
  }

  if not checks.pieces_follow_layout(state, layout_id, layout) {
    panic("an open layout has its pieces")
  }

  take_back(edit state, layout.placements, spoiled, report.at)
  layout.report = Report { ..report, spoiled: spoiled.keys() }
  state.layouts.put(layout_id, layout)
  prove if (old state).is_valid() { checks.moves_are_explained(old state, state) }

  layout
}

// This is only here for its claim, that `finish` doesn't panic in any state that routes can reach.
pub fn finish_in_valid_state(edit state: State, layout_id: Str, report: Report) {
  proved require state.is_valid()
  claim never panics except [store.panic_key_has_wrong_type]

  _ = finish(edit state, layout_id, report)
}

fn take_back(edit state: State, placements: [Placement], spoiled: Set<PieceId>, now: Moment) {
  proved require placements.all_distinct(placed => placed.id)
  proved require every placed in placements {
    state.piece(placed.id)?.progress is some(:claimed(_))
  }

  claim identical(state, State { ..old state, signs: state.signs })
  claim changes_only(state, old state, placements)
  claim every placed in placements { is_taken_back(state, old state, placed.id, spoiled) }
  claim never panics except [store.panic_key_has_wrong_type]

  for at, Placement { id, .. } in placements {
    invariant changes_only(state, old state, placements[..at])
    invariant every i in 0..at { is_taken_back(state, old state, placements[i].id, spoiled) }

    prove state.piece(id) == (old state).piece(id)
    is_found = state.signs.update(id.sign, sign => {
      if spoiled.has(id) { sign.spoil(id.piece) } else { sign.mark_cut(id.piece, now) }
    })

    if not is_found { panic("a claimed piece has a sign") }
  }
}

spec fn is_taken_back(state: State, earlier: State, id: PieceId, spoiled: Set<PieceId>) -> Bool {
  state.piece(id) is some(piece)
    and if spoiled.has(id) {
      piece.progress is :waiting
    } else {
      earlier.piece(id)?.progress is some(:claimed(source)) and piece.progress == :cut(source)
    }
}

// Requeues pieces that were reported as cut, given by their numbers.
pub fn spoil_cut(edit state: State, sign_id: Str, numbers: [Size]) -> Sign {
  // It's refused only for an unknown sign, or a piece that isn't cut.
  claim fails
    == not ((old state).signs.row(sign_id) is some(was)
      and every number in numbers { was.pieces.get(number)?.progress is some(:cut(_)) })
  claim if succeeds {
    state.has_same_orders(old state) and every id: PieceId {
      if id.sign == sign_id and numbers.has(id.piece) {
        state.piece(id)?.progress is some(:waiting)
      } else {
        state.piece(id) == (old state).piece(id)
      }
    }
  }

  claim if succeeds and (old state).is_valid() {
    state.is_valid() and checks.moves_are_explained(old state, state)
  }

  var sign = error.found(state.signs.get(sign_id))
  for number in numbers {
    piece =
      error.check_field("pieces", sign.pieces.get(number), "has a piece that isn't this sign's")
    if piece.progress is not :cut(_) {
      fail error.conflict("piece {number} isn't cut", code: "not_cut")
    }
  }

  spec was = sign
  for at, number in numbers {
    invariant every i in 0..sign.pieces.size {
      sign.pieces[i].progress
        == if numbers[..at].has(i) { :waiting } else { was.pieces[i].progress }
    }

    sign.spoil(number)
  }

  state.signs.put(sign_id, sign)
  sign
}
