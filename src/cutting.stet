// Hands work to a cutter, and records how it went. Each function here runs inside one change, so a
// failure saves nothing.
import error
import server/store
import ./ganging { PieceId, Placement, Terms, is_placed }
import ./layout { Layout, Report }
import ./planning { is_wanted }
import ./sign { Sign, Source }
import ./state { State }
import ./vinyl { Extent, Roll }

// Who is claiming, when, and the id for their layout.
pub data Ticket { layout_id: Text, operator: Text, now: Moment }

// Lays out waiting pieces on a roll, and takes their length off it. Returns none if no piece can go
// on it.
pub fn claim_work(edit state: State, roll_id: Str, terms: Terms, ticket: Ticket) -> Layout? {
  require not state.layouts.has(ticket.layout_id)

  // The layout that's returned is the one that's saved. It fits the roll that was named, which
  // loses exactly its length.
  claim if succeeds and result is some(claimed) {
    state.layouts.row(ticket.layout_id) == some(claimed)
      and (old state).rolls.row(roll_id) is some(was)
      and ganging.fits(was, claimed.placements, claimed.length)
      and state.rolls.row(roll_id) is some(now)
      and now.used == was.used + claimed.length
  }

  // Each placement is a different waiting piece, with the shape that was ordered, which this roll's
  // color and batch may be used for.
  claim if succeeds and result is some(claimed) {
    (old state).rolls.row(roll_id) is some(roll)
      and claimed.placements.all_distinct(placed => placed.id)
      and every placed in claimed.placements {
        is_wanted(old state, roll, placed.id, placed.spot.shape)
      }
  }

  // It's refused only for a roll that's unknown, retired or used up. All that could panic is the
  // store's checks of its own tables and indexes.
  claim fails
    == not ((old state).rolls.row(roll_id) is some(roll)
      and not roll.is_retired
      and roll.used < roll.length)
  claim never panics except [
    store.panic_index_is_not_built,
    store.RawIndexes.check_has_all_entries,
    store.panic_row_is_left_out,
    store.panic_too_many_rows,
    store.panic_missing_row,
    store.panic_key_has_wrong_type,
  ]

  roll = state.rolls.get(roll_id) else fail error.not_found("no roll has that id")
  if not roll.is_in_stock() {
    fail error.conflict("that roll is used up or retired", code: "out_of_stock")
  }

  gang = planning.plan(state, roll, terms)
  if gang.placements.is_empty() { return none }

  hand_out(edit state, roll, gang.placements, ticket.layout_id)
  layout = Layout {
    roll: roll_id,
    length: gang.length,
    placements: gang.placements,
    claimed_by: ticket.operator,
    claimed_at: ticket.now,
  }

  state.layouts.insert(ticket.layout_id, layout)
  state.rolls.put(roll_id, Roll { ..roll, used: roll.used + layout.length })
  layout
}

// Whether the signs differ from the earlier ones in nothing but their pieces' progress.
pub spec fn has_same_orders(state: State, earlier: State) -> Bool {
  every id: Text {
    match (state.signs.row(id), earlier.signs.row(id)) {
      (some(sign), some(was)) => sign.is_same_order(was)
      (none, none) => true
      _ => false
    }
  }
}

fn hand_out(edit state: State, roll: Roll, placements: [Placement], layout_id: Str) {
  proved require placements.all_distinct(placed => placed.id)
  proved require every placed in placements { is_wanted(state, roll, placed.id, placed.spot.shape) }
  claim identical(state, State { ..old state, signs: state.signs })
  claim has_same_orders(state, old state)
  claim every placed in placements {
    state.piece(placed.id)?.progress
      == some(:claimed(Source { layout: layout_id, batch: roll.batch }))
  }

  claim every id: PieceId {
    is_placed(placements, id) or state.piece(id) == (old state).piece(id)
  }

  source = Source { layout: layout_id, batch: roll.batch }
  for at, placed in placements {
    invariant has_same_orders(state, old state)
    invariant every i in 0..at {
      state.piece(placements[i].id)?.progress == some(:claimed(source))
    }

    invariant every id: PieceId {
      is_placed(placements[..at], id) or state.piece(id) == (old state).piece(id)
    }

    invariant every i in at..placements.size {
      is_wanted(state, roll, placements[i].id, placements[i].spot.shape)
    }

    // allow(slow-guard): it looks at one sign's pieces, and is what keeps their batches unmixed.
    is_found = state.signs.update(placed.id.sign, sign => sign.hand_out(placed.id.piece, source))
    if not is_found { panic("a placed piece has a sign") }
  }
}

// Closes a layout. Its spoiled pieces rejoin the queue, and the others count as cut.
pub fn finish(edit state: State, layout_id: Str, report: Report) -> Layout {
  var layout = error.found(state.layouts.get(layout_id))
  if layout.report is not none {
    fail error.conflict("that layout is finished", code: "finished")
  }

  spoiled = Set.of(report.spoiled)
  if not layout.piece_ids().has_all(spoiled) {
    fail error.with_field(error.bad_request("has a piece that isn't on this layout"), "spoiled")
  }

  for Placement { id, .. } in layout.placements {
    is_found = state.signs.update(id.sign, sign => {
      if spoiled.has(id) { sign.spoil(id.piece) } else { sign.mark_cut(id.piece, report.at) }
    })

    if not is_found { panic("a claimed piece has a sign") }
  }

  layout.report = Report { ..report, spoiled: spoiled.keys() }
  state.layouts.put(layout_id, layout)
  layout
}
