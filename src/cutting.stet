// Hands work to a cutter, and records how it went. Each function here runs inside one change, so a
// failure saves nothing.
import error
import ./dye_batch { Job }
import ./ganging { PieceId, Placement, Terms, Waiting }
import ./layout { Layout, Report }
import ./sign { Sign, Source }
import ./state { State }
import ./vinyl { Extent, Roll }

// Who is claiming, when, and the id for their layout.
pub data Ticket { layout_id: Text, operator: Text, now: Moment }

// Lays out waiting pieces on a roll, and takes their length off it. Returns none if no piece can go
// on it.
pub fn claim_work(edit state: State, roll_id: Str, terms: Terms, ticket: Ticket) -> Layout? {
  // The layout that's returned is the one that's saved. It fits the roll that was named, which
  // loses exactly its length.
  claim if succeeds and result is some(claimed) {
    state.layouts.row(ticket.layout_id) == some(claimed)
      and (old state).rolls.row(roll_id) is some(was)
      and ganging.fits(was, claimed.placements, claimed.length)
      and state.rolls.row(roll_id) is some(now)
      and now.used == was.used + claimed.length
  }

  roll = state.rolls.get(roll_id) else fail error.not_found("no roll has that id")
  if not roll.is_in_stock() {
    fail error.conflict("that roll is used up or retired", code: "out_of_stock")
  }

  batch = state.rolls.all_with_key(it => it.in_stock, (roll.color, roll.batch)).values()
  gang = ganging.gang(roll, dye_batch.lots_for(jobs_for(state, roll), batch), terms)
  if gang.placements.is_empty() { return none }

  source = Source { layout: ticket.layout_id, batch: roll.batch }
  for placed in gang.placements {
    // allow(slow-guard): it looks at one sign's pieces, and is what keeps their batches unmixed.
    is_found = state.signs.update(placed.id.sign, sign => sign.hand_out(placed.id.piece, source))
    if not is_found { panic("a placed piece has a sign") }
  }

  layout = Layout {
    roll: roll_id,
    length: gang.length,
    placements: gang.placements,
    claimed_by: ticket.operator,
    claimed_at: ticket.now,
  }

  state.layouts.insert(ticket.layout_id, layout)
  state.rolls.put(roll_id, Roll { ..roll, used: roll.used + layout.length })
  layout
}

// Returns the work that may be cut from this roll's color and batch.
fn jobs_for(state: State, roll: Roll) -> List<Job> {
  var jobs = List<Job>()
  for row in state.signs.all_with_key(it => it.waiting_for, roll.color) {
    sign = row.value()
    if not sign.accepts_batch(roll.color, roll.batch) { continue }
    pieces = waiting_pieces(row.key(), sign, roll.color)
    jobs.push(Job { pieces, is_begun: sign.batch_of(roll.color) is not none })
  }

  jobs
}

fn waiting_pieces(sign_id: Str, sign: Sign, color: Str) -> List<Waiting> {
  var waiting = List<Waiting>()
  for index, piece in sign.pieces {
    if piece.color != color or piece.progress is not :waiting { continue }
    waiting.push(Waiting {
      id: PieceId { sign: sign_id, piece: index },
      due: piece.due,
      shape: piece.shape,
    })
  }

  waiting
}

// Returns the colors in which no batch that the sign may use looks enough for its waiting pieces.
pub fn colors_short_of_vinyl(state: State, sign_id: Str, sign: Sign) -> List<Text> {
  sign.colors_waiting().keys().filter(color => {
    shapes = waiting_pieces(sign_id, sign, color).map(piece => piece.shape)
    rolls = state.rolls.all_by(it => it.in_stock).under(color).values()
    not rolls.group_by(roll => copy roll.batch).any((batch, its_rolls) => {
      sign.accepts_batch(color, batch) and dye_batch.covers(its_rolls, shapes)
    })
  })
}

// Closes a layout. Its spoiled pieces rejoin the queue, and the others count as cut.
pub fn finish(edit state: State, layout_id: Str, report: Report) -> Layout {
  var layout = error.found(state.layouts.get(layout_id))
  if layout.report is not none {
    fail error.conflict("that layout is finished", code: "finished")
  }

  spoiled = Set.of(report.spoiled)
  if not layout.piece_ids().has_all(spoiled) {
    fail error.with_field(error.bad_request("has a piece that isn't on this layout"), "spoiled")
  }

  for Placement { id, .. } in layout.placements {
    is_found = state.signs.update(id.sign, sign => {
      if spoiled.has(id) { sign.spoil(id.piece) } else { sign.mark_cut(id.piece, report.at) }
    })

    if not is_found { panic("a claimed piece has a sign") }
  }

  layout.report = Report { ..report, spoiled: spoiled.keys() }
  state.layouts.put(layout_id, layout)
  layout
}
