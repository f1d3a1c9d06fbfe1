// The stored data, and the rules that every change to it follows.
import time { Date }
import server/saved_state { Tx }
import server/store
import ./ganging { PieceId }
import ./layout { Layout, Report }
import ./rules as checks
import ./sign { Piece, Progress, Sign, Source }
import ./vinyl { Roll }

// `in_stock` finds the rolls that can still be cut, by color and batch.
pub data RollIndexes { in_stock: store.Index<(Text, Text)> }

pub RollIndexes is store.Indexes<Text, Roll> {
  fn add_keys(edit self, _id: Text, roll: Roll) {
    if roll.is_in_stock() { @in_stock.add((roll.color, roll.batch)) }
  }
}

// `open` finds a sign by its due date until it's released, and `released` by when it was.
pub data SignIndexes {
  open: store.Index<Date>,
  released: store.Index<Moment>,
  waiting_for: store.Index<Text>,  // each color that it has a waiting piece in
  open_pieces: store.Index<Text>,  // only a total, under ""
}

pub SignIndexes is store.Indexes<Text, Sign> {
  fn add_keys(edit self, _id: Text, sign: Sign) {
    claim every color: Text {
      @waiting_for.has(color) == ((old @waiting_for).has(color) or sign.is_waiting_for(color))
    }

    if sign.released_at is some(time) { return @released.add(time) }

    @open.add(sign.due())
    @open_pieces.add_amount("", sign.pieces.size)
    for color in sign.colors_waiting() { @waiting_for.add(color) }
  }
}

// `open` finds a layout that isn't finished, by when it was claimed.
pub data LayoutIndexes { open: store.Index<Moment> }

pub LayoutIndexes is store.Indexes<Text, Layout> {
  fn add_keys(edit self, _id: Text, layout: Layout) {
    if layout.report is none { @open.add(layout.claimed_at) }
  }
}

pub type State {
  pub rolls: store.Table<Text, Roll, store.InMemory, RollIndexes> = store.Table(),
  pub signs: store.Table<Text, Sign, store.InMemory, SignIndexes> = store.Table(),
  pub layouts: store.Table<Text, Layout, store.InMemory, LayoutIndexes> = store.Table(),
}

pub State is store.Tables

pub const database = saved_state.Database<State>.new()

// How claims look a piece up.
pub spec fn State.piece(self, id: PieceId) -> Piece? {
  sign = try @signs.row(id.sign)
  if id.piece < sign.pieces.size { sign.pieces[id.piece] } else { none }
}

// Whether the same signs have the same pieces, whatever their progress.
pub spec fn State.has_same_orders(self, earlier: State) -> Bool {
  every id: Text {
    match (@signs.row(id), earlier.signs.row(id)) {
      (some(sign), some(was)) => sign.has_same_pieces(was)
      (none, none) => true
      _ => false
    }
  }
}

// The signs and the open layouts agree on which pieces are being cut. So no piece is on two open
// layouts, and none is left claimed with no layout to finish it.
pub spec fn State.is_valid(self) -> Bool {
  (every id: Text {
    @layouts.row(id) is not some(layout) or layout.report is not none or @agrees_with(id, layout)
  })
    and every id: PieceId {
      @piece(id)?.progress is not some(:claimed(source)) or @is_on_open_layout(id, source.layout)
    }
}

pub proof fn new_state_is_valid() { claim State {}.is_valid() }

// Each placement is a different piece, with the shape that it has now and in the roll's color, and
// its sign says what the layout does of it.
pub spec fn State.agrees_with(self, layout_id: Str, layout: Layout) -> Bool {
  @rolls.row(layout.roll) is some(roll)
    and layout.placements.all_distinct(placed => placed.id)
    and every placed in layout.placements {
      @piece(placed.id) is some(piece)
        and piece.shape == placed.spot.shape
        and piece.color == roll.color
        and piece.progress == progress_under(layout.report, placed.id, Source {
          layout: layout_id,
          batch: roll.batch,
        })
    }
}

spec fn progress_under(report: Report?, id: PieceId, source: Source) -> Progress {
  match report {
    none => :claimed(source)
    some(filed) => if filed.spoiled.has(id) { :waiting } else { :cut(source) }
  }
}

pub spec fn State.is_on_open_layout(self, id: PieceId, layout_id: Str) -> Bool {
  @layouts.row(layout_id) is some(layout)
    and layout.report is none
    and ganging.is_placed(layout.placements, id)
}

// Counts all the pieces of the signs that aren't released.
pub fn State.open_piece_count(self) -> Int { @signs.sum_by(it => it.open_pieces, "") }

pub State is saved_state.Stored {
  keeps_members = true

  // This runs after every change, whichever route made it. If a rule is broken, nothing is saved.
  fn rules(before: State, after: State, edit tx: Tx) {
    // A new table won't compile until it's listed here.
    State { rolls, signs, layouts } = after

    same_vinyl = rolls.all_changes(before.rolls, (_, was, now) => checks.is_same_vinyl(was, now))
    kept_same_vinyl = tx.keeps_rule("a roll stays the same vinyl", same_vinyl)
    proved require kept_same_vinyl

    stays_retired = rolls.all_changes(before.rolls, (_, was, now) => {
      was is not some(roll) or not roll.is_retired or now == was
    })

    kept_stays_retired = tx.keeps_rule("a retired roll stays as it is", stays_retired)
    proved require kept_stays_retired

    lengths_add_up = layouts.totals_match(
      before.layouts,
      key: layout => layout.roll,
      amount: layout => layout.length,
      totals: rolls,
      totals_before: before.rolls,
      total: roll => roll.used,
    )
    kept_lengths_add_up = tx.keeps_rule("a roll loses just its layouts' lengths", lengths_add_up)
    proved require kept_lengths_add_up

    finished_once =
      layouts.all_changes(before.layouts, (_, was, now) => checks.is_finished_once(was, now))
    kept_finished_once =
      tx.keeps_rule("a layout is kept as it was claimed, and finished once", finished_once)
    proved require kept_finished_once

    pieces_follow = layouts.all_changes(before.layouts, (id, _, now) => {
      now is not some(layout) or checks.pieces_follow_layout(after, id, layout)
    })

    tx.guard_rule("a layout's pieces follow it", pieces_follow)

    accounted_for = signs.all_changes(
      before.signs,
      (id, was, now) => checks.layouts_account_for(after, id, was, now),
    )
    tx.guard_rule("no piece is lost or handed out twice", accounted_for)

    // A layout is kept as it was claimed, so only a new one has to be measured.
    new_ones_fit = layouts.all_changes(before.layouts, (_, was, now) => {
      was is not none or now is not some(layout) or checks.fits_its_roll(before, layout)
    })

    kept_new_ones_fit = tx.keeps_rule("a layout fits its roll", new_ones_fit)
    proved require kept_new_ones_fit

    // The two guards above never refuse a route's change, since every change leaves a valid state.
    if not tx.skips_proof {
      proved require if before.is_valid() { after.is_valid() }
      proved require if before.is_valid() { pieces_follow }
      proved require if before.is_valid() { accounted_for }
    }
  }
}
