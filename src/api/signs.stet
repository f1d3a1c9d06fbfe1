// The routes for signs and their pieces.
import error
import json { Json }
import time { Date }
import server/http { Created, Reply, Request, Response, SignedIn }
import server/verbs { Verbs }
import ./paging { PageSize }
import /src/access { Operator, Sales }
import /src/cutting
import /src/ganging { PieceId }
import /src/planning
import /src/resizing
import /src/sheet { Shape }
import /src/sign { Piece, Sign, max_pieces }
import /src/state { State, database }
import /src/vinyl { Extent, Name }

// A claim weighs every piece that's waiting while other changes wait, so their number is limited.
const max_open_pieces = 20_000

pub fn add_routes(edit router: http.Router<Text>) {
  router.write("POST /signs", enter)
  router.read("GET /signs", list)
  router.read("GET /signs/:id", show)
  router.write("DELETE /signs/:id", withdraw)
  router.write("POST /signs/:id/resize", resize)
  router.write("POST /signs/:id/spoil", spoil)
}

type Status = open | released
type PieceStatus = waiting | claimed | cut

data PieceView is Json {
  piece: Int,
  label: Text,
  color: Text,
  due: Date,
  width_mm: Int,
  length_mm: Int,
  directional: Bool,
  status: PieceStatus,
  layout: Text?,
  batch: Text?,
}

data SignView is Json {
  id: Text,
  title: Text,
  due: Date,
  status: Status,
  released_at: Moment?,
  piece_count: Int,
  cut_count: Int,
  // Lists leave these two out.
  short_of_vinyl: List<Text>? = none,
  pieces: List<PieceView>? = none,
}

fn summary(id: Str, sign: Sign) -> SignView {
  SignView {
    id,
    title: sign.title,
    due: sign.due(),
    status: if sign.released_at is none { :open } else { :released },
    released_at: sign.released_at,
    piece_count: sign.pieces.size,
    cut_count: sign.pieces.count(piece => piece.progress is :cut(_)),
  }
}

fn view(state: State, id: Str, sign: Sign) -> SignView {
  var pieces = List<PieceView>()
  for index, piece in sign.pieces {
    pieces.push(PieceView {
      piece: index,
      label: piece.label,
      color: piece.color,
      due: piece.due,
      width_mm: piece.shape.width,
      length_mm: piece.shape.length,
      directional: piece.shape.is_directional,
      status: match piece.progress {
        :waiting => :waiting
        :claimed(_) => :claimed
        :cut(_) => :cut
      },
      layout: piece.source()?.layout,
      batch: piece.source()?.batch,
    })
  }

  short_of_vinyl = planning.colors_short_of_vinyl(state, id, sign)
  SignView { ..summary(id, sign), short_of_vinyl, pieces }
}

type Label = Text where it.size <= 200

data NewPiece is Json {
  label: Label = "",
  color: Name,
  due: Date,
  width_mm: Extent,
  length_mm: Extent,
  directional: Bool = false,
}

type NewPieces = List<NewPiece> where 1 <= it.size <= max_pieces
data NewSign is Json { title: Name, pieces: NewPieces }

fn NewPiece.to_piece(self) -> Piece {
  shape = Shape { width: @width_mm, length: @length_mm, is_directional: @directional }
  Piece { label: @label, color: vinyl.color_named(@color), due: @due, shape }
}

fn enter(sales: Sales, request: Request, new: NewSign) -> Response {
  pieces = new.pieces.map(piece => piece.to_piece())
  database.write(request, sales.caller, (state, tx) => {
    sign = Sign(new.title, pieces)
    if state.open_piece_count() + sign.pieces.size > max_open_pieces {
      fail error.conflict("open signs may have {max_open_pieces} pieces in all", code: "queue_full")
    }

    id = tx.new_id()
    state.signs.insert(id, sign)
    Created(view(state, id, sign)).respond()
  })
}

fn show(_: SignedIn<Text>, request: Request, id: Str) -> SignView {
  database.read(request, state => view(state, id, error.found(state.signs.get(id))))
}

data Wanted is http.Query { status: Status = :open, from: Text = "", limit: PageSize = 50 }
data SignList is Json { signs: List<SignView>, next: Text? }

// Open signs come with the earliest due first, and released ones with the latest release first.
fn list(_: SignedIn<Text>, request: Request, wanted: Wanted) -> SignList {
  database.read(request, state => {
    page = match wanted.status {
      :open => state.signs
        .all_by(it => it.open)
        .page(wanted.from, wanted.limit, (id, sign) => some(summary(id, sign)))
      :released => state.signs
        .all_by(it => it.released)
        .reversed()
        .page(wanted.from, wanted.limit, (id, sign) => some(summary(id, sign)))
    }

    SignList { signs: page.items, next: page.next }
  })
}

fn withdraw(sales: Sales, request: Request, id: Str) -> Response {
  database.write(request, sales.caller, (state, _) => {
    if error.found(state.signs.get(id)).pieces.any(piece => piece.progress is :claimed(_)) {
      fail error.conflict("some of its pieces are on an open layout", code: "being_cut")
    }

    state.signs.remove(id)
    http.empty(204)
  })
}

data NewSize is Json { piece: Size, width_mm: Extent, length_mm: Extent }

fn resize(sales: Sales, request: Request, id: Str, new: NewSize) -> Response {
  piece = PieceId { sign: id, piece: new.piece }
  database.write(request, sales.caller, (state, _) => {
    sign = resizing.resize(edit state, piece, new.width_mm, new.length_mm)
    http.json_of(200, view(state, id, sign))
  })
}

data Spoiled is Json { pieces: List<Size> }

// This is for pieces that were reported as cut, and were ruined later, as in weeding or assembly.
fn spoil(operator: Operator, request: Request, id: Str, spoiled: Spoiled) -> Response {
  database.write(request, operator.caller, (state, _) => {
    sign = cutting.spoil_cut(edit state, id, spoiled.pieces)
    http.json_of(200, view(state, id, sign))
  })
}
