// Runs generated days in the shop, and checks every reply against books that are kept here, from
// the spec's words and with none of the server's code.
import json { Json }
import server/scenarios { Reply, TestClient, kill, start }
import ./scenes { claim_on, enter_sign, manager, piece, report_on, roll, stock, with_server }

type Hundreds = Int where 1 <= it <= 7
type Day = Int where 1 <= it <= 4
data Order { width: Hundreds, length: Hundreds, is_blue: Bool, day: Day, is_directional: Bool }
type Orders = List<Order> where 1 <= it.size <= 4

table Vinyl | color: Str | batch: Str | width: Int | margin: Int | length: Int {
  red_end   | "red"      | "A"        | 620        | 10          | 700
  red_wide  | "red"      | "A"        | 750        | 25          | 2000
  red_other | "red"      | "B"        | 700        | 0           | 3000
  blue      | "blue"     | "A"        | 620        | 10          | 3000
}

// `spoils` has a bit for each of a layout's first pieces.
type Action = enter(Orders) | claim_work(Vinyl) | finish_oldest(spoils: u8) | ruin(u8) | crash
type Actions = List<Action> where it.size <= 24

type Status = waiting | claimed | cut
data Entry { sign: Text, number: Int, order: Order, status: Status = :waiting, batch: Text = "" }

fn Order.color(self) -> Str {
  if @is_blue { "blue" } else { "red" }
}

type Books {
  entries: List<Entry> = [],
  open: List<Reply> = [],
  remaining: List<Int> = Vinyl.all.map(vinyl => vinyl.length),
}

data Placed is Json { sign: Text, piece: Int, x_mm: Int, y_mm: Int, rotated: Bool }
data Claimed is Json { length_mm: Int, placements: List<Placed> }

fn Books.position(self, placed: Placed) -> Int {
  @entries.find_where(entry => entry.sign == placed.sign and entry.number == placed.piece)
    else panic("a layout has a piece that nobody ordered")
}

fn Books.enter(edit self, client: TestClient, orders: Orders) {
  pieces =
    orders.map(it => piece(it.width * 100, it.length * 100, it.color(), it.day, it.is_directional))
  sign = enter_sign(client, pieces)
  for number, order in orders { @entries.push(Entry { sign, number, order }) }
}

fn Books.claim_work(edit self, client: TestClient, vinyl: Vinyl) {
  reply = claim_on(client, vinyl.name)
  if @remaining[Int(vinyl)] == 0 {
    expect reply.status() == 409
    return
  }

  if reply.status() == 204 {
    // A sign's last waiting piece in a color can't strand the others, so nothing holds it back.
    for entry in @entries {
      is_last =
        @kin(entry).count(other => other.status is :waiting) == 1 and entry.status is :waiting
      suits = entry.order.color() == vinyl.color
        and @kin(entry).all(other => other.status is :waiting or other.batch == vinyl.batch)
      fits = entry.order.width * 100 <= vinyl.width - 2 * vinyl.margin
        and entry.order.length * 100 <= @remaining[Int(vinyl)]
      expect not (is_last and suits and fits)
    }

    return
  }

  layout = json.decode<Claimed>(reply.body)

  // Every size is in hundreds, and so every position.
  var squares = Set<(Int, Int)>(), farthest = 0
  for placed in layout.placements {
    edit entry = @entries[@position(placed)]
    Order { width, length, is_directional, .. } = entry.order
    expect entry.status is :waiting and entry.order.color() == vinyl.color
    expect not (is_directional and placed.rotated)
    entry.status = :claimed
    entry.batch = vinyl.batch

    (across, along) = if placed.rotated { (length, width) } else { (width, length) }
    expect vinyl.margin <= placed.x_mm and placed.x_mm + across * 100 <= vinyl.width - vinyl.margin
    expect (placed.x_mm - vinyl.margin) % 100 == 0 and placed.y_mm % 100 == 0 and placed.y_mm >= 0
    for i in 0..across {
      for j in 0..along {
        expect squares.add((placed.x_mm + i * 100, placed.y_mm + j * 100))
      }
    }

    farthest = max(farthest, placed.y_mm + along * 100)
  }

  expect layout.length_mm == farthest and 0 < farthest <= @remaining[Int(vinyl)]
  @remaining[Int(vinyl)] -= farthest
  @open.push(reply)
}

// Returns the pieces of the same sign and color, including this one.
fn Books.kin(self, entry: Entry) -> List<Entry> {
  @entries.filter(other => other.sign == entry.sign and other.order.is_blue == entry.order.is_blue)
}

fn Books.finish_oldest(edit self, client: TestClient, spoils: u8) {
  if @open.is_empty() { return }
  reply = @open.remove(0)
  var spoiled = List<(Text, Int)>()
  for i, placed in json.decode<Claimed>(reply.body).placements {
    is_spoiled = i < 8 and ((Int(spoils) >> i) & 1) == 1
    if is_spoiled { spoiled.push((placed.sign, placed.piece)) }
    @entries[@position(placed)].status = if is_spoiled { :waiting } else { :cut }
  }

  expect report_on(client, reply, spoiled).status() == 200
}

fn Books.ruin(edit self, client: TestClient, choice: u8) {
  if @entries.is_empty() { return }
  edit entry = @entries[Int(choice) % @entries.size]
  reply = client.post("/signs/{entry.sign}/spoil", "\{\"pieces\":[{entry.number}]}")
  expect reply.status() == if entry.status is :cut { 200 } else { 409 }
  if entry.status is :cut { entry.status = :waiting }
}

fn Books.audit(self, client: TestClient) {
  for vinyl in Vinyl.all {
    expect client.get("/rolls/{vinyl.name}").int_at("remaining_mm") == @remaining[Int(vinyl)]
  }

  for sign, entries in @entries.group_by(entry => copy entry.sign) {
    shown = client.get("/signs/{sign}")
    expect (shown.text_at("status") == "released") == entries.all(entry => entry.status is :cut)
    for entry in entries {
      expect shown.text_at("pieces.{entry.number}.status") == entry.status.name
      if entry.status is :waiting { continue }
      expect @kin(entry).all(other => other.status is :waiting or other.batch == entry.batch)
    }
  }
}

test "the server agrees with the shop's own books" (first: Orders, actions: Actions)
    with scenarios {
  set_time_limit(2m)
  with_server(() => {
    meg = manager()
    stock(
      meg,
      Vinyl.all.map(it => roll(it.name, it.color, it.batch, it.width, it.margin, it.length)),
    )
    var books = Books {}
    books.enter(meg, first)
    for action in actions {
      match action {
        :enter(orders) => books.enter(meg, orders)
        :claim_work(vinyl) => books.claim_work(meg, vinyl)
        :finish_oldest(spoils) => books.finish_oldest(meg, spoils)
        :ruin(choice) => books.ruin(meg, choice)
        :crash => {
          kill()
          start([])
        }
      }

      books.audit(meg)
    }
  })
}
