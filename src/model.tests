// Runs generated days in the shop, and checks every reply against books that are kept here, from
// the spec's words and with none of the server's code.
import json { Json }
import random
import server/scenarios { Reply, TestClient, kill, start, wait }
import ./dates { march }
import ./scenes { enter_sign, manager, piece, report_on, resize, roll, stock, with_server }

// Sizes are near whole hundreds, so that pieces often just fit, or miss by a millimeter.
type Hundreds = Int where 1 <= it <= 7

table Nudge | mm: Int {
  exact     | 0
  over      | 1
  under     | -1
  odd       | -37
}

data Span { hundreds: Hundreds, nudge: Nudge }

fn Span.mm(self) -> Int { @hundreds * 100 + @nudge.mm }

type Day = Int where 1 <= it <= 6
data Order { width: Span, length: Span, is_blue: Bool, day: Day, is_directional: Bool }
type Orders = List<Order> where 1 <= it.size <= 4

table Vinyl | color: Str | batch: Str | width: Int | margin: Int | length: Int {
  red_end   | "red"      | "A"        | 620        | 10          | 700
  red_wide  | "red"      | "A"        | 750        | 25          | 2000
  red_other | "red"      | "B"        | 700        | 0           | 3000
  blue      | "blue"     | "A"        | 620        | 10          | 3000
  red_full  | "red"      | "C"        | 715        | 7           | 50_000
}

data Ask { vinyl: Vinyl, through: Day?, most: Span?, is_urgent_only: Bool = false }

// `spoils` has a bit for each of a layout's first pieces. Any other u8 picks a piece.
type Action =
  | enter(Orders)
  | claim_work(Ask)
  | look(Ask)
  | claim_shown
  | finish_oldest(spoils: u8)
  | ruin(u8)
  | resize(choice: u8, width: Span, length: Span)
  | withdraw(u8)
  | retire(Vinyl)
  | next_day
  | crash

type Actions = List<Action> where it.size <= 24

type Status = waiting | claimed | cut
data Entry { sign: Text, number: Int, order: Order, status: Status = :waiting, batch: Text = "" }

fn Order.color(self) -> Str {
  if @is_blue { "blue" } else { "red" }
}

// The ways that it may lie, as its sizes across and along.
fn Order.turns(self) -> List<(Int, Int)> {
  (width, length) = (@width.mm(), @length.mm())
  if @is_directional { [(width, length)] } else { [(width, length), (length, width)] }
}

fn Order.longest_side(self) -> Int { max(@width.mm(), @length.mm()) }

// A piece as it lies on a layout, and the day that it counts as due.
data Patch { x: Int, y: Int, right: Int, end: Int, day: Int }

fn Patch.overlaps(self, other: Patch) -> Bool {
  @x < other.right and other.x < @right and @y < other.end and other.y < @end
}

// A piece that fits anywhere can be slid left and back until it touches a margin or other pieces.
fn has_room(order: Order, vinyl: Vinyl, length: Int, taken: [Patch] = []) -> Bool {
  for (across, along) in order.turns() {
    for x in taken.map(it => it.right) + [vinyl.margin] {
      for y in taken.map(it => it.end) + [0] {
        patch = Patch { x, y, right: x + across, end: y + along, day: order.day }
        is_inside = patch.right <= vinyl.width - vinyl.margin and patch.end <= length
        if is_inside and not taken.any(it => it.overlaps(patch)) { return true }
      }
    }
  }

  false
}

type Books {
  today: Int = 1,
  entries: List<Entry> = [],
  withdrawn: List<Text> = [],
  open: List<Reply> = [],
  claimed: List<Reply> = [],  // every layout, open or not
  remaining: List<Int> = Vinyl.all.map(vinyl => vinyl.length),
  retired: List<Vinyl> = [],
  last_look: (Ask, Preview)? = none,
}

data Placed is Json {
  sign: Text,
  piece: Int,
  x_mm: Int,
  y_mm: Int,
  width_mm: Int,
  length_mm: Int,
  rotated: Bool,
}

data Claimed is Json { length_mm: Int, placements: List<Placed> }
data LeftOut is Json { sign: Text, due: Text, reason: Text }

data Preview is Json {
  length_mm: Int,
  placements: List<Placed>,
  code: Text?,
  left_out: List<LeftOut>,
  left_out_count: Int,
}

fn Books.position(self, placed: Placed) -> Int {
  @entries.find_where(entry => entry.sign == placed.sign and entry.number == placed.piece)
    else panic("a layout has a piece that nobody ordered")
}

fn Books.enter(edit self, client: TestClient, orders: Orders) {
  pieces =
    orders.map(it => piece(it.width.mm(), it.length.mm(), it.color(), it.day, it.is_directional))
  sign = enter_sign(client, pieces)
  for number, order in orders { @entries.push(Entry { sign, number, order }) }
}

fn Books.left_on(self, vinyl: Vinyl) -> Int {
  if @retired.has(vinyl) { 0 } else { @remaining[Int(vinyl)] }
}

fn Books.suits(self, entry: Entry, vinyl: Vinyl) -> Bool {
  entry.status is :waiting
    and entry.order.color() == vinyl.color
    and @kin(entry).all(other => other.status is :waiting or other.batch == vinyl.batch)
}

// It leaves out a roll that's `loaded`.
fn batch_of(vinyl: Vinyl, loaded: Vinyl?) -> List<Vinyl> {
  Vinyl.all.filter(it => it.color == vinyl.color and it.batch == vinyl.batch and loaded != it)
}

// The books don't repeat the server's estimate, and judge only where the answer is plain. There's
// plenty if one roll is wide enough for `job`, and long enough for all of `queue` in single file.
fn Books.has_plenty(
  self,
  vinyl: Vinyl,
  job: [Entry],
  queue: [Entry],
  loaded: Vinyl? = none,
) -> Bool {
  batch_of(vinyl, loaded).any(it => {
    queue.sum(entry => entry.order.longest_side()) <= @left_on(it)
      and job.all(entry => has_room(entry.order, it, @left_on(it)))
  })
}

// There's too little if a piece fits none of a batch's rolls, or their area is too small.
fn Books.has_too_little(self, vinyl: Vinyl, job: [Entry], loaded: Vinyl? = none) -> Bool {
  rolls = batch_of(vinyl, loaded)
  job.any(entry => not rolls.any(it => has_room(entry.order, it, @left_on(it))))
    or job.sum(entry => entry.order.width.mm() * entry.order.length.mm())
      > rolls.sum(it => (it.width - 2 * it.margin) * @left_on(it))
}

// Whether nothing keeps a piece together with the rest of its sign's color.
fn Books.goes_alone(self, entry: Entry, vinyl: Vinyl) -> Bool {
  kin = @kin(entry)
  kin.size == 1
    or kin.any(other => other.status is not :waiting)
    or @has_plenty(vinyl, kin, @entries.filter(other => @suits(other, vinyl)))
}

// Returns the waiting pieces of the signs that are begun on a roll's batch.
fn Books.begun_on(self, vinyl: Vinyl) -> List<Entry> {
  @entries.filter(it => @suits(it, vinyl) and @kin(it).any(other => other.status is not :waiting))
}

// Returns the other rolls that a new sign's piece could be left for. A begun sign has none.
fn Books.elsewhere(self, entry: Entry, vinyl: Vinyl) -> List<Vinyl> {
  if @kin(entry).any(other => other.status is not :waiting) { return [] }
  Vinyl.all.filter(it => it != vinyl and @suits(entry, it))
}

// It can't be if there's plenty for the signs that could be left half cut, whatever is cut, or no
// other stock could do it.
fn Books.may_be_passed_over(self, entry: Entry, vinyl: Vinyl) -> Bool {
  queue = @entries.filter(other => @suits(other, vinyl))
  at_risk = queue.filter(other => @kin(other).size > 1)
  not at_risk.is_empty()
    and not @has_plenty(vinyl, at_risk, queue)
    and @elsewhere(entry, vinyl).any(it => not @has_too_little(it, @kin(entry), loaded: vinyl))
}

fn Books.has_plenty_elsewhere(self, entry: Entry, vinyl: Vinyl) -> Bool {
  kin = @kin(entry)
  @elsewhere(entry, vinyl).any(it => @has_plenty(it, kin, kin + @begun_on(it), loaded: vinyl))
}

fn Books.last_urgent_day(self, ask: Ask) -> Int { ask.through.map(day => Int(day)) else @today + 1 }

fn Books.limit(self, ask: Ask) -> Int {
  min(@left_on(ask.vinyl), ask.most.map(it => it.mm()) else ask.vinyl.length)
}

fn Ask.query(self) -> Text {
  (@through.map(day => "urgent_through={march(day)}&") else "")
    + (@most.map(most => "max_length_mm={most.mm()}&") else "")
}

// Returns none if the roll is out of stock.
fn Books.preview(self, client: TestClient, ask: Ask) -> Preview? {
  reply =
    client.get("/rolls/{ask.vinyl.name}/preview?{ask.query()}urgent_only={ask.is_urgent_only}")
  expect reply.status() == if @left_on(ask.vinyl) == 0 { 409 } else { 200 }
  if reply.status() == 409 { return none }

  shown = json.decode<Preview>(reply.body)
  expect (shown.code is none) == shown.placements.is_empty()
  @check_left_out(shown, ask)
  shown
}

// Returns the days of a preview's urgent pieces.
fn Books.urgent_days(self, shown: Preview, ask: Ask) -> List<Int> {
  shown.placements
    .map(placed => Int(@entries[@position(placed)].order.day))
    .filter(day => day <= @last_urgent_day(ask))
}

fn Books.check_left_out(self, shown: Preview, ask: Ask) {
  vinyl = ask.vinyl
  on_layout = shown.placements.map(placed => @entries[@position(placed)])
  waiting = @entries.filter(it => {
    it.status is :waiting
      and it.order.color() == vinyl.color
      and it.order.day <= @last_urgent_day(ask)
      and not on_layout.has(it)
  })

  // The books are in the order of entry, and sorting keeps that within a day.
  signs = waiting.sorted_by(it => it.order.day).group_by(it => copy it.sign)
  expect shown.left_out_count == signs.size
  expect shown.left_out.map(it => (copy it.sign, copy it.due))
    == signs.map((sign, left) => (copy sign, march(left[0].order.day).text()))

  for LeftOut { sign, reason, .. } in shown.left_out {
    left = waiting.filter(it => it.sign == sign)
    (first, kin) = (left[0], @kin(left[0]))
    is_split = kin.any(it => it.status is not :waiting or on_layout.has(it))
    if not @suits(first, vinyl) {
      expect reason == "other_batch"
    } else if not left.all(it => has_room(it.order, vinyl, @limit(ask))) {
      expect reason == "too_big"
    } else if reason == "held" {
      expect not is_split and @may_be_passed_over(first, vinyl)
    } else if reason == "kept_together" {
      expect not is_split and not @goes_alone(first, vinyl)
    } else {
      expect reason == "no_room" and (is_split or not @has_too_little(vinyl, kin))
    }
  }
}

data Choice is Json { roll: Text, batch: Text, length_mm: Int, urgent: Int, due: Text, code: Text }

// Previews each roll of a color, both ways, and ranks them. No two of the shop's rolls are alike.
fn Books.check_ranking(self, client: TestClient, ask: Ask) {
  var ranked = List<((Int, Int, Int, Int, Text), Choice)>()
  for vinyl in Vinyl.all.filter(it => it.color == ask.vinyl.color) {
    usual = @preview(client, Ask { ..ask, vinyl, is_urgent_only: false }) else continue
    urgent = @preview(client, Ask { ..ask, vinyl, is_urgent_only: true })
    days = @urgent_days(usual, ask)
    first = days.min() else {
      expect urgent == Preview { ..usual, length_mm: 0, placements: [], code: none }
      continue
    }

    expect urgent == usual
    rank = (first, -days.size, usual.length_mm * vinyl.width, @left_on(vinyl), "{vinyl.name}")
    ranked.push(
      (
        rank,
        Choice {
          roll: vinyl.name,
          batch: vinyl.batch,
          length_mm: usual.length_mm,
          urgent: days.size,
          due: march(first).text(),
          code: usual.code else panic("a layout has a code"),
        },
      )
    )
  }

  listed = client.get("/board/rolls?{ask.query()}color={ask.vinyl.color}").json_at("rolls")
  expect json.decode<List<Choice>>(listed) == ranked.sorted_by(it => copy it.0).map(it => copy it.1)
}

// With `earlier`, it sends that preview's code.
fn Books.claim_work(edit self, client: TestClient, ask: Ask, earlier: Preview? = none) {
  vinyl = ask.vinyl
  preview = @preview(client, ask)
  var body = json.object().put("roll", vinyl.name)
  if ask.through is some(day) { body = body.put("urgent_through", "2027-03-0{day}") }
  if ask.most is some(most) { body = body.put("max_length_mm", most.mm()) }
  if ask.is_urgent_only { body = body.put("urgent_only", true) }
  if earlier?.code is some(code) { body = body.put("code", code) }
  reply = client.post("/layouts", body.finish())
  shown = preview else {
    expect reply.status() == 409 and reply.text_at("error") == "out_of_stock"
    return
  }

  if earlier is some(was) and not has_same_spots(was, shown) {
    expect reply.status() == 409 and reply.text_at("error") == "changed"
    return
  }

  limit = @limit(ask)
  if reply.status() == 204 {
    expect shown.placements.is_empty() and shown.length_mm == 0
    usual = @preview(client, Ask { ..ask, is_urgent_only: false }) else panic("it's in stock")
    if usual.placements.is_empty() { return @check_no_work(vinyl, limit) }
    expect ask.is_urgent_only and @urgent_days(usual, ask).is_empty()
    return
  }

  expect reply.status() == 201
  layout = json.decode<Claimed>(reply.body)
  expect layout == Claimed { length_mm: shown.length_mm, placements: shown.placements }
  if ask.is_urgent_only { expect not @urgent_days(shown, ask).is_empty() }
  patches = @measure(layout, vinyl)
  expect patches.map(it => it.end).max() == layout.length_mm and layout.length_mm <= limit
  @check_choice(layout, patches, ask, limit)

  on_layout = layout.placements.map(placed => @entries[@position(placed)])
  firsts = on_layout.filter(entry => @kin(entry).all(other => other.status is :waiting))
  begun = @begun_on(vinyl)
  is_held =
    @has_plenty(vinyl, begun, begun) and on_layout.all(entry => @has_plenty_elsewhere(entry, vinyl))
  for placed in layout.placements {
    edit entry = @entries[@position(placed)]
    expect entry.status is :waiting
    entry.status = :claimed
    entry.batch = vinyl.batch
  }

  @remaining[Int(vinyl)] -= layout.length_mm
  @open.push(reply)
  @claimed.push(reply)

  // It hasn't used up what's needed to finish a color that it began.
  for entry in firsts {
    expect not @has_too_little(vinyl, @kin(entry).filter(other => other.status is :waiting))
  }

  // Nor have signs that other stock could do used up what the begun ones need, old or new.
  if is_held { expect not @has_too_little(vinyl, @begun_on(vinyl)) }
}

fn has_same_spots(a: Preview, b: Preview) -> Bool {
  a.placements.size == b.placements.size and a.placements.all(placed => b.placements.has(placed))
}

// No piece that goes alone fits, and no sign's color fits whole, even in single file.
fn Books.check_no_work(self, vinyl: Vinyl, limit: Int) {
  for entry in @entries.filter(it => @suits(it, vinyl)) {
    if @may_be_passed_over(entry, vinyl) { continue }
    together = if @goes_alone(entry, vinyl) { [entry] } else { @kin(entry) }
    expect not together.all(it => has_room(it.order, vinyl, limit))
      or (together.size > 1 and together.sum(it => it.order.longest_side()) > limit)
  }
}

// Checks where each piece lies, from the sizes that were ordered.
fn Books.measure(self, layout: Claimed, vinyl: Vinyl) -> List<Patch> {
  on_layout = layout.placements.map(placed => @entries[@position(placed)])
  var patches = List<Patch>()
  for i, placed in layout.placements {
    entry = on_layout[i]
    expect @suits(entry, vinyl) and not (entry.order.is_directional and placed.rotated)
    expect (placed.width_mm, placed.length_mm) == entry.order.turns()[0]

    kin = @kin(entry)
    may_be_kept_together = not @goes_alone(entry, vinyl)
    is_whole = kin.all(other => on_layout.has(other))
    if may_be_kept_together and @has_too_little(vinyl, kin) { expect is_whole }
    earliest = kin.map(other => Int(other.order.day)).min() else panic("a piece is its own kin")
    day = if may_be_kept_together and is_whole { earliest } else { entry.order.day }

    (across, along) = entry.order.turns()[if placed.rotated { 1 } else { 0 }]
    patch = Patch {
      x: placed.x_mm,
      y: placed.y_mm,
      right: placed.x_mm + across,
      end: placed.y_mm + along,
      day,
    }

    expect vinyl.margin <= patch.x and patch.right <= vinyl.width - vinyl.margin and patch.y >= 0
    expect not patches.any(other => other.overlaps(patch))
    patches.push(patch)
  }

  patches
}

// Urgent pieces set the length, and whatever is left had no room among those due as soon.
fn Books.check_choice(self, layout: Claimed, patches: [Patch], ask: Ask, limit: Int) {
  on_layout = layout.placements.map(placed => @entries[@position(placed)])
  earliest = on_layout.map(it => Int(it.order.day)).min() else panic("a layout has a piece")
  urgent_through = max(earliest, @last_urgent_day(ask))
  expect patches.any(it => it.end == layout.length_mm and it.day <= urgent_through)

  for entry in @entries {
    if on_layout.has(entry) or not @suits(entry, ask.vinyl) or not @goes_alone(entry, ask.vinyl) {
      continue
    }

    is_on_layout = @kin(entry).any(other => on_layout.has(other))
    if not is_on_layout and @may_be_passed_over(entry, ask.vinyl) { continue }
    length = if entry.order.day <= urgent_through { limit } else { layout.length_mm }
    as_urgent = patches.filter(it => it.day <= entry.order.day)
    expect not has_room(entry.order, ask.vinyl, length, as_urgent)
  }
}

// Returns the pieces of the same sign and color, including this one.
fn Books.kin(self, entry: Entry) -> List<Entry> {
  @entries.filter(other => other.sign == entry.sign and other.order.is_blue == entry.order.is_blue)
}

fn Books.finish_oldest(edit self, client: TestClient, spoils: u8) {
  if @open.is_empty() { return }
  reply = @open.remove(0)
  var spoiled = List<(Text, Int)>()
  for i, placed in json.decode<Claimed>(reply.body).placements {
    is_spoiled = i < 8 and ((Int(spoils) >> i) & 1) == 1
    if is_spoiled { spoiled.push((placed.sign, placed.piece)) }
    @entries[@position(placed)].status = if is_spoiled { :waiting } else { :cut }
  }

  expect report_on(client, reply, spoiled).status() == 200
}

fn Books.ruin(edit self, client: TestClient, choice: u8) {
  if @entries.is_empty() { return }
  edit entry = @entries[Int(choice) % @entries.size]
  reply = client.post("/signs/{entry.sign}/spoil", "\{\"pieces\":[{entry.number}]}")
  expect reply.status() == if entry.status is :cut { 200 } else { 409 }
  if entry.status is :cut { entry.status = :waiting }
}

fn Books.resize(edit self, client: TestClient, choice: u8, width: Span, length: Span) {
  if @entries.is_empty() { return }
  edit entry = @entries[Int(choice) % @entries.size]
  reply = resize(client, entry.sign, entry.number, width.mm(), length.mm())
  expect reply.status() == if entry.status is :waiting { 200 } else { 409 }
  if entry.status is :waiting { entry.order = Order { ..entry.order, width, length } }
}

fn Books.withdraw(edit self, client: TestClient, choice: u8) {
  if @entries.is_empty() { return }
  sign = copy @entries[Int(choice) % @entries.size].sign
  is_being_cut = @entries.any(entry => entry.sign == sign and entry.status is :claimed)
  expect client.delete("/signs/{sign}").status() == if is_being_cut { 409 } else { 204 }
  if is_being_cut { return }

  @entries.retain(entry => entry.sign != sign)
  @withdrawn.push(sign)
}

data Listed is Json { id: Text }

fn ids_at(client: TestClient, path: Str, field: Str) -> List<Text> {
  json.decode<List<Listed>>(client.get(path).json_at(field)).map(it => copy it.id).sorted()
}

fn Books.audit(self, client: TestClient) {
  for vinyl in Vinyl.all {
    expect client.get("/rolls/{vinyl.name}").int_at("remaining_mm") == @remaining[Int(vinyl)]
  }

  in_stock = Vinyl.all.filter(it => @left_on(it) > 0).map(it => "{it.name}")
  expect ids_at(client, "/rolls", "rolls") == in_stock.sorted()
  expect ids_at(client, "/layouts?limit=200", "layouts")
    == @open.map(it => it.text_at("id")).sorted()
  for sign in @withdrawn { expect client.get("/signs/{sign}").status() == 404 }
  for layout in @claimed {
    shown = client.get("/layouts/{layout.text_at("id")}")
    expect json.decode<Claimed>(shown.body) == json.decode<Claimed>(layout.body)
  }

  var released = List<Text>(), shortages = List<Text>()
  for sign, entries in @entries.group_by(entry => copy entry.sign) {
    shown = client.get("/signs/{sign}")
    is_released = entries.all(entry => entry.status is :cut)
    expect (shown.text_at("status") == "released") == is_released
    if is_released { released.push(sign) }
    shortages.append(json.decode<List<Text>>(shown.json_at("short_of_vinyl")))

    for entry in entries {
      expect shown.text_at("pieces.{entry.number}.status") == entry.status.name
      expect shown.int_at("pieces.{entry.number}.width_mm") == entry.order.width.mm()
      expect shown.int_at("pieces.{entry.number}.length_mm") == entry.order.length.mm()
      @audit_shortage(entry, shown.json_at("short_of_vinyl").contains(entry.order.color()))
      if entry.status is :waiting { continue }
      expect shown.text_at("pieces.{entry.number}.batch") == entry.batch
      expect @kin(entry).all(other => other.status is :waiting or other.batch == entry.batch)
    }
  }

  expect ids_at(client, "/signs?status=released&limit=200", "signs") == released.sorted()
  @audit_board(client, shortages)
}

data Tally is Json {
  color: Text,
  due: Text,
  waiting: Int,
  urgent: Int,
  stock_mm: Int,
  short_signs: Int,
}

// `shortages` has a color once for each sign that shows it as short.
fn Books.audit_board(self, client: TestClient, shortages: [Text]) {
  var tallies = List<Tally>()
  for color in ["blue", "red"] {
    days = @entries
      .filter(it => it.status is :waiting and it.order.color() == color)
      .map(it => Int(it.order.day))
    tallies.push(Tally {
      color,
      due: march(days.min() else continue).text(),
      waiting: days.size,
      urgent: days.count(day => day <= @today + 1),
      stock_mm: Vinyl.all.filter(it => it.color == color).sum(it => @left_on(it)),
      short_signs: shortages.count(it => it == color),
    })
  }

  expect json.decode<List<Tally>>(client.get("/board").json_at("colors"))
    == tallies.sorted_by(it => copy it.due)
}

fn Books.audit_shortage(self, entry: Entry, is_shown_short: Bool) {
  job = @kin(entry).filter(other => other.status is :waiting)
  if job.is_empty() {
    expect not is_shown_short
    return
  }

  usable = Vinyl.all.filter(it => @suits(job[0], it))
  if usable.any(it => @has_plenty(it, job, job)) { expect not is_shown_short }
  if usable.all(it => @has_too_little(it, job)) { expect is_shown_short }
}

fn run_shop(actions: [Action]) {
  with_server(() => {
    meg = manager()
    stock(
      meg,
      Vinyl.all.map(it => roll(it.name, it.color, it.batch, it.width, it.margin, it.length)),
    )
    var books = Books {}
    for action in actions {
      match action {
        :enter(orders) => books.enter(meg, orders)
        :claim_work(ask) => books.claim_work(meg, ask)
        :look(ask) => {
          books.check_ranking(meg, ask)
          if books.preview(meg, ask) is some(shown) and shown.code is not none {
            books.last_look = (ask, shown)
          }
        }
        :claim_shown => if copy books.last_look is some((ask, shown)) {
          books.claim_work(meg, ask, shown)
        }
        :finish_oldest(spoils) => books.finish_oldest(meg, spoils)
        :ruin(choice) => books.ruin(meg, choice)
        :resize(choice, width, length) => books.resize(meg, choice, width, length)
        :withdraw(choice) => books.withdraw(meg, choice)
        :retire(vinyl) => {
          expect meg.post("/rolls/{vinyl.name}/retire", "").status() == 200
          books.retired.push(vinyl)
        }
        :next_day => {
          wait(24h)
          books.today += 1
        }
        :crash => {
          kill()
          start([])
        }
      }

      books.audit(meg)
    }
  })
}

test "the server agrees with the shop's own books" (first: Orders, actions: Actions)
    with scenarios {
  set_time_limit(2m)
  run_shop([Action.enter(first)] + actions)
}

test "the server agrees with the shop's books when a new sign is passed over" with scenarios {
  spans = [2, 4, 6].map(hundreds => Span { hundreds, nudge: :exact })
  first = Order { width: spans[2], length: spans[0], is_blue: false, day: 1, is_directional: true }
  claim_on_end = Action.claim_work(Ask { vinyl: :red_end, through: none, most: none })
  run_shop([
    :retire(:red_wide),
    :enter([first, Order { ..first, length: spans[1], day: 6 }]),
    claim_on_end,
    :enter([first]),
    claim_on_end,
  ])
}

fn any_span(edit rng: random.Rng) -> Span {
  Span { hundreds: 1 + min(rng.below(7), rng.below(7)), nudge: Nudge.all[rng.below(4)] }
}

fn any_order(edit rng: random.Rng) -> Order {
  Order {
    width: any_span(edit rng),
    length: any_span(edit rng),
    is_blue: rng.below(5) == 0,
    day: 1 + rng.below(6),
    is_directional: rng.below(2) == 0,
  }
}

fn any_ask(edit rng: random.Rng, vinyl: Vinyl) -> Ask {
  Ask {
    vinyl,
    through: if rng.below(3) == 0 { Day(1 + rng.below(6)) } else { none },
    most: if rng.below(3) == 0 { any_span(edit rng) } else { none },
    is_urgent_only: rng.below(4) == 0,
  }
}

fn any_action(edit rng: random.Rng) -> Action {
  (vinyl, choice) = (Vinyl.all[rng.below(Vinyl.all.size)], u8(rng.below(256)))
  match rng.below(58) {
    0..=13 => :enter(List.filled_by(1 + rng.below(4), _ => any_order(edit rng)))
    14..=27 => :claim_work(any_ask(edit rng, vinyl))
    28..=33 => :finish_oldest(choice)
    34 | 35 => :ruin(choice)
    36 => :withdraw(choice)
    37 => :retire(vinyl)
    38 => :next_day
    39 => :crash
    40..=46 => :look(any_ask(edit rng, vinyl))
    47..=52 => :resize(choice, any_span(edit rng), any_span(edit rng))
    else => :claim_shown
  }
}

// Generated lists are short, and seldom build up a queue or run a batch down.
test "the server agrees with the shop's books through a long, busy spell" with scenarios {
  set_time_limit(2m)
  var rng = random.new(each(0..12))
  run_shop(List.filled_by(90, _ => any_action(edit rng)))
}
