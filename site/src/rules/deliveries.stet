// Where each piece of furniture is, from before it arrives until the show is over.
//
// Claims and spec functions give the timetable's numbers bare, as a check on the constants below.
// They always call the length of a count `ticks_per_count`, which has its own check in ticks.stet.
import ./drums { last_count }
import ./furniture { Furniture }
import ./ticks { ticks_per_count }

part specs/deliveries

// On an opening night, every piece but the first arrives on one of these.
pub const arrival_counts: List<Int> = [1, 7, 11, 13, 17, 19, 23, 29, 31, 37, 41, 43]

// On each of these, lost property sends one piece back.
pub const return_counts: List<Int> = [47, 49, 53]

const allowed_ticks = 6 * ticks_per_count

// An extension is a press of More time that's granted.
const extension_ticks = 2 * ticks_per_count
const extensions_per_night = 3

// The number is the piece's place in the original delivery, and tells two chairs apart.
pub data Piece { key number: Int, kind: Furniture }

// The deadline is the tick on which the piece is withdrawn.
pub data Arrival { piece: Piece, deadline: Int? = none }

// `body` is the piece's index in the pile.
pub data Placement { piece: Piece, body: Int }

pub type Deliveries {
  pub readonly pieces: List<Piece>,
  pub readonly to_come: List<Piece> = [],
  // These have arrived, and the first is in hand from `hand_tick` on.
  pub readonly waiting: List<Arrival> = [],
  pub readonly hand_tick: Int = 0,
  pub readonly on_stage: List<Placement> = [],
  // The first of these has been there longest.
  pub readonly lost_property: List<Piece> = [],
  pub readonly extensions_left: Int = extensions_per_night,
}
  // No two pieces are alike, and each is in exactly one place. No other piece is in any.
  claim every index, piece in @pieces { piece.number == index }
  claim every piece: Piece {
    @to_come.count_of(piece)
        + @waiting.count(it => it.piece == piece)
        + @on_stage.count(it => it.piece == piece)
        + @lost_property.count_of(piece)
      == @pieces.count_of(piece)
  }
  claim 0 <= @extensions_left <= 3

// Every piece is there from the start, and none has a deadline.
pub fn Deliveries.all_at_once(order: [Furniture]) -> Deliveries {
  claim result.pieces.map(piece => piece.kind) == order

  pieces = numbered(order)
  Deliveries { waiting: pieces.map(piece => Arrival { piece }), pieces }
}

// Only the first piece is there from the start. It has no deadline, since it starts the count.
pub fn Deliveries.one_by_one(order: [Furniture]) -> Deliveries {
  claim result.pieces.map(piece => piece.kind) == order and result.extensions_left == 3

  pieces = numbered(order)
  first = pieces.first() else return Deliveries { pieces }
  Deliveries { waiting: [Arrival { piece: first }], to_come: pieces[1..], pieces }
}

fn numbered(order: [Furniture]) -> List<Piece> {
  List.filled_by(order.size, number => Piece { number, kind: order[number] })
}

pub fn Deliveries.in_hand(self, tick: Int) -> Arrival? {
  if tick < @hand_tick { none } else { @waiting.first() }
}

// The piece in hand has become this body of the pile.
pub fn Deliveries.set_down(edit self, tick: Int, body: Int) {
  require @in_hand(tick) is not none
  claim @waiting == old @waiting[1..] and @hand_tick == tick + ticks_per_count
  claim @on_stage == old @on_stage + [Placement { piece: old @waiting[0].piece, body }]
  claim @pieces == old @pieces and @to_come == old @to_come and @lost_property == old @lost_property
  claim @extensions_left == old @extensions_left
  claim if old @is_on_schedule(tick) or old @waiting.size == 1 { @is_on_schedule(tick) }

  @on_stage.push(Placement { piece: @waiting.remove(0).piece, body })
  @hand_tick = tick + ticks_per_count
}

pub fn Deliveries.can_extend(self, tick: Int) -> Bool {
  claim if tick >= 0 and @is_on_schedule(tick) {
    result
      == (@extensions_left > 0
        and @in_hand(tick)?.deadline is some(end)
        and @has_room_for(end + 2 * ticks_per_count, tick))
  }

  deadline = @in_hand(tick)?.deadline else return false
  @extensions_left > 0 and deadline + extension_ticks <= @latest_deadline(tick)
}

// The piece in hand has to leave the next one a count for the empty hand, and a whole count in it.
// Something may yet fall, so a turn of lost property's is counted on until it has gone by.
fn Deliveries.latest_deadline(self, tick: Int) -> Int {
  next_deadline = if @waiting.get(1)?.deadline is some(deadline) {
    deadline
  } else if @forecast(tick / ticks_per_count) is some(next) {
    next.count * ticks_per_count + allowed_ticks
  } else {
    return (last_count - 1) * ticks_per_count
  }

  next_deadline - 2 * ticks_per_count
}

// Gives the piece in hand more time, if it can have it.
pub fn Deliveries.extend(edit self, tick: Int) {
  claim if not old @can_extend(tick) { identical(self, old self) }

  // The two counts go to that arrival alone, and one extension is spent.
  claim if old @can_extend(tick) {
    old @in_hand(tick) is some(held)
      and held.deadline is some(end)
      and @in_hand(tick) == Arrival { piece: held.piece, deadline: end + 2 * ticks_per_count }
      and @waiting[1..] == old @waiting[1..]
      and @extensions_left == old @extensions_left - 1
  }

  claim identical(self, Deliveries {
    ..old self,
    waiting: @waiting,
    extensions_left: @extensions_left,
  })

  claim if tick >= 0 and old @is_on_schedule(tick) { @is_on_schedule(tick) }

  if @can_extend(tick) and edit @waiting[0].deadline is some(deadline) {
    deadline += extension_ticks
    @extensions_left -= 1
  }
}

// What a tick did to the player's hand.
pub type Change = handover | withdrawal

// Does whatever is due on this tick of an opening night. `in_pit` has an entry for each body.
pub fn Deliveries.advance(edit self, tick: Int, in_pit: [Bool]) -> Change? {
  claim @pieces == old @pieces and @extensions_left == old @extensions_left
  claim if old @is_on_schedule(tick - 1) { @is_on_schedule(tick) }

  // A piece is withdrawn just on its deadline, and until then nothing takes its place.
  claim (result == :withdrawal) == (old @waiting.first()?.deadline == tick)
  claim if result == :withdrawal { @hand_tick == tick + ticks_per_count }
  claim if result != :withdrawal and not old @waiting.is_empty() {
    @waiting.first() == old @waiting.first() and @hand_tick == old @hand_tick
  }

  claim if old @waiting.is_empty() and not @waiting.is_empty() { @hand_tick >= tick }
  claim (result == :handover) == (@hand_tick == tick and not @waiting.is_empty())

  is_overdue = @waiting.first()?.deadline == tick
  @collect_lost_property(is_overdue, in_pit)
  if is_overdue { @hand_tick = tick + ticks_per_count }
  if tick % ticks_per_count == 0 { @deliver(tick / ticks_per_count) }
  if is_overdue { return :withdrawal }
  if tick == @hand_tick and not @waiting.is_empty() { :handover } else { none }
}

// Lost property takes in the pieces that are in the pit, and the one in hand if it's overdue.
fn Deliveries.collect_lost_property(edit self, is_overdue: Bool, in_pit: [Bool]) {
  proved require not (is_overdue and @waiting.is_empty())
  claim @pieces == old @pieces and @to_come == old @to_come and @hand_tick == old @hand_tick
  claim @waiting == old @waiting[Int(is_overdue)..] and @extensions_left == old @extensions_left
  claim @on_stage == old @on_stage.filter(it => not in_pit[it.body])

  // They join the end, in the order of the original delivery.
  spec earlier = old @lost_property.size
  claim @lost_property.size >= earlier and @lost_property[..earlier] == old @lost_property
  claim every index in earlier + 1..@lost_property.size {
    @lost_property[index - 1].number <= @lost_property[index].number
  }

  var lost = List<Piece>(), staying = List<Placement>()
  for index, placed in @on_stage {
    invariant staying == @on_stage[..index].filter(it => not in_pit[it.body])
    invariant every piece: Piece {
      lost.count_of(piece) + staying.count(it => it.piece == piece)
        == @on_stage[..index].count(it => it.piece == piece)
    }

    if in_pit[placed.body] { lost.push(placed.piece) } else { staying.push(placed) }
  }

  @on_stage = staying
  if is_overdue { lost.push(@waiting.remove(0).piece) }
  lost.sort_by(piece => piece.number)
  @lost_property.append(lost)
}

fn Deliveries.deliver(edit self, count: Int) {
  spec due = match count {
    1 | 7 | 11 | 13 | 17 | 19 | 23 | 29 | 31 | 37 | 41 | 43 => old @to_come.first()
    47 | 49 | 53 => old @lost_property.first()
    else => none
  }

  claim @pieces == old @pieces and @on_stage == old @on_stage
  claim @extensions_left == old @extensions_left
  claim if due is some(piece) {
    @waiting == old @waiting + [Arrival { piece, deadline: (count + 6) * ticks_per_count }]
      and @hand_tick
        == if old @waiting.is_empty() {
          max(old @hand_tick, count * ticks_per_count)
        } else {
          old @hand_tick
        }
  } else {
    identical(self, old self)
  }

  piece = if arrival_counts.has(count) and not @to_come.is_empty() {
    @to_come.remove(0)
  } else if return_counts.has(count) and not @lost_property.is_empty() {
    @lost_property.remove(0)
  } else {
    return
  }

  tick = count * ticks_per_count
  if @waiting.is_empty() { @hand_tick = max(@hand_tick, tick) }
  @waiting.push(Arrival { piece, deadline: tick + allowed_ticks })
}

// A turn of lost property's has no piece while there's nothing there.
pub data Forecast { count: Int, piece: Piece? }

// What arrives next after this count.
pub fn Deliveries.forecast(self, count: Int) -> Forecast? {
  if arrival_counts.first_where(it => it > count) is some(next) {
    return Forecast { count: next, piece: @to_come.first() }
  }

  Forecast { count: try return_counts.first_where(it => it > count), piece: @lost_property.first() }
}
