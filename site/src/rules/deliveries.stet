// Where each piece of furniture is, from before it arrives until the show is over.
import ./furniture { Furniture }
import ./show { ticks_per_count }

// On an opening night, every piece but the first arrives on one of these.
pub const arrival_counts: List<Int> = [1, 7, 11, 13, 17, 19, 23, 29, 31, 37, 41, 43]

// On each of these, lost property sends one piece back.
pub const return_counts: List<Int> = [47, 49, 53]

const allowed_ticks = 6 * ticks_per_count

// The number is the piece's place in the original delivery, and tells two chairs apart.
pub data Piece { key number: Int, kind: Furniture }

// The deadline is the tick on which the piece is withdrawn.
pub data Arrival { piece: Piece, deadline: Int? = none }

// `body` is the piece's index in the pile.
pub data Placement { piece: Piece, body: Int }

pub type Deliveries {
  pub readonly pieces: List<Piece>,
  pub readonly to_come: List<Piece> = [],
  // These have arrived, and the first is in hand from `hand_tick` on.
  pub readonly waiting: List<Arrival> = [],
  pub readonly hand_tick: Int = 0,
  pub readonly on_stage: List<Placement> = [],
  // The first of these has been there longest.
  pub readonly lost_property: List<Piece> = [],
}

// Every piece is there from the start, and none has a deadline.
pub fn Deliveries.all_at_once(order: [Furniture]) -> Deliveries {
  pieces = numbered(order)
  Deliveries { waiting: pieces.map(piece => Arrival { piece }), pieces }
}

// Only the first piece is there from the start. It has no deadline, since it starts the count.
pub fn Deliveries.one_by_one(order: [Furniture]) -> Deliveries {
  pieces = numbered(order)
  first = pieces.first() else return Deliveries { pieces }
  Deliveries { waiting: [Arrival { piece: first }], to_come: pieces[1..], pieces }
}

fn numbered(order: [Furniture]) -> List<Piece> {
  List.filled_by(order.size, number => Piece { number, kind: order[number] })
}

pub fn Deliveries.in_hand(self, tick: Int) -> Arrival? {
  if tick < @hand_tick { none } else { @waiting.first() }
}

// The piece in hand has become this body of the pile.
pub fn Deliveries.set_down(edit self, tick: Int, body: Int) {
  require @in_hand(tick) is not none

  @on_stage.push(Placement { piece: @waiting.remove(0).piece, body })
  @hand_tick = tick + ticks_per_count
}

// What a tick did to the player's hand.
pub type Change = handover | withdrawal

// Does whatever is due on this tick of an opening night. `in_pit` has an entry for each body.
pub fn Deliveries.advance(edit self, tick: Int, in_pit: [Bool]) -> Change? {
  var lost = @on_stage.filter(it => in_pit[it.body]).map(it => it.piece)
  @on_stage.retain(it => not in_pit[it.body])
  is_overdue = @waiting.first() is some(first) and first.deadline == tick
  if is_overdue {
    lost.push(@waiting.remove(0).piece)
    @hand_tick = tick + ticks_per_count
  }

  lost.sort_by(piece => piece.number)
  @lost_property.append(lost)
  if take_due(edit @to_come, edit @lost_property, tick) is some(piece) {
    if @waiting.is_empty() { @hand_tick = max(@hand_tick, tick) }
    @waiting.push(Arrival { piece, deadline: tick + allowed_ticks })
  }

  if is_overdue { return :withdrawal }
  if tick == @hand_tick and not @waiting.is_empty() { :handover } else { none }
}

fn take_due(edit to_come: List<Piece>, edit lost_property: List<Piece>, tick: Int) -> Piece? {
  if tick % ticks_per_count != 0 { return none }
  count = tick / ticks_per_count
  if arrival_counts.has(count) and not to_come.is_empty() { return to_come.remove(0) }
  if return_counts.has(count) and not lost_property.is_empty() { return lost_property.remove(0) }
  none
}

// A turn of lost property's has no piece while there's nothing there.
pub data Forecast { count: Int, piece: Piece? }

// What arrives next after this count.
pub fn Deliveries.forecast(self, count: Int) -> Forecast? {
  if arrival_counts.first_where(it => it > count) is some(next) {
    return Forecast { count: next, piece: @to_come.first() }
  }

  Forecast { count: try return_counts.first_where(it => it > count), piece: @lost_property.first() }
}
