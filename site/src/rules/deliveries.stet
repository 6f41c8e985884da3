// Where each piece of furniture is, from before it arrives until the show is over.
import ./furniture { Furniture }
import ./show { ticks_per_count }

// On an opening night, every piece but the first arrives on one of these.
pub const arrival_counts: List<Int> = [1, 7, 11, 13, 17, 19, 23, 29, 31, 37, 41, 43]

const allowed_ticks = 6 * ticks_per_count

// The number is the piece's place in the original delivery, and tells two chairs apart.
pub data Piece { key number: Int, kind: Furniture }

// The deadline is the tick on which the piece is withdrawn.
pub data Arrival { piece: Piece, deadline: Int? = none }

// `body` is the piece's index in the pile.
pub data Placement { piece: Piece, body: Int }

pub type Deliveries {
  pub readonly pieces: List<Piece>,
  pub readonly to_come: List<Piece> = [],
  // These have arrived, and the first is in hand from `hand_tick` on.
  pub readonly waiting: List<Arrival> = [],
  pub readonly hand_tick: Int = 0,
  pub readonly on_stage: List<Placement> = [],
  // The first of these has been there longest.
  pub readonly lost_property: List<Piece> = [],
}

// Every piece is there from the start, and none has a deadline.
pub fn Deliveries.all_at_once(order: [Furniture]) -> Deliveries {
  pieces = numbered(order)
  Deliveries { waiting: pieces.map(piece => Arrival { piece }), pieces }
}

// Only the first piece is there from the start. It has no deadline, since it starts the count.
pub fn Deliveries.one_by_one(order: [Furniture]) -> Deliveries {
  pieces = numbered(order)
  first = pieces.first() else return Deliveries { pieces }
  Deliveries { waiting: [Arrival { piece: first }], to_come: pieces[1..], pieces }
}

fn numbered(order: [Furniture]) -> List<Piece> {
  List.filled_by(order.size, number => Piece { number, kind: order[number] })
}

pub fn Deliveries.in_hand(self, tick: Int) -> Arrival? {
  if tick < @hand_tick { none } else { @waiting.first() }
}

// The piece in hand has become this body of the pile.
pub fn Deliveries.set_down(edit self, tick: Int, body: Int) {
  require @in_hand(tick) is not none

  @on_stage.push(Placement { piece: @waiting.remove(0).piece, body })
  @hand_tick = tick + ticks_per_count
}

// What a tick did to the player's hand.
pub type Change = handover | withdrawal

// Does whatever is due on this tick of an opening night.
pub fn Deliveries.advance(edit self, tick: Int) -> Change? {
  is_overdue = @waiting.first() is some(first) and first.deadline == tick
  if is_overdue {
    @lost_property.push(@waiting.remove(0).piece)
    @hand_tick = tick + ticks_per_count
  }

  if tick % ticks_per_count == 0
      and arrival_counts.has(tick / ticks_per_count)
      and not @to_come.is_empty() {
    if @waiting.is_empty() { @hand_tick = max(@hand_tick, tick) }
    @waiting.push(Arrival { piece: @to_come.remove(0), deadline: tick + allowed_ticks })
  }

  if is_overdue { return :withdrawal }
  if tick == @hand_tick and not @waiting.is_empty() { :handover } else { none }
}
