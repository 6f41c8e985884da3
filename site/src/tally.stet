// How high the tower stands, what's still to come, and what's been lost.
import ./play
import ./rules/drums { Drum }
import ./rules/furniture { Furniture }
import ./thumbnail { Thumbnail }
import ./words { meters, time_left }

const pieces_shown = 3

pub view Tally() {
  <section class="placard tally">
    <div>
      <p class="eyebrow">"Standing"</p>
      <p class="height">{meters(play.show.height)}</p>
    </div>
    if play.is_opening_night { <Arrivals/> } else { <PiecesToGo/> }
    <ul class="sr-only loads">
      for drum in Drum.all {
        <li>"Drum {drum.period}: {play.show.loads[Int(drum)]} kg"</li>
      }
    </ul>
  </section>
}

view PiecesToGo() {
  live waiting = play.show.deliveries.waiting

  <div>
    <p class="eyebrow to-come">"{@waiting.size.with_noun("piece", "pieces")} to go"</p>
    <ol class="waiting">
      for index, arrival in @waiting[..min(@waiting.size, pieces_shown)] key index {
        <li class.first={index == 0}><Listing kind={arrival.piece.kind}/></li>
      }
    </ol>
  </div>
}

// The pieces that have arrived, of which there are at most three, and then the next to arrive.
view Arrivals() {
  live is_holding = play.show.in_hand() is not none
  live forecast = play.show.deliveries.forecast(play.count)

  <div>
    <p class="eyebrow time-left">{time_left(@is_holding, play.show.ticks_left())}</p>
    <ol class="waiting">
      for index, arrival in play.show.deliveries.waiting key index {
        is_in_hand = index == 0 and @is_holding
        <li class.first={is_in_hand}>
          <Listing kind={arrival.piece.kind}/>
          <em>
            if is_in_hand { " in hand" } else { " waiting" }
          </em>
        </li>
      }
      if @forecast is some(next) {
        <li><Listing kind={next.piece?.kind}/><em>" on {next.count}"</em></li>
      } else {
        <li><em>"No more arrivals"</em></li>
      }
    </ol>
  </div>
}

view Listing(kind: Furniture?) {
  <Thumbnail kind={kind}/>
  if kind is some(piece) {
    <span>"{piece.label} " <small>"{piece.kilograms} kg"</small></span>
  } else {
    <span>"lost property, " <small>"if there's any"</small></span>
  }
}

pub view LostProperty() {
  live pieces = play.show.deliveries.lost_property

  <section class="placard lost-property">
    <p class="eyebrow">"Lost property, oldest first"</p>
    if @pieces.is_empty() {
      <p class="nothing">"Nothing is lost."</p>
    } else {
      <ol>
        for index, piece in @pieces {
          <li class.first={index == 0}>
            <Thumbnail kind={piece.kind}/><span class="sr-only">{piece.kind.label}</span>
          </li>
        }
      </ol>
    }
  </section>
}
