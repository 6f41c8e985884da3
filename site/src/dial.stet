// A clock face that shows every beat of the show, with a ring of dots for each drum.
import ./paint/band { color_of }
import ./play
import ./rules/critics { Review }
import ./rules/deliveries { arrival_counts, return_counts }
import ./rules/drums { last_count, striking_on }
import ./words { prompt }

const degrees_per_count = 6

pub view Dial() {
  live hand_degrees = min(play.show.time(), F64(last_count)) * F64(degrees_per_count)

  <section class="placard count">
    <div class="dial">
      <svg
        viewBox={if play.is_opening_night { "-126 -126 252 252" } else { "-100 -100 200 200" }}
        aria-hidden="true"
      >
        <circle class="face" r="98"/>
        for count in 1..=last_count { <Spoke count={count}/> }
        if play.is_opening_night {
          for review in Review.all.filter(it => it is not :score) { <Badge count={review.count}/> }
        }
        <path class="hand" d="M0 -46 V-96" transform="rotate({@hand_degrees})"/>
      </svg>
      <span role="timer" aria-label="Count">{play.count}</span>
    </div>
    <p class="prompt">{prompt(play.phase, play.count)}</p>
  </section>
}

view Spoke(count: Int) {
  <g
    class="spoke"
    class.past={count <= play.count}
    class.next={count == play.count + 1}
    transform="rotate({count * degrees_per_count})"
  >
    <path d="M0 -56 V-92"/>
    if play.is_opening_night and (arrival_counts.has(count) or return_counts.has(count)) {
      <polygon class="arrival" class.return={return_counts.has(count)} points="-6,-93 6,-93 0,-68"/>
    }
    for drum in striking_on(count) {
      <circle cy={-59.0 - 7.5 * F64(Int(drum))} r="3.3" fill={color_of(drum)}/>
    }
  </g>
}

// Names one of the critics' counts, on the rim.
view Badge(count: Int) {
  live degrees = count * degrees_per_count

  <g class="review" transform="rotate({@degrees}) translate(0 -109) rotate({-@degrees})">
    <circle r="16"/>
    <text>{count}</text>
  </g>
}
