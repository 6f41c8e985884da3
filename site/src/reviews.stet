// What the critics have said, and what they want next.
import icons { Icon }
import ./play
import ./rules/critics { Review }
import ./words { announcement, demand, meters, stars_out_of_four }

pub view Reviews() {
  live critics = play.show.critics

  <section class="placard reviews">
    <p class="stars" role="img" aria-label={stars_out_of_four(@critics.stars())}>
      for review in Review.all {
        <Star is_earned={@critics.marks.any(mark => mark.review == review and mark.has_star())}/>
      }
    </p>
    if @critics.next_review() is some(review) {
      <p class="demand">"Critics want {demand(review)}"</p>
    }
    <p class="mark" role="status">
      if @critics.marks.last() is some(mark) { {announcement(mark)} }
    </p>
  </section>
}

// The three marks and the score, each against its target.
pub view Marks() {
  <ol class="marks">
    for mark in play.show.critics.marks {
      <li>
        <span class="eyebrow">"{mark.review.name} "</span>
        <strong>{meters(mark.height)}</strong>
        <small>" of {meters(mark.review.target)}"</small>
        <Star is_earned={mark.has_star()}/>
        <span class="sr-only">
          if mark.has_star() { "(a star)" } else { "(no star)" }
        </span>
      </li>
    }
  </ol>
}

view Star(is_earned: Bool) {
  <span class="star" class.earned={is_earned}><Icon name={icons.star}/></span>
}
