// The critics' marks, and the stars that an opening night earns. Heights are in centimeters.
import json { Json }

// The last review is of the score, and is given as the curtain falls.
pub table Review | count: Int | target: Int {
  twelve         | 12         | 300
  twenty         | 20         | 500
  thirty         | 30         | 700
  score          | 60         | 900
}

pub type Stars = Int where 0 <= it <= 4

pub data Mark { key review: Review, height: Int }

pub fn Mark.has_star(self) -> Bool { @height >= @review.target }

pub type Critics {
  pub readonly marks: List<Mark> = [],
  // This is from the next review's own count, and waits for the reading that comes a count later.
  first_reading: Int? = none,
}

pub fn Critics.new() -> Critics { Critics {} }

pub fn Critics.stars(self) -> Stars { @marks.count(mark => mark.has_star()) }

pub fn Critics.next_review(self) -> Review? { Review.all.get(@marks.size) }

// This height was standing on this count, before any strike.
pub fn Critics.read(edit self, count: Int, height: Int) {
  review = @next_review() else return
  if review is :score { return }
  if count == review.count {
    @first_reading = height
  } else if count == review.count + 1 and @first_reading.take() is some(first) {
    @marks.push(Mark { review, height: min(first, height) })
  }
}

pub fn Critics.read_score(edit self, height: Int) {
  if @next_review() == :score { @marks.push(Mark { review: :score, height }) }
}

// The best of all finished opening nights. The two may be from different shows.
pub data Records { height: Size = 0, stars: Stars = 0 }
Records is Json

pub fn Records.after(self, score: Int, stars: Stars) -> Records {
  Records { height: max(@height, score), stars: max(@stars, stars) }
}
