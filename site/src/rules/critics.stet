// The critics' marks, and the stars that an opening night earns. Heights are in centimeters.
import json { Json }

// The last review is of the score, and is given as the curtain falls.
pub table Review | count: Int | target: Int {
  twelve         | 12         | 300
  twenty         | 20         | 500
  thirty         | 30         | 700
  score          | 60         | 900
}

pub type Stars = Int where 0 <= it <= 4

pub data Mark { key review: Review, height: Int }

pub fn Mark.has_star(self) -> Bool {
  claim result == (@height >= [300, 500, 700, 900][Int(@review)])

  @height >= @review.target
}

pub type Critics {
  pub readonly marks: List<Mark> = [],
  // This is from the next review's own count, and waits for the reading that comes a count later.
  pub readonly first_reading: Int? = none,
}
  claim @marks.size <= 4 and every index, mark in @marks { Int(mark.review) == index }

// Whether the critics have taken every reading up to this count, and no other.
pub spec fn Critics.is_up_to(self, count: Int) -> Bool {
  @marks.size == Int(count >= 13) + Int(count >= 21) + Int(count >= 31)
    and (@first_reading is not none) == (count is 12 | 20 | 30)
}

pub fn Critics.new() -> Critics { Critics {} }

pub fn Critics.stars(self) -> Stars {
  claim result == @marks.count(mark => mark.height >= [300, 500, 700, 900][Int(mark.review)])

  @marks.count(mark => mark.has_star())
}

pub fn Critics.next_review(self) -> Review? { Review.all.get(@marks.size) }

// Whether every earlier mark still stands, and no star has been taken back.
pub spec fn Critics.keeps(self, earlier: Critics) -> Bool {
  @marks.size >= earlier.marks.size
    and @marks[..earlier.marks.size] == earlier.marks
    and @marks.count(mark => mark.has_star()) >= earlier.marks.count(mark => mark.has_star())
}

// This height was standing on this count, before any strike.
pub fn Critics.read(edit self, count: Int, height: Int) {
  spec is_due = old @is_up_to(count - 1)
  claim if is_due { @is_up_to(count) }
  claim if is_due and count is 12 | 20 | 30 { @first_reading == height }
  claim if is_due and count is 13 | 21 | 31 {
    old @first_reading is some(first) and @marks.last()?.height == min(first, height)
  }

  claim @keeps(old self)

  review = @next_review() else return
  if review is :score { return }
  if count == review.count {
    @first_reading = height
  } else if count == review.count + 1 and @first_reading.take() is some(first) {
    @marks.push(Mark { review, height: min(first, height) })
  }
}

pub fn Critics.read_score(edit self, height: Int) {
  claim if old @is_up_to(60) { @marks == old @marks + [Mark { review: :score, height }] }
  claim @keeps(old self)

  if @next_review() == :score { @marks.push(Mark { review: :score, height }) }
}

// The best of all finished opening nights. The two may be from different shows.
pub data Records { height: Size = 0, stars: Stars = 0 }
Records is Json

pub fn Records.after(self, score: Int, stars: Stars) -> Records {
  claim result.height >= @height
    and result.height >= score
    and (result.height == @height or result.height == score)
  claim result.stars >= @stars
    and result.stars >= stars
    and (result.stars == @stars or result.stars == stars)

  Records { height: max(@height, score), stars: max(@stars, stars) }
}
