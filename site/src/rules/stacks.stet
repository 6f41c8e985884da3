// A stack is a group of pieces that touch each other, and touch no other piece.
import ./contacts { Contact }

// Whether no contact joins a piece of the group to a piece outside it.
pub spec fn stands_apart(group: [Bool], contacts: [Contact]) -> Bool {
  every contact in contacts {
    if contact.against is :piece(other) { group.get(contact.piece) == group.get(other) }
  }
}

pub spec fn has_no_mark(group: [Bool], marks: [Bool]) -> Bool {
  group.size == marks.size and every index in 0..marks.size { not (group[index] and marks[index]) }
}

// Marks every piece that's in the same stack as a marked one.
pub fn spread(marks: [Bool], contacts: [Contact]) -> List<Bool> {
  claim result.size == marks.size
  claim every index in 0..marks.size {
    if marks[index] { result[index] }
  }

  // Whole stacks are marked, so no piece is left asleep on one that moves. No other stack is.
  claim stands_apart(result, contacts)
  claim every group: List<Bool> {
    if stands_apart(group, contacts) and has_no_mark(group, marks) { has_no_mark(group, result) }
  }

  var reached: List<Bool> = marks, is_growing = true
  while is_growing {
    is_growing = false
    for contact in contacts {
      :piece(other) = contact.against else continue
      if reached[contact.piece] != reached[other] {
        reached[contact.piece] = true
        reached[other] = true
        is_growing = true
      }
    }
  }

  reached
}
