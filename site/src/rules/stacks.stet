// A stack is a group of pieces that touch each other, and touch no other piece.
import ./contacts { Contact }

// Marks every piece that's in the same stack as a marked one.
pub fn spread(marks: [Bool], contacts: [Contact]) -> List<Bool> {
  var reached: List<Bool> = marks, is_growing = true
  while is_growing {
    is_growing = false
    for contact in contacts {
      :piece(other) = contact.against else continue
      if reached[contact.piece] != reached[other] {
        reached[contact.piece] = true
        reached[other] = true
        is_growing = true
      }
    }
  }

  reached
}
