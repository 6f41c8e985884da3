import ./geometry { point }

// A trunk is 0.88 m wide and 0.58 m high.
fn trunk_at(x: F64, bottom: F64) -> Body { Body(:trunk, point(x, bottom + 0.29)) }

test "a trunk on one drum touches it at two corners" {
  contacts = find_contacts([trunk_at(1.0, 0.0)])
  expect contacts.map(contact => contact.at.x.to_fixed(2)) == ["0.56", "1.44"]
  expect contacts.all(contact => contact.against == :drum(:five) and contact.normal.y == 1.0)
  expect contacts.all(contact => contact.gap.abs() < 1e-9)
}

test "a trunk across a seam touches both drums" {
  surfaces = find_contacts([trunk_at(-1.5, 0.0)]).map(contact => contact.against)
  expect surfaces == [:drum(:two), :drum(:two), :drum(:three), :drum(:three)]
}

test "a trunk that's sunk a little doesn't catch on the next drum" {
  expect find_contacts([trunk_at(0.05, -0.001)]).all(contact => contact.against == :drum(:four))
}

test "one trunk overhanging another touches it only where they overlap" {
  contacts = find_contacts([trunk_at(0.0, 1.0), trunk_at(0.3, 1.59)])
  expect contacts.map(contact => contact.at.x.to_fixed(2)) == ["-0.14", "0.44"]
  expect contacts.all(contact => contact.piece == 1 and contact.against == :piece(0))
  expect contacts.all(contact => contact.normal.y > 0.99 and contact.gap.is_near(0.01, 1e-9))
}

test "a piece in the air touches nothing" { expect find_contacts([trunk_at(0.0, 0.1)]).is_empty() }
