import ./rules/pile { Pile }

test "the tower on the poster would really stand" {
  var pile = Pile()
  for body in poster_tower() { pile.add(body) }
  for _ in 0..480 { pile.step() }
  for index, body in poster_tower() {
    expect (pile.bodies[index].position - body.position).length() < 0.005
  }
}
