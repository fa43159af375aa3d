expect Motif.of(7) == :rosette(7)
expect Motif.of(9) == :block(9)

expect grid(9) == Grid { rows: 3, columns: 3, left_over: 0 }
expect grid(45) == Grid { rows: 5, columns: 9, left_over: 0 }
expect grid(17) == Grid { rows: 4, columns: 4, left_over: 1 }
expect grid(2) == Grid { rows: 1, columns: 1, left_over: 1 }

expect petals(7, 50.0).count("Z") == 7

test "a number that divides evenly makes a true rectangle" {
  for number in 4..1000 {
    if is_prime(number) { continue }
    Grid { rows, columns, left_over } = grid(number)
    expect 2 <= rows <= columns and left_over == 0
  }
}

test "a motif is defined once, however often it's stamped" {
  var stamps = Stamps()
  expect stamps.print(:rosette(7), :flame, 50).text().contains("#m0")
  expect stamps.print(:block(9), :flame, 50).text().contains("#m1")
  expect stamps.print(:rosette(7), :lime, 30).text().contains("#m0")
  expect stamps.definitions().size == 2
}

test "a large number's motif is small" {
  expect rosette(1_000_003).text().size < 3000
  expect block(3 * 1_000_003).text().size < 3000
}
