fn drowned_years(sky: Sky, direction: Direction) -> List<Int> {
  var years = List<Int>()
  for year in 0..2000 {
    if sky.drowns(direction, year) { years.push(year) }
  }

  years
}

test "static drowns its share of the years" {
  direction = each(Direction.all)
  expect drowned_years(Sky { distance: 1, static: 0, seed: 1 }, direction).size == 0
  expect 440 <= drowned_years(Sky { distance: 1, static: 25, seed: 1 }, direction).size <= 560
  expect drowned_years(Sky { distance: 1, static: 100, seed: 1 }, direction).size == 2000
}

test "each direction and each seed has its own static" {
  sky = Sky { distance: 1, static: 25, seed: 1 }
  expect drowned_years(sky, :outbound) != drowned_years(sky, :homeward)
  expect drowned_years(sky, :outbound) != drowned_years(Sky { ..sky, seed: 2 }, :outbound)
}

test "a signal arrives whole or not at all" {
  sky = Sky { distance: 1, static: 0, seed: 1 }
  expect sky.carry(:outbound, 0, :example(3)) == :clear(:example(3))
  expect sky.carry(:outbound, 0, none) == :silence
  expect Sky { ..sky, static: 100 }.carry(:outbound, 0, :example(3)) == :static
}
