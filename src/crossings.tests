import ./samples { sample }

test "a ribbon reaches the far edge just when its signal is heard there" {
  lesson = sample(each(1, 2), distance: each(1, 7), static: 30).lesson
  for crossing in crossings(Excerpt(lesson)) {
    due = crossing.sent + lesson.sky.distance
    year = lesson.years.get(due) else continue
    is_outbound = crossing.direction is :outbound
    heard = if is_outbound { year.pupil_heard } else { year.earth_heard }
    far_edge = if is_outbound { 240.0 } else { -240.0 }
    expect crossing.point(0.0) == Point { x: -far_edge, y: F64(middle_of(crossing.sent)) }
    expect crossing.point(1.0) == Point { x: far_edge, y: F64(middle_of(due)) }
    expect (crossing.reach() < 1.0) == (heard is :static)
    if heard is :clear(signal) { expect crossing.signal == signal }
  }
}

test "the ribbons that are marked as discoveries carry them" {
  lesson = sample(1).lesson
  marked = crossings(Excerpt(lesson)).filter(crossing => crossing.is_discovery)
  expect marked.filter_map(crossing => crossing.signal?.number())
    == lesson.discoveries.map(discovery => discovery.prime)
}

test "only static crackles the indigo" {
  var stamps = Stamps()
  clear = sample(1, static: 0).lesson
  stormy = sample(1, static: 30).lesson
  expect not draw(Excerpt(clear), Pace(5000), edit stamps).text().contains("crackle")
  expect draw(Excerpt(stormy), Pace(5000), edit stamps).text().contains("crackle")
}
