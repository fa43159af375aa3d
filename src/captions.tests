import ./samples { sample }

test "in every year, the latest belief in the captions is the pupil's" {
  lesson = sample(each(1..6), static: each(0, 40)).lesson
  found = captions(Excerpt(lesson))
  var shown: Theory? = none
  for now, year in lesson.years {
    if found.get(now) is some(:belief(theory, _)) { shown = theory }
    expect shown == year.theory
  }
}

test "the first answer is remarked on" {
  lesson = sample(1, static: 0).lesson
  expect captions(Excerpt(lesson)).get(7) == :aside("{lesson.pupil.name}, delighted, answers 9.")
}

expect wrap("three five seven nine", 10) == ["three five", "seven nine"]
expect paragraph("word ".repeat(60), none).size == 3
