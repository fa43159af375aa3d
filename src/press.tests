import ./samples { sample }

test "one banner shows in each year, and it gives that year's theory" {
  lesson = sample(each(1..4)).lesson
  for now, year in lesson.years {
    [banner] = banners(Excerpt(lesson)).filter(each => each.from <= now < each.until)[..]
      else panic("not one")
    expect banner.words.ends_with(year.theory?.wording() else "nothing yet")
  }
}
