// These tests read the finished SVG back, and set it beside the lesson that it's meant to show.
import ./numbers { is_prime }
import ./samples { sample }
import ./viewer { Cloth, Figure, Stamp, border_edge }

// The quickest lessons of several tournaments, near and far, in clear skies and in storms.
fn each_triumph() -> Triumph {
  (seed, distance, static) = each((8, 5, 15), (1, 1, 0), (2, 2, 50), (3, 12, 30), (4, 7, 0))
  sample(seed, distance, static)
}

const purple = "#5d1a78"

test "the borders show the truth, and what the pupil believed in each year" {
  best = each_triumph()
  cloth = Cloth(svg(best))
  expect cloth.years == best.lesson.years.size
  borders = cloth.stamps().filter(stamp => viewer.sky_edge < stamp.x.abs() < border_edge)
  for now, year in best.lesson.years {
    row = borders.filter(stamp => cloth.year_at(stamp.y) == now)
    ours = row.filter(stamp => stamp.x < 0.0)
    theirs = row.filter(stamp => stamp.x > 0.0).map(stamp => Stamp { ..stamp, x: -stamp.x })
    expect ours.size == 9
    expect ours.all(stamp => stamp.figure.is_rosette == is_prime(stamp.figure.number))
    expect ours.all(stamp => stamp.ground is some(ground) and ground != purple)
    theory = year.theory else {
      expect theirs.is_empty()
      continue
    }

    expect (theirs == ours) == theory.is_right()
    expect theirs.size == ours.size
    var first_mistake: Int? = none
    for number in reverse 3..1000 {
      if theory.includes(number) != is_prime(number) { first_mistake = number }
    }

    for index, our in ours {
      their = theirs[index]
      is_large = our.scale > 0.5
      number = if is_large { first_mistake else our.figure.number } else { our.figure.number }
      if theory.includes(number) == is_prime(number) {
        expect their == our
      } else {
        figure = Figure { number, is_rosette: theory.includes(number) }
        expect their == Stamp { ..our, figure, color: their.color, ground: purple }
      }
    }
  }
}
