// The two halves of the pattern. Ours shows some numbers as they are, and the pupil's is its mirror
// image, showing the same numbers as the pupil believed them to be in that year.
import markup
import ./excerpt { Excerpt }
import ./layout { middle_of, pattern_edge, sky_edge, year_height }
import ./motifs { Motif, Stamps }
import ./numbers { is_prime }
import ./pace { Pace }
import ./palette { Dye, ink, mistake_ground, wax, wax_outline, wax_shadow }
import ./press
import ./theory { Theory }

// The small squares repeat every two years, in lines of four. Primes alternate with the numbers
// that pupils mistake for primes, from the ones that they soon give up to the last that they do.
const repeat: List<Int> = [
  9, 3, 49, 11,
  5, 25, 17, 121,
  15, 7, 77, 19,
  13, 35, 23, 143,
]

const line_length = 4
const small = year_height / 2

const large_repeat: List<Int> = [3, 5, 7, 9]

// `x` is the distance of its center from the cloth's center line.
data Square { number: Int, x: Int, y: Int, size: Int }

// A year has one large square beside the sky, and two lines of small ones.
fn squares(year: Int) -> List<Square> {
  number = large_repeat[year % large_repeat.size]
  var found: List<Square> = [
    Square { number, x: sky_edge + year_height / 2, y: middle_of(year), size: year_height },
  ]
  for line in 2 * year..2 * year + 2 {
    for column in 0..line_length {
      found.push(Square {
        number: repeat[(line * line_length + column) % repeat.size],
        x: sky_edge + year_height + column * small + small / 2,
        y: line * small + small / 2,
        size: small,
      })
    }
  }

  found
}

data Look { motif: Motif, dye: Dye, ground: Literal }

fn our_look(square: Square, year: Int) -> Look {
  motif = Motif.of(square.number)
  is_large = square.size > small
  match motif {
    :rosette(_) if is_large => Look { motif, dye: :marigold, ground: Dye.scarlet.main }
    :rosette(_) if year % 2 == 0 => Look { motif, dye: :scarlet, ground: Dye.marigold.main }
    :rosette(_) => Look { motif, dye: :woad, ground: Dye.marigold.main }
    :block(_) if is_large => Look { motif, dye: :woad, ground: Dye.marigold.main }
    :block(_) => Look { motif, dye: :lagoon, ground: Dye.ivory.main }
  }
}

// A mistake gets the other motif, in colors that appear nowhere in our half. The large square shows
// the theory's first mistake, so that a wrong theory can't hide by getting the repeat right.
fn pupil_look(square: Square, year: Int, theory: Theory) -> Look {
  claim if theory.is_right() { result == our_look(square, year) }
  claim if square.size > small and not theory.is_right() { result != our_look(square, year) }

  number = if square.size > small {
    theory.first_mistake() else square.number
  } else {
    square.number
  }

  believed = theory.includes(number)
  if believed == is_prime(number) { return our_look(square, year) }
  motif: Motif = if believed { :rosette(number) } else { :block(number) }
  Look { motif, dye: :orchid, ground: mistake_ground }
}

pub fn draw(excerpt: Excerpt, pace: Pace, edit stamps: Stamps) -> List<Html> {
  var parts = List<Html>()
  for now, year in excerpt.years {
    if year.theory is none { parts.push(undyed(now)) }
    for square in squares(now) {
      parts.push(print(square, -square.x, our_look(square, now), pace, edit stamps))
      if year.theory is some(theory) {
        parts.push(print(square, square.x, pupil_look(square, now, theory), pace, edit stamps))
      }
    }
  }

  parts
}

fn print(square: Square, x: Int, look: Look, pace: Pace, edit stamps: Stamps) -> Html {
  half = square.size / 2
  var stamp = stamps.print(look.motif, look.dye, square.size * 9 / 10)
  if square.size > small {
    stamp = press.animate(stamp, look.motif, square.y - half, pace)
  }

  """
    <g transform="translate({x} {square.y})"><rect x="{-half}" y="{-half}" width="{square.size}" height="{square.size}" fill="{look.ground}" stroke="{ink}"/>{stamp}</g>

    """
}

// The pupil's half, before it has heard anything.
fn undyed(year: Int) -> Html {
  """
    <rect transform="translate({sky_edge} {year * year_height})" width="{pattern_edge - sky_edge}" height="{year_height}" fill="url(#undyed)"/>

    """
}

pub fn textures() -> Html {
  """
    <pattern id="undyed" width="{small}" height="{small}" patternUnits="userSpaceOnUse"><rect width="{small}" height="{small}" fill="{wax}" stroke="{wax_shadow}"/><circle cx="{small / 2}" cy="{small / 2}" r="9" fill="none" stroke="{wax_outline}" stroke-width="2" stroke-dasharray="2 3"/></pattern>

    """
}
