// The key to the cloth's colors and shapes.
import markup
import ./crossings { ribbon_along }
import ./layout { pattern_edge }
import ./motifs { Stamps }
import ./palette { Dye, indigo_vein, mistake_ground, wax }

pub const height = 72
const columns = 5

// The top of the key is at y = 0.
pub fn draw(edit stamps: Stamps) -> Html {
  mistake = stamps.print(:rosette(9), :orchid, 28)
  entries: List<(Html, Text)> = [
    (stamps.print(:rosette(7), :marigold, 32), "a prime"),
    (stamps.print(:block(9), :lagoon, 32), "not a prime"),
    ("{patch(mistake_ground)}{mistake}", "the pupil's mistake"),
    (patch(wax), "no theory yet"),
    (cracks(), "static"),
    (ribbons([:marigold, :flame]), "a prime from Earth"),
    (ribbons([:scarlet]), "a correction"),
    (ribbons([:lagoon, :lime]), "the pupil's answer"),
    (ribbons([:ivory]), "a prime found"),
  ]

  var parts = List<Html>()
  for index, (sample, meaning) in entries {
    x = 50 - pattern_edge + index % columns * (2 * pattern_edge / columns)
    y = 23 + index / columns * 32
    parts.push("""
      <g transform="translate({x} {y})">{sample}<text x="24" y="5" font-size="15" fill="{wax}">{meaning}</text></g>

      """)
  }

  "<g class='key'>{parts}</g>"
}

fn patch(color: Literal) -> Html {
  "<rect x='-15' y='-15' width='30' height='30' fill='{color}'/>"
}

fn cracks() -> Html {
  "<path d='M-15 -8l8 1l7 7l6 -8l9 -3M0 0l8 3l6 9M0 0l-7 5l-2 9M0 0l-2 -14' fill='none' stroke='{indigo_vein}' stroke-width='1.6'/>"
}

// Short pieces of ribbon, one above another.
fn ribbons(dyes: [Dye]) -> Html {
  var parts = List<Html>()
  for index, dye in dyes {
    parts.push(ribbon_along("M-16 {(2 * index + 1 - dyes.size) * 5}h32", dye, 7.0))
  }

  "{parts}"
}
