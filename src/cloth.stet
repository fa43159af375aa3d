// Puts the whole picture together: a lesson, as a length of wax print.
import markup
import ./captions
import ./crossings
import ./layout { cloth_edge, middle_of, pattern_edge, sky_edge, year_height }
import ./motifs { Dye, Motif, Stamps, ink, legend, paper, wax }
import ./pattern
import ./press
import ./theory { in_words }
import ./tournament { Triumph }

const page_width = 1290
const margin = 24
const head_height = 150
const hem_height = 230
const indigo = "#1b2a6b"

pub fn svg(best: Triumph) -> Text {
  var stamps = Stamps()
  length = best.lesson.years.size * year_height
  page_height = margin + head_height + length + hem_height + margin
  halves = pattern.draw(best.lesson, edit stamps)
  sky = crossings.draw(best.lesson, edit stamps)
  ends: Html =
    "{head(best, edit stamps)}<g transform='translate(0 {length})'>{hem(best, edit stamps)}</g>"
  page: Html = """
    <svg xmlns="http://www.w3.org/2000/svg" width="{page_width}" height="{page_height}" viewBox="0 0 {page_width} {page_height}" font-family="Georgia, 'Liberation Serif', serif">
    <title>Nine Is Not Prime: {best.teacher.name} teaches {best.lesson.pupil.name}</title>
    {press.style}<defs>
    <clipPath id="sky"><rect x="{-sky_edge}" width="{2 * sky_edge}" height="{length}"/></clipPath>
    {textures()}
    {pattern.textures()}
    {stamps.definitions()}</defs>
    <rect width="{page_width}" height="{page_height}" fill="{paper}"/>
    <g transform="translate({margin + cloth_edge} {margin + head_height})">
    <g clip-path="url(#sky)">{indigo_ground(sky_edge, 0, length)}
    {sky}</g>
    {halves}
    {selvedges(best.lesson.years.size)}
    {ends}
    {captions.draw(best.lesson)}
    {press.roller(best.lesson, length + hem_height + 2 * margin)}
    </g>
    </svg>

    """
  page.xml()
}

fn textures() -> Html {
  """
    <pattern id="ripples" width="36" height="36" patternUnits="userSpaceOnUse"><g fill="none" stroke="#263a88" stroke-width="1.5"><circle cx="18" cy="18" r="4"/><circle cx="18" cy="18" r="10"/><circle cx="18" cy="18" r="16"/></g><path d="M0 0h0M36 0h0M0 36h0M36 36h0" stroke="#3f57ad" stroke-width="4" stroke-linecap="round"/></pattern>
    <pattern id="teeth" width="24" height="16" patternUnits="userSpaceOnUse"><rect width="24" height="16" fill="#c8252c"/><path d="M0 16L12 0L24 16Z" fill="#f6b21b" stroke="{ink}" stroke-width="1.5"/><circle cx="12" cy="11" r="2" fill="{ink}"/></pattern>
    """
}

fn indigo_ground(edge: Int, top: Int, height: Int) -> Html {
  """
    <g transform="translate({-edge} {top})"><rect width="{2 * edge}" height="{height}" fill="{indigo}"/><rect width="{2 * edge}" height="{height}" fill="url(#ripples)"/></g>
    """
}

fn teeth(top: Int) -> Html {
  """
    <rect transform="translate({-pattern_edge} {top})" width="{2 * pattern_edge}" height="16" fill="url(#teeth)" stroke="{ink}" stroke-width="2"/>
    """
}

// The title is printed between a nine and a seven, and each side is labeled.
fn head(best: Triumph, edit stamps: Stamps) -> Html {
  sky = best.lesson.sky
  side = (sky_edge + pattern_edge) / 2
  distance = sky.distance.with_noun("light-year", "light-years")
  """
    {indigo_ground(pattern_edge, -head_height, head_height)}{teeth(-head_height)}{teeth(-16)}
    <g transform="translate({-side} -88)">{stamps.print(:rosette(7), :marigold, 76)}</g>
    <g transform="translate({side} -88)">{stamps.print(:block(9), :lagoon, 76)}</g>
    <g fill="{wax}"><g font-weight="bold">{legend("NINE IS NOT PRIME", 0, -78, 46, 520)}
    {legend("Earth", -side, -26, 19, 200)}{legend(best.lesson.pupil.name, side, -26, 19, 200)}</g>
    <g font-style="italic">{legend("as taught by {best.teacher.name} ({best.teacher.recipe()})", 0, -52, 18, 500)}
    {legend("across {distance}, through {sky.static}% static", 0, -29, 18, 500)}</g></g>
    """
}

// The cloth ends with the primes that the pupil found.
fn hem(best: Triumph, edit stamps: Stamps) -> Html {
  primes = best.lesson.discoveries.map(discovery => discovery.prime)
  var rosettes = List<Html>()
  for index, prime in primes {
    x = (2 * index + 1 - primes.size) * 120
    dye: Dye = if index % 2 == 0 { :marigold } else { :scarlet }
    rosettes.push("<g transform='translate({x} 98)'>{stamps.print(Motif.of(prime), dye, 140)}</g>")
  }

  words = "Year {best.year}: {best.lesson.pupil.name} has sent back {in_words(primes)}. Nobody told it those."
  """
    {indigo_ground(pattern_edge, 0, hem_height)}{teeth(0)}{teeth(hem_height - 16)}{rosettes}
    <g fill="{wax}" font-style="italic">{legend(words, 0, 198, 22, 880)}</g>
    """
}

// The plain strips along both sides, which count the years.
fn selvedges(years: Int) -> List<Html> {
  var parts = List<Html>()
  width = cloth_edge - pattern_edge
  height = head_height + years * year_height + hem_height
  for side in [-1, 1] {
    x = side * (pattern_edge + width / 2)
    parts.push("""
      <rect x="{x - width / 2}" y="{-head_height}" width="{width}" height="{height}" fill="{wax}" stroke="#cdbb90"/>
      <path d="M{side * pattern_edge} {-head_height}v{height}M{side * sky_edge} 0v{years * year_height}" stroke="{ink}" stroke-width="3"/>

      """)
    for year in 0..years {
      parts.push("""
        <text transform="translate({x + 4} {middle_of(year)}) rotate(-90)" font-size="12" text-anchor="middle" fill="{indigo}">YEAR {year}</text>

        """)
    }
  }

  parts
}
