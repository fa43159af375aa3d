// Puts the whole picture together: a lesson, as a length of wax print.
import markup
import ./captions
import ./crossings
import ./excerpt { Excerpt }
import ./key
import ./layout { cloth_edge, middle_of, pattern_edge, sky_edge, year_height }
import ./lesson { Lesson, discoveries_needed }
import ./motifs { Motif, Stamps, legend }
import ./pace { Pace }
import ./palette { Dye, indigo, indigo_dot, indigo_ripple, ink, pale_indigo, wax, wax_outline }
import ./pattern
import ./press
import ./tournament { Entrant }
import ./wording { in_words, in_years }

const page_width = 1290
const margin = 24
const title_height = 150
const head_height = key.height + title_height
const hem_height = 230

pub fn svg(teacher: Entrant, lesson: Lesson) -> Text {
  var stamps = Stamps()
  excerpt = Excerpt(lesson)
  years = excerpt.years.size
  length = years * year_height
  pace = Pace(length + hem_height + 2 * margin)
  halves = pattern.draw(excerpt, pace, edit stamps)
  sky = crossings.draw(excerpt, pace, edit stamps)
  ends: Html = "{head(teacher, lesson, edit stamps)}<g transform='translate(0 {length})'>{hem(lesson, edit stamps)}</g>"
  cloth: Html = """
    <g transform="translate({margin + cloth_edge} {margin + head_height})">
    <g clip-path="url(#sky)">{indigo_ground(sky_edge, 0, length)}
    {sky}</g>
    {halves}
    {selvedges(years)}
    {ends}
    {captions.draw(excerpt)}
    {press.roller(excerpt, pace)}
    </g>
    """
  teaches = if lesson.has_succeeded() { "teaches" } else { "fails to teach" }
  picture = press.Picture {
    title: "Nine Is Not Prime: {teacher.name} {teaches} {lesson.pupil.name}",
    width: page_width,
    height: margin + head_height + length + hem_height + margin,
    start: margin + head_height,
    definitions: [sky_outline(length), textures(), pattern.textures()] + stamps.definitions(),
    cloth,
  }

  page = press.page(picture, pace)
  page.xml()
}

fn sky_outline(length: Int) -> Html {
  """
    <clipPath id="sky"><rect x="{-sky_edge}" width="{2 * sky_edge}" height="{length}"/></clipPath>

    """
}

fn textures() -> Html {
  """
    <pattern id="ripples" width="36" height="36" patternUnits="userSpaceOnUse"><g fill="none" stroke="{indigo_ripple}" stroke-width="1.5"><circle cx="18" cy="18" r="4"/><circle cx="18" cy="18" r="10"/><circle cx="18" cy="18" r="16"/></g><path d="M0 0h0M36 0h0M0 36h0M36 36h0" stroke="{indigo_dot}" stroke-width="4" stroke-linecap="round"/></pattern>
    <pattern id="teeth" width="24" height="16" patternUnits="userSpaceOnUse"><rect width="24" height="16" fill="{Dye.scarlet.main}"/><path d="M0 16L12 0L24 16Z" fill="{Dye.marigold.main}" stroke="{ink}" stroke-width="1.5"/><circle cx="12" cy="11" r="2" fill="{ink}"/></pattern>

    """
}

fn indigo_ground(edge: Int, top: Int, height: Int) -> Html {
  """
    <g transform="translate({-edge} {top})"><rect width="{2 * edge}" height="{height}" fill="{indigo}"/><rect width="{2 * edge}" height="{height}" fill="url(#ripples)"/></g>
    """
}

fn teeth(top: Int) -> Html {
  """
    <rect transform="translate({-pattern_edge} {top})" width="{2 * pattern_edge}" height="16" fill="url(#teeth)" stroke="{ink}" stroke-width="2"/>
    """
}

// Below the key, the title is printed between a nine and a seven, and each side is labeled.
fn head(teacher: Entrant, lesson: Lesson, edit stamps: Stamps) -> Html {
  sky = lesson.sky
  side = (sky_edge + pattern_edge) / 2
  distance = sky.distance.with_noun("light-year", "light-years")
  taught = if lesson.has_succeeded() { "taught" } else { "attempted" }
  """
    {indigo_ground(pattern_edge, -head_height, head_height)}{teeth(-title_height)}{teeth(-16)}
    <g transform="translate(0 {-head_height})">{key.draw(edit stamps)}</g>
    <g transform="translate({-side} -88)">{stamps.print(:rosette(7), :marigold, 76)}</g>
    <g transform="translate({side} -88)">{stamps.print(:block(9), :lagoon, 76)}</g>
    <g fill="{wax}"><g font-weight="bold">{legend("NINE IS NOT PRIME", 0, -78, 46, 520)}
    {legend("Earth", -side, -26, 19, 200)}{legend(lesson.pupil.name, side, -26, 19, 200)}</g>
    <g font-style="italic">{legend("as {taught} by {teacher.name} ({teacher.recipe()})", 0, -52, 18, 500)}
    {legend("across {distance}, through {sky.static}% static", 0, -29, 18, 500)}</g></g>
    """
}

fn hem(lesson: Lesson, edit stamps: Stamps) -> Html {
  outcome = if lesson.success_year() is some(year) {
    success(lesson, year, edit stamps)
  } else {
    failure(lesson, edit stamps)
  }

  "{indigo_ground(pattern_edge, 0, hem_height)}{teeth(0)}{teeth(hem_height - 16)}{outcome}"
}

fn success(lesson: Lesson, year: Int, edit stamps: Stamps) -> Html {
  primes = lesson.primes_found()
  words = "Year {year}: {lesson.pupil.name} has sent back {in_words(primes)}. Nobody told it those."
  """
    {trophies(primes, 98, 140, edit stamps)}
    <g fill="{wax}" font-style="italic">{legend(words, 0, 198, 22, 880)}</g>
    """
}

fn failure(lesson: Lesson, edit stamps: Stamps) -> Html {
  name = lesson.pupil.name
  primes = lesson.primes_found()
  found = if primes.is_empty() { "no prime that counted" } else { "only {in_words(primes)}" }
  belief = if lesson.last_theory() is some(theory) {
    "believed in {theory.wording()}"
  } else {
    "had heard nothing, and had no theory"
  }

  """
    {trophies(primes, 108, 80, edit stamps)}
    <g fill="{wax}"><g font-weight="bold">{legend("The lesson failed after {in_years(lesson.last_year())}.", 0, 54, 30, 880)}</g>
    <g font-style="italic">{legend("{name} sent back {found}.", 0, 174, 20, 880)}
    {legend("At the end, {name} {belief}.", 0, 200, 20, 880)}</g></g>
    """
}

// A rosette for each prime that the pupil found, and an empty ring for each that it still needed.
fn trophies(primes: [Int], y: Int, size: Int, edit stamps: Stamps) -> List<Html> {
  var parts = List<Html>()
  for index in 0..discoveries_needed {
    x = (2 * index + 1 - discoveries_needed) * 120
    dye: Dye = if index % 2 == 0 { :marigold } else { :scarlet }
    trophy: Html = if primes.get(index) is some(prime) {
      stamps.print(Motif.of(prime), dye, size)
    } else {
      "<circle r='{size / 2 - 2}' fill='none' stroke='{pale_indigo}' stroke-width='3' stroke-dasharray='5 7'/>"
    }

    parts.push("<g transform='translate({x} {y})'>{trophy}</g>")
  }

  parts
}

// The plain strips along both sides, which count the years.
fn selvedges(years: Int) -> List<Html> {
  var parts = List<Html>()
  width = cloth_edge - pattern_edge
  height = head_height + years * year_height + hem_height
  for side in [-1, 1] {
    x = side * (pattern_edge + width / 2)
    parts.push("""
      <rect x="{x - width / 2}" y="{-head_height}" width="{width}" height="{height}" fill="{wax}" stroke="{wax_outline}"/>
      <path d="M{side * pattern_edge} {-head_height}v{height}M{side * sky_edge} 0v{years * year_height}" stroke="{ink}" stroke-width="3"/>

      """)
    for year in 0..years {
      parts.push("""
        <text transform="translate({x + 4} {middle_of(year)}) rotate(-90)" font-size="12" text-anchor="middle" fill="{indigo}">YEAR {year}</text>

        """)
    }
  }

  parts
}
