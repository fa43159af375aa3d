// These tests read the finished SVG back, and set it beside the lesson that it's meant to show.
import ./numbers { is_prime }
import ./opening { Opening }
import ./radio { Direction, Reception, Signal }
import ./recipe
import ./samples { Sample, attempt, sample }
import ./viewer { Cloth, Figure, Spot, Stamp, border_edge, is_near }

// Lessons from near and far, in clear skies and in storms, with every habit among them.
fn each_triumph() -> Sample {
  (seed, distance, static, teacher) = each(
    (8, 5, 15, "plod+triage"),
    (1, 1, 0, "plod"),
    (2, 2, 50, "repeat+warn"),
    (3, 12, 30, "leap+correct"),
    (4, 7, 0, "correct"),
    (5, 60, 20, "plod+warn"),
  )
  sample(seed, distance, static, recipe.field([teacher]).last_items(1))
}

// Failures with no theory, with a wrong one, with one prime and with two, and one that's cut short
// before anything can arrive.
fn each_failure() -> Sample {
  (seed, distance, static, habits, max_years, found) = each(
    (8, 3, 100, "repeat", 60, 0),
    (8, 5, 15, "warn", 1000, 0),
    (8, 5, 15, "plod", 40, 1),
    (8, 5, 15, "plod", 41, 2),
    (1, 9, 30, "leap", 1, 0),
  )
  failed = attempt(seed, distance, static, habits, max_years)
  expect failed.lesson.discoveries.size == found
  failed
}

// Lessons that open with 2, with rests, and with the highest prime allowed.
fn each_opening() -> Sample { sample(8, opening: Opening(each([2, 3, 5], [2, 11, 997]))) }

fn each_sample() -> Sample {
  match each(0..3) {
    0 => each_triumph()
    1 => each_failure()
    else => each_opening()
  }
}

fn Sample.cloth(self) -> Cloth { Cloth(svg(@teacher, @lesson)) }

const purple = "#5d1a78"

test "the borders show the truth, and what the pupil believed in each year" {
  shown = each_sample()
  cloth = shown.cloth()
  expect cloth.years == Excerpt(shown.lesson).years.size
  borders = cloth.stamps().filter(stamp => viewer.sky_edge < stamp.x.abs() < border_edge)
  for now, year in Excerpt(shown.lesson).years {
    row = borders.filter(stamp => cloth.year_at(stamp.y) == now)
    ours = row.filter(stamp => stamp.x < 0.0)
    theirs = row.filter(stamp => stamp.x > 0.0).map(stamp => Stamp { ..stamp, x: -stamp.x })
    expect ours.size == 9
    expect ours.all(stamp => stamp.figure.is_rosette == is_prime(stamp.figure.number))
    expect ours.all(stamp => stamp.ground is some(ground) and ground != purple)
    theory = year.theory else {
      expect theirs.is_empty()
      continue
    }

    expect (theirs == ours) == theory.is_right()
    expect theirs.size == ours.size
    var first_mistake: Int? = none
    for number in reverse 3..1000 {
      if theory.includes(number) != is_prime(number) { first_mistake = number }
    }

    for index, our in ours {
      their = theirs[index]
      is_large = our.scale > 0.5
      number = if is_large { first_mistake else our.figure.number } else { our.figure.number }
      if theory.includes(number) == is_prime(number) {
        expect their == our
      } else {
        figure = Figure { number, is_rosette: theory.includes(number) }
        expect their == Stamp { ..our, figure, color: their.color, ground: purple }
      }
    }
  }
}

// What the lesson says of one year's journey in one direction.
data Journey { direction: Direction, sent: Int, signal: Signal?, is_lost: Bool }

fn journeys(lesson: Lesson) -> List<Journey> {
  var found = List<Journey>()
  for sent, year in Excerpt(lesson).years {
    arrival = lesson.years.get(sent + lesson.sky.distance)
    for (direction, signal, heard) in [
      (Direction.outbound, year.earth_sent, arrival?.pupil_heard),
      (Direction.homeward, year.pupil_sent, arrival?.earth_heard),
    ] {
      is_lost = if heard is some(what) {
        what is :static
      } else {
        lesson.sky.drowns(direction, sent)
      }

      found.push(Journey { direction, sent, signal, is_lost })
    }
  }

  found
}

// How much of this journey lies behind a spot, or none if the spot isn't on its way.
fn Journey.progress(self, spot: Spot, distance: Int) -> F64? {
  share = if @direction is :outbound { spot.share } else { 1.0 - spot.share }
  if is_near(spot.time, F64(@sent) + share * F64(distance)) { share } else { none }
}

// The colors that README.md promises.
fn Journey.colors(self, lesson: Lesson) -> List<Text> {
  due = @sent + lesson.sky.distance
  if @signal is some(:correction(_)) { return ["#c8252c"] }
  if @direction is :outbound { return ["#f6b21b", "#ec6a1a"] }
  if lesson.discoveries.any(each => each.year == due) {
    ["#fbeecb"]
  } else {
    ["#16a596", "#a5c93a"]
  }
}

test "each signal has a ribbon, stamped with its number as far as it got" {
  shown = each_sample()
  lesson = shown.lesson
  distance = lesson.sky.distance
  cloth = shown.cloth()
  sky = cloth.indigo()
  beads = cloth.stamps().filter(stamp => {
    stamp.x.abs() < viewer.sky_edge and 0 <= cloth.year_at(stamp.y) < cloth.years
  })

  var ribbons_seen = 0, beads_seen = 0
  for journey in journeys(lesson) {
    signal = journey.signal else continue
    [ribbon] = sky.ribbons.filter(each => journey.progress(each.from, distance) == 0.0)[..]
      else panic("year {journey.sent} should have one {journey.direction} ribbon")
    reach = journey.progress(ribbon.to, distance) else panic("it isn't at the speed of light")
    expect if journey.is_lost {
      0.0 < reach < 1.0 and sky.cracks.has(ribbon.to)
    } else {
      reach == 1.0
    }

    expect journey.colors(lesson).has(ribbon.color)

    own = beads.filter(
      bead => bead.color == ribbon.color and ribbon.passes(cloth.spot(bead.x, bead.y))
    )
    number = signal.number()
    expect own.all(bead => bead.figure == Figure { number, is_rosette: is_prime(number) })
    if journey.sent + distance < cloth.years {
      expect if journey.is_lost { 1 <= own.size <= 2 } else { own.size == 3 }
    }

    ribbons_seen += 1
    beads_seen += own.size
  }

  // So there's no ribbon without a signal, and no stamp past the end of a ribbon.
  expect ribbons_seen == sky.ribbons.size and beads_seen == beads.size
}

test "the indigo cracks once for each year of static, whether or not a signal was sent" {
  shown = each_sample()
  cracks = shown.cloth().indigo().cracks
  lost = journeys(shown.lesson).filter(journey => journey.is_lost)
  expect cracks.size == lost.size
  for journey in lost {
    expect cracks.any(crack => {
      journey.progress(crack, shown.lesson.sky.distance) is some(share) and 0.0 < share < 1.0
    })
  }
}

fn squarest_rows(tiles: Int) -> Int {
  var rows = 1
  for divisor in 2..=tiles.isqrt() {
    if tiles % divisor == 0 { rows = divisor }
  }

  rows
}

// The caption that this year should have, from nothing that happens to the pupil later.
fn caption_for(lesson: Lesson, now: Int) -> Text {
  name = lesson.pupil.name
  if now == 0 { return "{name} has heard nothing yet." }
  year = lesson.years[now]
  before = lesson.years[now - 1]
  var news = List<Text>()
  if year.theory is some(theory) and year.theory != before.theory {
    news.push("{name} believes in {theory.wording()}")
  }

  if year.pupil_sent is some(:example(number))
      and lesson.discoveries.any(each => each.prime == number) {
    news.push("{name} sends {number}, a prime that nobody has told it.")
  }

  if not news.is_empty() { return news.join(" ") }
  if year.pupil_sent is some(:example(number)) {
    if lesson.years[..now].all(earlier => earlier.pupil_sent is none) {
      return name
        + if is_prime(number) { " ventures {number}." } else { ", delighted, answers {number}." }
    }
  }

  if year.pupil_heard is :static { return "Only static." }
  :clear(:correction(number)) = year.pupil_heard else return ""
  rows = squarest_rows(number)
  remark = if before.theory?.includes(number) == false { "It knew that by now." } else { "Oh." }
  "It hears that {number} is {rows} × {number / rows}. {remark}"
}

test "each caption stands beside the year that it tells of" {
  shown = each_sample()
  for now, caption in shown.cloth().captions() { expect caption == caption_for(shown.lesson, now) }
}

test "every change of theory and every prime found has a caption" {
  shown = each_sample()
  captions = shown.cloth().captions()
  for (year, theory) in shown.lesson.changes_of_mind() {
    expect captions[year].contains(theory.wording())
  }

  for discovery in shown.lesson.discoveries {
    expect captions[discovery.year - shown.lesson.sky.distance].contains("sends {discovery.prime},")
  }
}

test "the roller's banner changes just as it passes the signal that changed the pupil's mind" {
  shown = each_sample()
  name = shown.lesson.pupil.name
  banners = shown.cloth().banners()
  for now, year in Excerpt(shown.lesson).years {
    words = if year.theory is some(theory) {
      "{name} believes in {theory.wording()}"
    } else {
      "{name} has heard nothing yet"
    }

    // Just after this year's signal arrives, and just before the next one does.
    for time in [F64(now) + 0.01, F64(now) + 0.99] {
      expect banners.filter(each => each.from <= time < each.until).map(each => each.words)
        == [words]
    }
  }
}

test "nothing shows before the roller reaches it, and each stamp opens as the roller gets there" {
  cloth = each_sample().cloth()
  expect cloth.starts_hidden()
  expect cloth.leads().size > cloth.years and cloth.leads().all(lead => 0.0 < lead < 0.51)

  // The viewer takes these rules for granted when it works out where the roller is.
  style = cloth.elements.first_where(each => each.tag.name == "style") else panic("no style")
  for rule in [
    ".roller \{ animation: roll linear }",
    "roll \{ from \{ transform: translateY(0) } to \{ transform: translateY(var(--bottom)) } }",
    ".page:not(:has(.roller)) :is(.lift, .feed, .rewind, .opens, .settles) \{ animation-name: none }",
    ".page \{ animation-name: fit; --lift: min(0px, 100vh - var(--full-view)) }",
    "fit \{ from, to \{ min-height: min(100vh, var(--full-view)); max-height: 100vh } }",
    ".lift \{ animation: lift linear }",
    "lift \{ to \{ transform: translateY(var(--lift)) } }",
    ".feed \{ animation: feed linear }",
    "feed \{ from \{ transform: translateY(var(--lift)) } to \{ transform: translateY(calc(var(--lift) + var(--fed))) } }",
    ".rewind \{ animation: rewind ease-in-out }",
    "rewind \{ from, 75% \{ transform: translateY(calc(var(--lift) + var(--fed))) } }",
    ".banner \{ animation-name: show }",
    "show \{ from, to \{ opacity: 1 } }",
    ".opens \{ animation: open calc(2.8s * var(--share)) ",
    ".settles \{ animation: settle calc(2s * var(--share)) ",
  ] {
    expect style.words.contains(rule)
  }
}

// A cloth of this many years. Its planet is too far away for any of them to be left off.
fn cloth_of(years: Int) -> Cloth {
  cloth = attempt(1, years / 2, 0, "plod", years - 1).cloth()
  expect cloth.years == years
  cloth
}

test "no cloth takes over two minutes, and a shorter one keeps its pace" {
  // With its hem, a cloth of 76 years is the longest that fits.
  cloth = cloth_of(each(2, 41, 76, 77, 300))
  expect cloth.playing_ms() <= 120_000.0
  if cloth.years <= 76 {
    expect cloth.ms_per_year().round() == 1500.0
  } else {
    expect cloth.playing_ms() == 120_000.0
  }
}

// From the top of the roller to the end of the fringe under its banner.
const roller_height = 112.0

test "the roller and its banner stay in view in any window from 600 pixels, on any length of cloth" {
  cloth = cloth_of(each(2, 3, 4, 5, 41, 76, 77, 300))

  // The view starts to move in the first few seconds, so there are more moments there.
  shares = List.filled_by(101, step => F64(step) / 100.0)
    + List.filled_by(21, step => (F64(step) / 20.0).powi(3))
  moments = shares.map(share => share * cloth.printing_ms())
  for window in 600..=1000 by 25 {
    for ms in moments {
      top = cloth.roller_in_window(ms, F64(window))
      expect 150.0 < top < 650.0 and top + roller_height <= cloth.height_in_window(F64(window))
    }
  }
}

test "the view rests on the hem, and the finished cloth is left whole" {
  cloth = cloth_of(each(41, 300))
  rewind = try cloth.elements.first_where(each => each.get("class") == "rewind")
  expect rewind.get("style") == "animation-delay:{cloth.printing_ms()}ms;animation-duration:6000ms"

  // No animation repeats, or leaves anything moved or cropped once it's over.
  style = try cloth.elements.first_where(each => each.tag.name == "style")
  for word in ["forwards", "both", "infinite"] { expect not style.words.contains(word) }
}

test "a motif has as many petals and rays, or tiles, as its number says, unless tiles would blur" {
  figures = each_sample().cloth().counted_figures()
  expect figures.size >= 16
  for (figure, count) in figures {
    spare = if is_prime(figure.number) { 1 } else { 0 }
    tiles = figure.number - spare
    rows = squarest_rows(tiles)
    would_blur = not figure.is_rosette and (tiles > 169 or tiles / rows > 23)
    expect count == if would_blur { min(rows, 8) * 8 + spare } else { figure.number }
  }
}

test "2 is a rosette with two petals" {
  figures = each_opening().cloth().counted_figures()
  expect figures.filter(((figure, _)) => figure.number == 2)
    == [(Figure { number: 2, is_rosette: true }, 2)]
}

test "every block's tiles are wide enough to see, even in a storm's long lesson" {
  cloth = sample(8, static: 85).cloth()
  widths = cloth.tile_widths()
  expect widths.has(9409)
  for stamp in cloth.stamps() {
    if not stamp.figure.is_rosette {
      expect (try widths.get(stamp.figure.number)) * stamp.scale >= 1.5
    }
  }
}

test "the key gives the meaning of each shape, and of each ribbon's color" {
  cloth = each_sample().cloth()
  entries = cloth.key()
  expected: List<(Text, List<Text>, Figure?)> = [
    ("a prime", ["#f6b21b"], Figure { number: 7, is_rosette: true }),
    ("not a prime", ["#16a596"], Figure { number: 9, is_rosette: false }),
    ("the pupil's mistake", [purple, "#f58ac0"], Figure { number: 9, is_rosette: true }),
    ("no theory yet", ["#fbeecb"], none),
    ("static", ["#dfe7fb"], none),
    ("a prime from Earth", ["#f6b21b", "#ec6a1a"], none),
    ("a correction", ["#c8252c"], none),
    ("the pupil's answer", ["#16a596", "#a5c93a"], none),
    ("a prime found", ["#fbeecb"], none),
  ]
  expect entries.map(entry => (entry.meaning, entry.colors, entry.figure)) == expected
  for ribbon in cloth.indigo().ribbons {
    expect entries.any(entry => entry.figure is none and entry.colors.has(ribbon.color))
  }
}

test "the head names the lesson, and the hem has the primes that the pupil found" {
  shown = each_triumph()
  lesson = shown.lesson
  name = lesson.pupil.name
  cloth = shown.cloth()
  texts = cloth.elements.filter(each => each.tag.name == "text")
  expect texts.any(each => each.words == "Earth" and each.x + viewer.float(each.get("x")) < 0.0)
  expect texts.any(each => each.words == name and each.x + viewer.float(each.get("x")) > 0.0)

  [a, b, c] = lesson.discoveries.map(each => each.prime)[..] else panic("there are three")
  years = if lesson.sky.distance == 1 { "year" } else { "years" }
  for words in [
    "as taught by {shown.teacher.name} ({shown.teacher.recipe()})",
    "across {lesson.sky.distance} light-{years}, through {lesson.sky.static}% static",
    "Year {cloth.years - 1}: {name} has sent back {a}, {b} and {c}. Nobody told it those.",
  ] {
    expect texts.any(each => each.words == words)
  }

  hem = cloth.stamps().filter(stamp => cloth.year_at(stamp.y) >= cloth.years)
  expect hem.map(stamp => stamp.figure)
    == [a, b, c].map(number => Figure { number, is_rosette: true })
}

test "a failed lesson's cloth says that it failed, when, and what the pupil believed" {
  failed = each_failure()
  lesson = failed.lesson
  name = lesson.pupil.name
  cloth = failed.cloth()
  last = lesson.years.size - 1
  primes = lesson.discoveries.map(each => each.prime)
  expect cloth.hem() == [
    "The lesson failed after {last} {if last == 1 { "year" } else { "years" }}.",
    match primes[..] {
      [a] => "{name} sent back only {a}."
      [a, b] => "{name} sent back only {a} and {b}."
      else => "{name} sent back no prime that counted."
    },
    match lesson.years[last].theory {
      some(theory) => "At the end, {name} believed in {theory.wording()}."
      none => "At the end, {name} had heard nothing, and had no theory."
    },
  ]

  rosettes = cloth.stamps().filter(stamp => cloth.year_at(stamp.y) >= cloth.years)
  expect rosettes.map(stamp => stamp.figure.number) == primes
  for boast in ["teaches", "taught", "Nobody told it those"] {
    expect not cloth.elements.any(each => each.words.contains(boast))
  }
}

test "a planet that's too far to count the years to still has a cloth" {
  cloth = attempt(1, Int.max_value(), 30, "plod", 20).cloth()
  expect cloth.years == 21 and cloth.indigo().ribbons.size == 21
}

test "neither the page nor the sky's outline crops the lesson" {
  cloth = each_sample().cloth()
  page = cloth.elements[0]
  width = viewer.float(page.get("width"))
  height = viewer.float(page.get("height"))

  // The scale stays at 1, even while a short page has grown to make room for the roller.
  expect page.get("viewbox") == "0 0 {width} {max(height, cloth.height_in_window(2000.0))}"
  expect page.get("preserveaspectratio") == "xMinYMin slice"
  expect cloth.stamps().all(stamp => page.x < stamp.x < page.x + width and 0.0 < stamp.y < height)

  clip = cloth.elements.find_where(each => each.get("id") == "sky") else panic("there's no outline")
  outline = cloth.inside(clip)[0]
  expect outline.get("x") == "{-viewer.sky_edge}" and outline.get("y") == ""
  expect viewer.float(outline.get("width")) == 2.0 * viewer.sky_edge
  expect viewer.float(outline.get("height")) == F64(cloth.years) * cloth.year_height
}
