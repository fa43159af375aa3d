// Reads a cloth back from its SVG, as somebody who looks at it would. It imports none of the
// drawing code, and takes its scale of years from the labels on the selvedge.
import html
import math { tau }

// Where the parts of the cloth end, in pixels from its center line.
pub const sky_edge = 240.0
pub const border_edge = 456.0

const outline = "#120d2b"

pub data Element {
  tag: html.Tag,
  parent: Int?,
  end: Int,     // the index after its last descendant
  x: F64,       // where its origin is, from the center line
  y: F64,       // and from the top of the page
  words: Text,  // its own text
}

pub fn Element.get(self, name: Str) -> Text { @tag.get(name) else "" }

pub fn float(text: Str) -> F64 { text.to_float() else panic("{text} isn't a number") }

pub fn between(text: Str, start: Str, end: Str) -> Str? {
  (try text.cut_text(start).1).cut_text(end).0
}

fn elements(svg: Str) -> List<Element> {
  var found = List<Element>(), open = List<Int>()
  for token in html.tokens(svg) {
    match token {
      :start(tag) => {
        parent = open.last()
        (x, y) = if parent is some(at) { (found[at].x, found[at].y) } else { (0.0, 0.0) }
        shift = (between(tag.get("transform") else "", "translate(", ")") else "0 0").words()
          .map(word => float(word))
        if not tag.is_self_closing { open.push(found.size) }
        found.push(Element {
          tag,
          parent,
          end: found.size + 1,
          x: x + shift[0],
          y: y + shift[1],
          words: "",
        })
      }
      :end(_) => found[open.pop() else panic("nothing is open")].end = found.size
      :text(words) => if open.last() is some(at) { found[at].words.add(words) }
      :comment(_) => {}
    }
  }

  center = (found.first_where(each => each.tag.get("clip-path") is not none) else panic("no sky")).x
  for edit element in found { element.x -= center }
  found
}

pub type Cloth {
  pub readonly elements: List<Element>,
  top: F64,
  roller: Int,  // its index among the elements
  pub readonly year_height: F64,
  pub readonly years: Int,
}

pub fn Cloth.new(svg: Str) -> Cloth {
  all = elements(svg)
  labels = all.filter(each => each.words.starts_with("YEAR ") and each.x < 0.0)
  year_height = labels[1].y - labels[0].y
  for year, label in labels {
    expect label.words == "YEAR {year}" and label.y == labels[0].y + F64(year) * year_height
  }

  roller = all.find_where(each => each.get("class") == "roller") else panic("there's no roller")
  Cloth {
    top: labels[0].y - year_height / 2.0,
    roller,
    year_height,
    years: labels.size,
    elements: all,
  }
}

// The time at this height on the page. A whole number is the middle of that year.
pub fn Cloth.time_at(self, y: F64) -> F64 { (y - @top) / @year_height - 0.5 }

pub fn Cloth.year_at(self, y: F64) -> Int {
  (@time_at(y) + 0.5).floor().to_int() else panic("it's off the page")
}

pub fn Cloth.inside(self, index: Int) -> [Element] { @elements[index + 1..@elements[index].end] }

// A motif, by its shape and the number that's written on it.
pub data Figure { number: Int, is_rosette: Bool }

fn figure(parts: [Element]) -> Figure {
  numeral = parts.first_where(part => part.tag.name == "text") else panic("it has no number")
  Figure {
    number: numeral.words.to_int() else panic("it has no number"),
    is_rosette: parts.any(part => part.get("d").contains("Q")),
  }
}

// `ground` is the square that it's printed on, if there is one.
pub data Stamp { figure: Figure, x: F64, y: F64, scale: F64, color: Text, ground: Text? }

pub fn Cloth.stamps(self) -> List<Stamp> {
  var figures = Map<Text, Figure>(), found = List<Stamp>()
  for index, element in @elements {
    if element.tag.name == "g" and element.tag.get("id") is some(id) {
      figures["#{id}"] = figure(@inside(index))
    }

    if element.tag.name != "use" { continue }
    under = @elements[index - if @elements[index - 1].tag.get("class") is none { 1 } else { 2 }]
    found.push(Stamp {
      figure: figures.get(element.get("href")) else panic("it isn't defined"),
      x: element.x,
      y: element.y,
      scale: float(between(element.get("transform"), "scale(", ")") else "1"),
      color: element.get("fill"),
      ground: if under.tag.name == "rect" { under.get("fill") } else { none },
    })
  }

  found
}

// A place in the sky. `share` is 0 at Earth's edge and 1 at the pupil's.
pub data Spot { share: F64, time: F64 }

pub fn Cloth.spot(self, x: F64, y: F64) -> Spot {
  Spot { share: (x + sky_edge) / (2.0 * sky_edge), time: @time_at(y) }
}

// The points of a path that's made of straight lines.
fn Cloth.points(self, path: Element) -> List<Spot> {
  numbers = path.get("d").replace("M", " ").replace("L", " ").words().map(word => float(word))
  numbers.chunks(2).map(pair => @spot(path.x + pair[0], path.y + pair[1]))
}

pub data Ribbon { from: Spot, to: Spot, color: Text }

pub data Indigo { ribbons: List<Ribbon> = [], cracks: List<Spot> = [] }

pub fn Cloth.indigo(self) -> Indigo {
  sky = @elements.find_where(each => each.tag.get("clip-path") is not none) else panic("no sky")
  var found = Indigo {}
  for path in @inside(sky).filter(each => each.tag.name == "path") {
    group = @elements[path.parent else panic("it's inside the sky")]
    if group.get("class") == "crackle" {
      // The veins are drawn last, and all begin at the crack's center.
      if @elements[group.end - 1].get("d") == path.get("d") { found.cracks.push(@points(path)[0]) }
    } else if path.get("stroke") != outline {
      [from, to] = @points(path)[..] else panic("a ribbon is straight")
      found.ribbons.push(Ribbon { from, to, color: path.get("stroke") })
    }
  }

  found
}

// Coordinates are written to a hundredth of a pixel.
pub fn is_near(a: F64, b: F64) -> Bool { (a - b).abs() < 0.001 }

// Says whether a spot is on the part of the ribbon that's drawn.
pub fn Ribbon.passes(self, spot: Spot) -> Bool {
  along = (spot.share - @from.share) / (@to.share - @from.share)
  0.0 < along < 1.0 and is_near(spot.time, @from.time + along * (@to.time - @from.time))
}

// The words beside each year, or "" if there are none.
pub fn Cloth.captions(self) -> List<Text> {
  var lines = List.filled(@years, List<Text>())
  for each in @elements {
    if each.tag.name == "text" and each.x > border_edge and not each.words.starts_with("YEAR ") {
      lines[@year_at(each.y + float(each.get("y")))].push(each.words)
    }
  }

  lines.map(caption => caption.join(" "))
}

// What the key says, each with the colors of the sample that stands beside it.
pub data KeyEntry { meaning: Text, colors: List<Text>, figure: Figure? }

pub fn Cloth.key(self) -> List<KeyEntry> {
  key = @elements.find_where(each => each.get("class") == "key") else panic("there's no key")
  stamps = @stamps()
  var found = List<KeyEntry>()
  for index, entry in @elements {
    if entry.parent != key { continue }
    expect entry.x.abs() < border_edge and 0.0 < entry.y < @top
    parts = @inside(index)
    found.push(KeyEntry {
      meaning: parts[parts.size - 1].words,
      colors: parts[..parts.size - 1]
        .map(part => part.get(if part.tag.name == "path" { "stroke" } else { "fill" }))
        .filter(color => color != outline),
      figure: stamps.first_where(stamp => stamp.x == entry.x and stamp.y == entry.y)?.figure,
    })
  }

  found
}

// The lines of text below the last year. The roller, which ends up further down, has others.
pub fn Cloth.hem(self) -> List<Text> {
  @elements[..@roller]
    .filter(each => each.tag.name == "text" and @year_at(each.y) >= @years)
    .map(each => each.words)
}

// A number in an element's style, such as the 750 in "animation-delay:750ms".
fn Element.styled(self, property: Str, unit: Str) -> F64 {
  float(between(@get("style"), "{property}:", unit) else panic("it has no {property}"))
}

// How far down the page the roller is, this long after the cloth was opened.
fn Cloth.roller_at(self, ms: F64) -> F64 {
  roller = @elements[@roller]
  start = @elements[roller.parent else panic("it's on the page")].y
  start + roller.styled("--bottom", "px") * ms / roller.styled("animation-duration", "ms")
}

pub fn Cloth.printing_ms(self) -> F64 { @elements[@roller].styled("animation-duration", "ms") }

// The group of this class, which moves the roller along with the cloth.
fn Cloth.mover(self, class: Str) -> read Element {
  at = @elements.find_where(each => each.get("class") == class) else panic("there's no {class}")
  expect at < @roller < @elements[at].end
  @elements[at]
}

// The share of its animation that has played, which is below 0 before it and above 1 after it.
fn Element.progress(self, ms: F64) -> F64 {
  (ms - @styled("animation-delay", "ms")) / @styled("animation-duration", "ms")
}

// How far down a window of this height the roller is while it prints, if nobody scrolls.
pub fn Cloth.roller_in_window(self, ms: F64, window: F64) -> F64 {
  lift = min(0.0, window - @elements[0].styled("--full-view", "px"))
  feed = @mover("feed")
  lifted = @mover("lift").progress(ms)
  fed = feed.progress(ms)
  var y = @roller_at(ms)
  if 0.0 <= lifted < 1.0 { y += lifted * lift }
  if 0.0 <= fed <= 1.0 { y += lift + fed * feed.styled("--fed", "px") }
  y
}

// How much of a window of this height the page covers while it plays.
pub fn Cloth.height_in_window(self, window: F64) -> F64 {
  page = @elements[0]
  min(window, max(float(page.get("height")), page.styled("--full-view", "px")))
}

// How long the roller takes to pass a year.
pub fn Cloth.ms_per_year(self) -> F64 { @year_height / (@roller_at(1.0) - @roller_at(0.0)) }

// When the last thing stops moving.
pub fn Cloth.playing_ms(self) -> F64 {
  share = @elements[0].styled("--share", ";")
  var latest = 0.0
  for each in @elements {
    ends = match each.get("class") {
      "page" | "roller" => each.styled("animation-duration", "ms")
      "opens" => each.styled("animation-delay", "ms") + 2800.0 * share
      "settles" => each.styled("animation-delay", "ms") + 2000.0 * share
      "" | "crackle" | "key" => continue
      else => each.styled("animation-delay", "ms") + each.styled("animation-duration", "ms")
    }

    latest = max(latest, ends)
  }

  latest
}

// What the roller says, and where it is when those words appear and disappear.
pub data Banner { words: Text, from: F64, until: F64 }

pub fn Cloth.banners(self) -> List<Banner> {
  var found = List<Banner>()
  for index, each in @elements {
    if each.get("class") != "banner" { continue }
    expect each.get("opacity") == "0"
    start = each.styled("animation-delay", "ms")
    found.push(Banner {
      words: @inside(index)[0].words,
      from: @time_at(@roller_at(start)),
      until: @time_at(@roller_at(start + each.styled("animation-duration", "ms"))),
    })
  }

  found
}

// For each stamp that moves, how far below the roller it is when it starts to, in years.
pub fn Cloth.leads(self) -> List<F64> {
  @elements
    .filter(each => each.get("class") is "opens" | "settles")
    .map(each => (each.y - @roller_at(each.styled("animation-delay", "ms"))) / @year_height)
}

// Says whether the roller starts above the first year, with a sheet that hides all that's to come.
pub fn Cloth.starts_hidden(self) -> Bool {
  sheet = @inside(@roller)[0]
  start = @roller_at(0.0)
  page = @elements[0]
  left = sheet.x + float(sheet.get("x"))
  start <= @top
    and @elements[@roller].end == @elements.size
    and start + float(sheet.get("height")) >= float(page.get("height"))
    and left <= page.x
    and left + float(sheet.get("width")) >= page.x + float(page.get("width"))
}

// The parts of each motif that's defined.
fn Cloth.motifs(self) -> List<[Element]> {
  var found = List<[Element]>()
  for index, element in @elements {
    if element.tag.name == "g" and element.tag.get("id") is not none { found.push(@inside(index)) }
  }

  found
}

// Each motif that's defined, with the petals and rays, or the tiles, that it's drawn with.
pub fn Cloth.counted_figures(self) -> List<(Figure, Int)> {
  @motifs().map(parts => {
    shape = figure(parts)
    (shape, if shape.is_rosette { petals(parts) } else { tiles(parts) })
  })
}

// How far apart a dashed line's dashes are.
fn Element.pitch(self) -> F64 {
  @get("stroke-dasharray").words().map(word => float(word)).sum()
}

// How many dashes a dashed line of this length has.
fn Element.dashes(self, length: F64) -> Int {
  (length / @pitch()).round().to_int() else panic("it has no dashes")
}

fn petals(parts: [Element]) -> Int {
  [outer, inner] = parts
      .filter(part => part.tag.name == "path")
      .map(path => path.get("d").count("Z"))[..]
    else panic("a rosette has two rings")
  rays = parts
    .filter(part => part.tag.get("stroke-dasharray") is not none)
    .sum(ring => ring.dashes(tau * float(ring.get("r"))))

  // A second ring with as many petals lies on top of the first, as its accent.
  rays + outer + if inner == outer { 0 } else { inner }
}

fn tiles(parts: [Element]) -> Int {
  paths = parts.filter(part => part.tag.name == "path")
  rows = paths[0].get("d").split('M').filter(row => not row.is_empty())
  laid = rows.sum(row => {
    right = row.cut('H').1 else panic("a row is level")
    paths[0].dashes(float(right) - float(row.cut(' ').0))
  })

  laid + paths.count(path => path.get("d").ends_with("Z"))
}

// How far apart the tiles are in each number's block, before it's scaled.
pub fn Cloth.tile_widths(self) -> Map<Int, F64> {
  var found = Map<Int, F64>()
  for parts in @motifs() {
    if figure(parts).is_rosette { continue }
    row = parts.first_where(part => part.tag.name == "path") else panic("it has no tiles")
    found[figure(parts).number] = row.pitch()
  }

  found
}
