// The stamps that the cloth is printed with. Each fits a square of 100 units around the origin, and
// takes its two colors from the `Dye` that it's stamped in.
import markup
import math { tau }
import ./numbers { is_prime }
import ./palette { Dye, ink, wax }

// A rosette has as many petals as its number, and a block has as many tiles, if they can be seen.
// A pupil who is wrong makes rosettes of numbers that aren't prime, and blocks with a tile left
// over.
pub type Motif = rosette(Int) | block(Int)

pub fn Motif.of(number: Int) -> Motif {
  if is_prime(number) { :rosette(number) } else { :block(number) }
}

// Remembers which motifs have been used, so that each is drawn in full just once.
pub type Stamps { used: Set<Motif> = Set() }

pub fn Stamps.new() -> Stamps { Stamps {} }

// Prints a motif at the origin, `size` pixels across.
pub fn Stamps.print(edit self, motif: Motif, dye: Dye, size: Int) -> Html {
  @used.add(motif)
  scale = F64(size) / 100.0
  """
    <use href="#m{@used.position(motif) else panic("it was just added")}" transform="scale({scale})" fill="{dye.main}" stroke="{dye.main}" color="{dye.accent}"/>
    """
}

pub fn Stamps.definitions(self) -> List<Html> {
  var definitions = List<Html>()
  for index, motif in @used.keys() {
    shape = match motif {
      :rosette(number) => rosette(number)
      :block(number) => block(number)
    }

    definitions.push("<g id='m{index}'>{shape}</g>\n")
  }

  definitions
}

// A coordinate, with no more digits than can be seen.
pub fn short(value: F64) -> F64 { (value * 100.0).round() / 100.0 }

// How a rosette's petals are shared out. Those that would be too thin become a fringe of rays.
data Whorls { outer: Int, inner: Int = 0, rays: Int = 0 }

fn whorls(number: Int) -> Whorls {
  claim result.outer + result.inner + result.rays == number

  if number <= 13 { return Whorls { outer: number } }
  if number <= 31 {
    return Whorls { outer: number - number / 3, inner: number / 3 }
  }

  outer = 9 + number % 7
  inner = 5 + number % 3
  Whorls { outer, inner, rays: number - outer - inner }
}

fn rosette(number: Int) -> Html {
  Whorls { outer, inner, rays } = whorls(number)
  var layers = List<Html>()
  if rays > 0 {
    pitch = tau * 43.0 / F64(rays)
    layers.push("""
      <circle r="49" fill="{ink}" stroke="none"/><circle r="43" fill="none" stroke-width="9" stroke-dasharray="{pitch * 0.6} {pitch * 0.4}"/>
      """)
  }

  reach = if rays > 0 { 42.0 } else { 50.0 }
  layers.push("<path d='{petals(outer, reach)}' stroke='{ink}' stroke-width='2.5'/>")

  // Without an inner whorl, the accent goes inside the petals, where it adds none to the count.
  accents = if inner > 0 {
    petals(inner, reach * 0.72)
  } else {
    petals(outer, 38.0, plumpness: 0.4)
  }

  layers.push("<path d='{accents}' fill='currentColor' stroke='{ink}' stroke-width='1.5'/>")
  layers.push("<circle r='18' fill='{wax}' stroke='{ink}' stroke-width='2.5'/>")
  "{layers}{numeral(number, 34)}"
}

// The path of a ring of petals, the first of which points up.
fn petals(count: Int, reach: F64, plumpness: F64 = 1.0) -> Text {
  step = tau / F64(count)
  spread = min(step * 0.72, 0.85) * plumpness
  var path = ""
  for index in 0..count {
    angle = F64(index) * step
    left = polar(reach * 0.9, angle - spread)
    right = polar(reach * 0.9, angle + spread)
    path.add("M0 0Q{left} {polar(reach, angle)}Q{right} 0 0Z")
  }

  path
}

fn polar(radius: F64, angle: F64) -> Text {
  "{short(radius * angle.sin())} {short(-radius * angle.cos())}"
}

// A number that is centered on the origin, and about `width` across at most.
fn numeral(number: Int, width: Int) -> Html {
  size = min(22, width * 3 / (2 * "{number}".size))
  """
    <text y="{size * 7 / 20}" font-size="{size}" font-weight="bold" text-anchor="middle" fill="{ink}" stroke="none">{number}</text>
    """
}

// A line of centered text, which shrinks if it would be much wider than `width`.
pub fn legend(text: Str, x: Int, y: Int, size: Int, width: Int) -> Html {
  fitted = min(F64(size), F64(width) * 1.8 / F64(text.char_count()))
  "<text x='{x}' y='{y}' font-size='{short(fitted)}' text-anchor='middle'>{text}</text>"
}

pub data Grid { rows: Int, columns: Int, left_over: Int }

// The squarest way to lay out this many tiles. A prime leaves one over.
pub fn grid(number: Int) -> Grid {
  require number >= 2
  claim result.rows * result.columns + result.left_over == number

  left_over = if is_prime(number) { 1 } else { 0 }
  tiles = number - left_over
  var rows = tiles.isqrt()
  while tiles % rows != 0 { rows -= 1 }
  Grid { rows, columns: tiles / rows, left_over }
}

// With more tiles than this, along a side or in all, their colors blur into one.
const finest_side = 23
const most_tiles = 13 * 13
const coarse_side = 8

// The tiles that are drawn for a grid. If it's too fine to be seen, each stands for several.
fn Grid.visible(self) -> Grid {
  if @columns <= finest_side and @rows * @columns <= most_tiles { return self }
  Grid { ..self, rows: min(@rows, coarse_side), columns: coarse_side }
}

// Each row of tiles is one dashed line, which keeps the drawing small.
fn block(number: Int) -> Html {
  Grid { rows, columns, left_over } = grid(number).visible()
  width = if left_over > 0 { 62.0 } else { 76.0 }
  height = width * max(F64(rows) / F64(columns), 0.66)
  across = width / F64(columns)
  down = height / F64(rows)
  gap = min(across, down) * 0.16
  left = -width / 2.0
  top = -8.0 - height / 2.0

  var tiles = "", checks = "", dots = ""
  for row in 0..rows {
    y = short(top + (F64(row) + 0.5) * down)
    tiles.add("M{short(left + gap / 2.0)} {y}H{-left}")
    checks.add("M{short(left + gap / 2.0 + across * F64(1 - row % 2))} {y}H{-left}")
    dots.add("M{short(left + across / 2.0)} {y}H{-left}")
  }

  var spare = List<Html>()
  if left_over > 0 {
    spare.push("<path d='M41 -20l8 10l-8 10l-8 -10Z' stroke='{ink}' stroke-width='2'/>")
  }

  """
    <rect x="{left - 3.0}" y="{short(top - 3.0)}" width="{width + 6.0}" height="{short(height + 6.0)}" rx="3" fill="{ink}" stroke="none"/>
    <g fill="none" stroke-width="{down - gap}"><path d="{tiles}" stroke-dasharray="{across - gap} {gap}"/>
    <path d="{checks}" stroke="currentColor" stroke-dasharray="{across - gap} {across + gap}"/>
    <path d="{dots}" stroke="{ink}" stroke-width="{gap * 1.8}" stroke-linecap="round" stroke-dasharray="0 {across}"/></g>{spare}
    <g transform="translate(0 {short(top + height + 10.0)})"><rect x="-23" y="-10" width="46" height="20" rx="10" fill="{wax}" stroke="{ink}" stroke-width="2"/>{numeral(number, 38)}</g>
    """
}
