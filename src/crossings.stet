// The middle of the cloth, where each signal is a ribbon that runs from the year in which it was
// sent, on one edge, to the year in which it arrives, on the other.
import markup
import math { tau }
import random
import ./excerpt { Excerpt }
import ./layout { middle_of, sky_edge, year_height }
import ./motifs { Motif, Stamps, short }
import ./pace { Pace }
import ./palette { Dye, indigo_vein, ink, pale_indigo, wax }
import ./press
import ./radio { Direction, Signal }

// A signal's motif is stamped at each of these shares of its journey, at this size. The two
// directions mirror each other, so their columns interleave.
const stations: List<(F64, Int)> = [(0.085, 66), (0.41, 46), (0.755, 46)]

// One year's journey in one direction. There may be no signal, and static strikes even then.
data Crossing {
  direction: Direction,
  sent: Int,
  distance: Int,  // this can be any Int, so the year of arrival may not fit in one
  signal: Signal?,
  is_drowned: Bool,
  is_discovery: Bool,
}

fn crossings(excerpt: Excerpt) -> List<Crossing> {
  var found = List<Crossing>()
  distance = excerpt.sky().distance
  for direction in Direction.all {
    for sent, year in excerpt.years {
      found.push(Crossing {
        direction,
        sent,
        distance,
        signal: year.sent(direction),
        is_drowned: excerpt.sky().drowns(direction, sent),
        is_discovery: direction is :homeward and excerpt.discovery_sent_in(sent) is not none,
      })
    }
  }

  found
}

data Point { x: F64, y: F64 }

fn Point.text(self) -> Text { "{short(@x)} {short(@y)}" }

fn Crossing.point(self, share: F64) -> Point {
  from_earth = if @direction is :outbound { share } else { 1.0 - share }
  Point {
    x: (from_earth * 2.0 - 1.0) * F64(sky_edge),
    y: F64(middle_of(@sent)) + share * (F64(@distance) * F64(year_height)),
  }
}

// The share of its journey that the signal survives. Ribbons break between stations.
fn Crossing.reach(self) -> F64 {
  if not @is_drowned { 1.0 } else if @sent % 2 == 0 { 0.33 } else { 0.67 }
}

fn Crossing.dye(self) -> Dye {
  if @is_discovery { return :ivory }
  if @signal is some(:correction(_)) { return :scarlet }
  match @direction {
    :outbound => if @sent % 2 == 0 { :marigold } else { :flame }
    :homeward => if @sent % 2 == 0 { :lagoon } else { :lime }
  }
}

// Ribbons and cracks that run past the end of the cloth are left for the caller to trim.
pub fn draw(excerpt: Excerpt, pace: Pace, edit stamps: Stamps) -> Html {
  var rng = random.new(excerpt.sky().seed)
  var cracks = List<Html>(), ribbons = List<Html>(), beads = List<Html>()
  end = F64(excerpt.years.size * year_height)

  // The farther the planet, the more signals are in flight side by side.
  width = min(9.0, 0.22 * F64(2 * sky_edge) / F64(excerpt.sky().distance))
  for crossing in crossings(excerpt) {
    if crossing.is_drowned {
      cracks.push(crackle(crossing.point(crossing.reach()), edit rng))
    }

    signal = crossing.signal else continue
    ribbons.push(ribbon(crossing, width))
    motif = Motif.of(signal.number())
    for (share, size) in stations {
      at = crossing.point(share)
      if share < crossing.reach() and at.y < end {
        y = at.y.to_int() else panic("it's on the cloth")
        stamp = press.animate(stamps.print(motif, crossing.dye(), size), motif, y - size / 2, pace)
        beads.push(bead(at, if crossing.is_discovery { with_halo(stamp, size) } else { stamp }))
      }
    }
  }

  "<g fill='none' stroke-linecap='round' stroke-linejoin='round'>{cracks}{ribbons}</g>{beads}"
}

fn bead(at: Point, stamp: Html) -> Html { "<g transform='translate({at.text()})'>{stamp}</g>\n" }

fn with_halo(stamp: Html, size: Int) -> Html {
  "<circle r='{size / 2 + 5}' fill='{Dye.scarlet.main}' stroke='{wax}' stroke-width='3'/>{stamp}"
}

fn ribbon(crossing: Crossing, width: F64) -> Html {
  path = "M{crossing.point(0.0).text()}L{crossing.point(crossing.reach()).text()}"
  ribbon_along(path, crossing.dye(), width)
}

pub fn ribbon_along(path: Str, dye: Dye, width: F64) -> Html {
  """
    <path d="{path}" stroke="{ink}" stroke-width="{short(width * 1.4)}"/><path d="{path}" stroke="{dye.main}" stroke-width="{short(width)}"/><path d="{path}" stroke="{ink}" stroke-width="{short(width * 0.4)}" stroke-dasharray="0 9"/>

    """
}

// Veins that spread from one point, as when wax cracks.
fn crackle(center: Point, edit rng: random.Rng) -> Html {
  var veins = "", hairs = ""
  for index in 0..7 {
    points = wander(center, (F64(index) + rng.float()) * tau / 7.0, rng.between(5, 11), edit rng)
    veins.add(line_through(points))
    for point in points[1..] {
      if rng.chance(0.6) {
        hairs.add(line_through(wander(point, rng.float() * tau, rng.between(2, 5), edit rng)))
      }
    }
  }

  """
    <g class="crackle"><path d="{hairs}" stroke="{pale_indigo}" stroke-width="0.8"/><path d="{veins}" stroke="{indigo_vein}" stroke-width="1.6"/></g>

    """
}

fn wander(start: Point, heading: F64, steps: Int, edit rng: random.Rng) -> List<Point> {
  var points: List<Point> = [start], at = start
  for _ in 0..steps {
    angle = heading + (rng.float() - 0.5) * 1.5
    length = 6.0 + rng.float() * 12.0
    at = Point {
      x: (at.x + length * angle.cos()).round(),
      y: (at.y + length * angle.sin()).round(),
    }

    points.push(at)
  }

  points
}

fn line_through(points: [Point]) -> Text { "M" + points.map(point => point.text()).join("L") }
