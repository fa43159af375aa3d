// The animation. The finished cloth is all there, under a sheet of the page's color, which a roller
// draws down at a steady pace. A viewer that doesn't animate shows the finished cloth.
import markup
import ./excerpt { Excerpt }
import ./layout { cloth_edge, middle_of }
import ./motifs { Motif, legend }
import ./pace { Pace }
import ./palette {
  Dye, axle, ink, paper, wax, wax_outline, wax_shadow, wood, wood_grain, wood_shine,
}

const style: Html = embed "press.html"

// Makes a rosette open, or a block settle, as the roller passes its top edge.
pub fn animate(stamp: Html, motif: Motif, top: Int, pace: Pace) -> Html {
  class: Literal = match motif {
    :rosette(_) => "opens"
    :block(_) => "settles"
  }

  "<g class='{class}' style='animation-delay:{pace.ms_at(top)}ms'>{stamp}</g>"
}

// What the roller's banner says from one year until another. It changes in the middle of a year,
// which is where ribbons arrive.
data Banner { words: Text, from: Int, until: Int }

fn banners(excerpt: Excerpt) -> List<Banner> {
  name = excerpt.pupil_name()
  var found = List<Banner>(), words = "{name} has heard nothing yet", from = 0
  for (year, theory) in excerpt.changes_of_mind() {
    found.push(Banner { words, from, until: year })
    words = "{name} believes in {theory.wording()}"
    from = year
  }

  found.push(Banner { words, from, until: excerpt.years.size })
  found
}

fn Banner.draw(self, pace: Pace) -> Html {
  start = pace.ms_at(middle_of(@from))
  end = pace.ms_at(middle_of(@until))
  """
    <g class="banner" opacity="0" style="animation-delay:{start}ms;animation-duration:{end - start}ms">{legend(@words, 0, 72, 24, 900)}</g>

    """
}

// The roller starts at the top of year 0, and ends just off the page.
pub fn roller(excerpt: Excerpt, pace: Pace) -> Html {
  lines = banners(excerpt).map(banner => banner.draw(pace))
  bottom = pace.length
  edge = cloth_edge
  """
    <g class="roller" transform="translate(0 {bottom})" style="--bottom:{bottom}px;animation-duration:{pace.printing_ms}ms">
    <rect x="{-2 * edge}" width="{4 * edge}" height="{bottom}" fill="{paper}"/>
    <rect x="{-edge}" width="{2 * edge}" height="100" fill="{wax}" stroke="{wax_outline}"/>
    <path d="M{-edge} 106h{2 * edge}" stroke="{wax_shadow}" stroke-width="12" stroke-dasharray="1.5 3"/>
    <g stroke="{ink}" stroke-width="2"><rect x="{-edge - 20}" y="10" width="{2 * edge + 40}" height="12" rx="6" fill="{axle}"/>
    <rect x="{-edge - 6}" width="{2 * edge + 12}" height="32" rx="7" fill="{wood}"/></g>
    <path d="M{-edge} 8h{2 * edge}" stroke="{wood_shine}" stroke-width="5"/>
    <path d="M{-edge} 20h{2 * edge}" stroke="{wood_grain}" stroke-width="10" stroke-dasharray="3 6"/>
    <g fill="{Dye.woad.main}" font-style="italic">{lines}</g></g>
    """
}

// How far down the window the roller comes, if there's room.
const eye_level = 620

// What has to fit below eye level: the roller, its banner and fringe, and perhaps a scroll bar.
const clearance = 140

// In a window that's shorter than this, the style lifts the cloth by the difference.
const full_view = eye_level + clearance

// The roller and its banner stay in view in any window that's at least this high.
const shortest_view = 600

// A finished cloth, with the size of its page. The roller starts `start` pixels from the top.
pub data Picture {
  title: Text,
  width: Int,
  height: Int,
  start: Int,
  definitions: List<Html>,
  cloth: Html,
}

// Puts the picture on a page that plays it, and keeps the roller in view while it does.
pub fn page(take picture: Picture, pace: Pace) -> Html {
  Picture { title, width, height, start, definitions, cloth } = take picture

  // While it plays, the page is cut to the window's height. Otherwise, somebody who had scrolled
  // down and then reloaded it would be left looking at blank paper. A very short page grows
  // instead, to make room for the roller, and has spare paper so that growing doesn't magnify it.
  paper_height = max(height, full_view)
  """
    <svg xmlns="http://www.w3.org/2000/svg" width="{width}" height="{height}" viewBox="0 0 {width} {paper_height}" preserveAspectRatio="xMinYMin slice" font-family="Georgia, 'Liberation Serif', serif" class="page" style="--share:{pace.share()};--full-view:{full_view}px;animation-duration:{pace.end_ms()}ms">
    <title>{title}</title>
    {style}<defs>
    {definitions}</defs>
    <rect width="{width}" height="{paper_height}" fill="{paper}"/>
    {follow(cloth, start, pace)}
    </svg>

    """
}

// Feeds the cloth upward from when the roller reaches eye level, so that the roller stays there.
// Any lift comes just before that, in time for the shortest view. The cloth ends where it began,
// since a reader can't scroll to what's above the page.
fn follow(cloth: Html, start: Int, pace: Pace) -> Html {
  require start <= shortest_view - clearance, eye_level <= start + pace.length

  lead = eye_level - start
  lifting = pace.ms_at(shortest_view - clearance - start)
  feeding = pace.ms_at(lead)
  resting = pace.printing_ms
  """
    <g class="lift" style="animation-delay:{lifting}ms;animation-duration:{feeding - lifting}ms"><g class="feed" style="--fed:{lead - pace.length}px;animation-delay:{feeding}ms;animation-duration:{resting - feeding}ms"><g class="rewind" style="animation-delay:{resting}ms;animation-duration:{pace.end_ms() - resting}ms">
    {cloth}</g></g></g>
    """
}
