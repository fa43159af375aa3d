// The notes beside the cloth, which follow the pupil.
import markup
import ./excerpt { Excerpt }
import ./layout { cloth_edge, middle_of }
import ./motifs { short }
import ./numbers { is_prime }
import ./palette { Dye, ink, pencil }
import ./theory { Theory }

// A year has one caption at most, and a change of mind comes first. Only a prime found is
// worth telling along with it.
type Caption = belief(Theory, find: Text?) | aside(Text)

fn captions(excerpt: Excerpt) -> Map<Int, Caption> {
  var found = Map<Int, Caption>()
  for now in 0..excerpt.years.size {
    if aside(excerpt, now) is some(words) { found[now] = :aside(words) }
  }

  for (now, theory) in excerpt.changes_of_mind() {
    found[now] = :belief(theory, find(excerpt, now))
  }

  found
}

fn find(excerpt: Excerpt, now: Int) -> Text? {
  discovery = try excerpt.discovery_sent_in(now)
  "{excerpt.pupil_name()} sends {discovery.prime}, a prime that nobody has told it."
}

fn aside(excerpt: Excerpt, now: Int) -> Text? {
  name = excerpt.pupil_name()
  year = excerpt.years[now]
  if now == 0 { return "{name} has heard nothing yet." }

  if find(excerpt, now) is some(words) { return words }

  if year.pupil_sent is some(answer) and excerpt.years[now - 1].pupil_sent is none {
    number = answer.number()
    return if is_prime(number) {
      "{name} ventures {number}."
    } else {
      "{name}, delighted, answers {number}."
    }
  }

  match year.pupil_heard {
    :static => "Only static."
    :clear(:correction(number)) => {
      shape = motifs.grid(number)
      remark = if excerpt.is_stale(now) { "It knew that by now." } else { "Oh." }
      "It hears that {number} is {shape.rows} × {shape.columns}. {remark}"
    }
    :clear(:example(_)) | :silence => none
  }
}

const left = cloth_edge + 22
const line_height = 17

// What fits beside the cloth at the usual size, in characters.
const line_length = 33
const max_lines = 3

pub fn draw(excerpt: Excerpt) -> List<Html> {
  var parts = List<Html>()
  for now, caption in captions(excerpt) {
    words: Html = match caption {
      :aside(text) => aside_text(text)
      :belief(theory, none) => belief_text(excerpt, theory)

      // A pupil who finds a prime believes in "the primes", so each of these takes two lines.
      :belief(theory, some(text)) => """
        <g transform="translate(0 {-line_height})">{belief_text(excerpt, theory)}</g><g transform="translate(0 {line_height})">{aside_text(text)}</g>
        """
    }

    parts.push("""
      <g transform="translate({left} {middle_of(now)})"><path d="M-20 0h13" stroke="{Dye.scarlet.main}" stroke-width="2" stroke-dasharray="3 2"/>{words}</g>

      """)
  }

  parts
}

fn aside_text(text: Str) -> Html {
  "<g font-style='italic' fill='{pencil}'>{paragraph(text, none)}</g>"
}

fn belief_text(excerpt: Excerpt, theory: Theory) -> Html {
  "<g fill='{ink}'>{paragraph(theory.wording(), "{excerpt.pupil_name()} believes in")}</g>"
}

// Lines of text that are centered on y = 0. A long text gets smaller, so as to stay in its year.
fn paragraph(text: Str, heading: Text?) -> List<Html> {
  var length = line_length
  while wrap(text, length).size > max_lines { length += 1 }
  lines = wrap(text, length)
  size = short(15.0 * F64(line_length) / F64(length))

  var parts = List<Html>(), y = 5 - (lines.size - 1) * line_height / 2
  if heading is some(words) {
    parts.push(
      "<text y='{y - 8}' font-size='13' font-weight='bold' fill='{Dye.scarlet.main}'>{words}</text>"
    )
    y += 8
  }

  for index, line in lines {
    parts.push("<text y='{y + index * line_height}' font-size='{size}'>{line}</text>")
  }

  parts
}

fn wrap(text: Str, length: Int) -> List<Text> {
  var lines = List<Text>()
  for word in text.words() {
    if edit lines.last() is some(line) and line.char_count() + 1 + word.char_count() <= length {
      line.add(" {word}")
    } else {
      lines.push(word)
    }
  }

  lines
}
