// Reads the teachers that a user adds, such as "Sage=plod+warn".
import system
import unicode
import ./teacher { Habit }
import ./tournament { Entrant, regulars }

pub type RecipeError = bad_name | unknown_habit(Text) | name_taken(Text)

pub fn RecipeError.message(self) -> LogLine {
  match self {
    :bad_name => "a name can't be blank or have control characters"
    :unknown_habit(word) => {
      known = Habit.all.map(habit => "{habit.name}").join(", ")
      "{word} isn't a habit. Choose from {system.unquoted_line(known)}"
    }
    :name_taken(name) => "there is already a teacher called {name}"
  }
}

// Without a name, a teacher is called by its recipe.
fn parse(recipe: Str) -> Entrant {
  (name, after_name) = recipe.cut('=')
  var habits = Set<Habit>()
  for word in (after_name else recipe).split('+') {
    habits.add(Habit.from_name(word.trim()) else fail RecipeError.unknown_habit(word.trim()))
  }

  if name.is_blank() or name.chars.any(char => char.is_unsafe_to_print()) {
    fail RecipeError.bad_name
  }

  Entrant { name: name.trim(), habits }
}

// A name without what a reader can't see: invisible characters, the kind and number of its spaces,
// and whether an accent was typed apart from its letter. Case counts, unlike in unicode.name_key.
fn as_seen(name: Str) -> Text {
  var visible = ""
  for char in name.chars {
    if unicode.is_default_ignorable(char) { continue }
    visible.push_char(if char.is_space() { ' ' } else { char })
  }

  unicode.nfc(visible.words().list().join(" "))
}

pub fn is_same_name(a: Str, b: Str) -> Bool { as_seen(a) == as_seen(b) }

// The regular teachers, and then one for each recipe.
pub fn field(recipes: [Text]) -> List<Entrant> {
  var entrants = regulars()
  for recipe in recipes {
    entrant = parse(recipe)
    if entrants.any(other => is_same_name(other.name, entrant.name)) {
      fail RecipeError.name_taken(entrant.name)
    }

    entrants.push(entrant)
  }

  entrants
}

expect parse("Old Sage = warn + plod")
  == Entrant { name: "Old Sage", habits: Set.of([:plod, :warn]) }

expect parse("leap+leap") == Entrant { name: "leap+leap", habits: Set.of([:leap]) }
expect parse("Sage=plod+shout") fails :unknown_habit("shout")
expect parse("Sage=") fails :unknown_habit("")
expect parse(" =plod") fails :bad_name
expect parse("a\nb=plod") fails :bad_name
expect field(["Hare=plod"]) fails :name_taken("Hare")
expect field(["A=plod", "A=leap"]) fails :name_taken("A")
expect field(["Zo\u{eb}=plod", "Zoe\u{308}=leap"]) fails :name_taken(_)
expect field(["Hare\u{a0}=plod"]) fails :name_taken(_)
