// Each piece of a name, with the ways to type it that look the same.
const pieces: List<List<Text>> = [
  ["e", "e\u{200b}", "\u{ad}e"],
  ["E", "\u{feff}E"],
  ["\u{eb}", "e\u{308}", "e\u{200b}\u{308}"],
  ["\u{1ec7}", "e\u{323}\u{302}", "e\u{302}\u{323}"],
  ["\u{d55c}", "\u{1112}\u{1161}\u{11ab}"],
  ["o o", "o\u{a0}o", "o  o"],
]

const margins: List<Text> = ["", " ", "\u{a0}", "\u{3000}", "\u{200b} "]

data Key { piece: u8, way: u8 }
data Typing { keys: List<Key>, before: u8, after: u8 }

fn Typing.looks(self) -> List<Int> { @keys.map(key => key.piece % pieces.size) }

fn Typing.recipe(self) -> Text {
  var name = "{margins[@before % margins.size]}Z"
  for key in @keys {
    ways = pieces[key.piece % pieces.size]
    name.add(ways[key.way % ways.size])
  }

  "{name}{margins[@after % margins.size]}=plod"
}

test "a name is taken, however it's typed" (first: Typing, shift: u8) {
  second = Typing {
    keys: first.keys.map(key => Key { ..key, way: key.way +% shift }),
    before: first.before +% shift,
    after: first.after +% shift,
  }

  expect field([first.recipe(), second.recipe()]) fails :name_taken(_)
}

test "names that look different can both compete" (first: Typing, second: Typing) {
  if first.looks() == second.looks() { return }
  expect field([first.recipe(), second.recipe()]).size == regulars().size + 2
}
