// Numbers as they appear in sentences.

// A length of time, in words. Unlike with_noun, it puts no comma in "1000 years".
pub fn in_years(count: Int) -> Text {
  if count == 1 { "1 year" } else { "{count} years" }
}

// Lists numbers as a sentence does: "9, 15 and 21".
pub fn in_words(items: [Int]) -> Text {
  var words = ""
  for index, item in items {
    if index > 0 {
      words.add(if index == items.size - 1 { " and " } else { ", " })
    }

    words.add_int(item)
  }

  words
}
