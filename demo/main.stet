// Checks a new article against a small archive, with each word as a token.

import passages { Label, PassageIndex }
import time { Date }

const notice = "All rights reserved."

const gazette = "The harbor froze for the first time in ninety years and children skated to the "
  + "lighthouse. All rights reserved."

const almanac =
  "That winter the harbor froze for the first time in ninety years and children skated "
    + "to the lighthouse. Ferries stayed in port until March. All rights reserved."

const article = "My grandmother said the harbor froze for the first time in ninety years and "
  + "children skated to the lighthouse. Ferries stayed in port until March. Nobody believed her. "
  + "All rights reserved."

// The index compares tokens exactly, so this is where case stops mattering.
fn tokens_of(text: Str) -> List<Text> { text.words().map(word => word.lower_ascii()) }

fn date(text: Str) -> Date { Date.parse(text) else panic("not a date") }

fn describe(label: Label) -> Text {
  match label {
    :original => "original"
    :boilerplate => "boilerplate"
    :reused(source) => "from {source.name} ({source.date}), at word {source.start}"
  }
}

fn main() {
  var index = PassageIndex<Text>.new(guaranteed_length: 6)
  index.declare_boilerplate(tokens_of(notice))
  index.add("Almanac", date("1998-11-02"), tokens_of(almanac))
  index.add("Gazette", date("1963-01-21"), tokens_of(gazette))

  words = article.words().list()
  for stretch in index.search(tokens_of(article)) {
    Console.print("{describe(stretch.label)}:")
    Console.print("  {words[stretch.start..stretch.end].join(" ")}")
  }
}
