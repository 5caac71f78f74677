// Puts answers in forms that are easy to write out and check.

import passages { Overlap, Stretch }

data WrongAnswer { case: Text }

// A wrong answer ends the script at once, with no second try.
pub fn check(case: Str, is_right: Bool) {
  if not is_right { fail WrongAnswer { case } }
}

pub fn describe(stretches: [Stretch]) -> List<Text> {
  stretches.map(stretch => match stretch.label {
    :original => "{stretch.start}..{stretch.end} original"
    :boilerplate => "{stretch.start}..{stretch.end} boilerplate"
    :reused(source) => "{stretch.start}..{stretch.end} from {source.document} at {source.start}"
  })
}

// Returns each entry as its document and its shared, credited and exclusive counts.
pub fn counts(overlaps: [Overlap]) -> List<(Int, Int, Int, Int)> {
  overlaps.map(entry => (entry.document, entry.shared, entry.credited, entry.exclusive))
}
