// Both are counted from 1. A column is one on the screen, so a wide character takes two.
pub data Place { line: Int, column: Int }

pub Place is Shown {
  fn text(self) -> Text { "{@line}:{@column}" }
}

// Something that stops a chart from being read at all. A gap in the title isn't one of these.
pub data Mistake { place: Place, message: Text }

pub fn Mistake.new(place: Place, message: Str) -> Mistake { Mistake { place, message } }
