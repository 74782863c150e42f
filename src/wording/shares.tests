import ../fixtures { phrase }
import ./labels { read_label }
import ./names { read_caption }

// Returns the fraction that a label or a caption is read with, and none if it's refused.
fn fraction_in(text: Str) -> Text? {
  fraction = (if text.starts_with("Ada,") {
    read_caption(phrase(text)).holds
  } else {
    terms = read_label(phrase(text))
    (terms.amount else terms.reservation)?.fraction
  }) catch _ {
    return none
  }

  "{fraction else panic("it's only a note")}"
}

test "parentheses before a share's last word are refused, unless they just repeat its fraction" {
  (lead, rest) = each(
    ("", " of the whole"),
    ("1921 ", " of her share in the minerals each"),
    ("deed (p. 9), the undivided ", " of share"),
    ("1921 Reserving ", " of whole in surface"),
    ("Ada, holds ", " of the whole"),
    ("Ada, holds ", ""),
  )
  quantity = each("one-half", "a half", "1/2", "50%")
  text = "{lead}{quantity}{rest}"
  start = text.find_last(',').map(comma => comma + 1) else 0
  repeats: List<Text> = ["(1/2)", "( One-Half )", "(50%)", "(2/4)", "(\u{bd})", "(1/2)(half)"]
  others: List<Text> = [
    "(of her share)", "(half of)", "(1/4)", "(1/2 of 1/2)", "(1/2, p. 9)", "(1/2)(x)", "()",
  ]
  for aside in repeats + others {
    for at in start..=text.size {
      follows_fraction = text[..at].trim_end() == "{lead}{quantity}"
      is_allowed = at == text.size or (follows_fraction and repeats.has(aside))
      expected: Text? = if is_allowed { "1/2" } else { none }
      expect fraction_in("{text[..at]}{aside}{text[at..]}") == expected
    }
  }
}
