// What's written between a name's brackets, and when two names are the same.
import unicode
import ../fraction { Fraction }
import ../mistake { Mistake }
import ../page { Phrase }
import ./parts { has_number, letter_runs, split_parts, straighten_apostrophes }
import ./shares { check_asides, read_holding }

pub data Caption { name: Text, holds: Fraction? = none, has_died: Bool = false }

pub fn read_caption(phrase: Phrase) -> Caption {
  parts = split_parts(phrase)
  var caption = Caption { name: parts[0].text() }, afterthought: Text? = none
  if caption.name.is_empty() {
    fail Mistake(phrase.place, "write a name here, or ? if it's unknown")
  }

  for part in parts[1..] {
    (text, words) = (part.text(), part.words())
    if text.is_empty() { continue }
    match unicode.lower(words.first() else "") {
      "holds" => {
        if caption.holds is not none { fail Mistake(phrase.place, "this says \"holds\" twice") }
        fraction = read_holding(words[1..])
          else fail Mistake(phrase.place, "\"holds\" needs a fraction of the whole, such as 1/2")
        check_asides(part, fraction, phrase.place)
        caption.holds = fraction
      }
      "died" | "died." | "deceased" | "deceased." => caption.has_died = true
      else => {
        if words.any(word => has_number(word)) {
          fail Mistake(
            phrase.place,
            "\"{text}\" isn't like \"holds 1/2\" or \"died 1921\": "
              + "if it's part of the name, put it in parentheses",
          )
        }

        if caption.has_died or caption.holds is not none { afterthought = text }
        caption.name += ", {text}"
      }
    }
  }

  // Left in the name, or passed over in another part, one of these would silently make a living
  // owner of someone who has died, or start a first owner with the wrong share.
  in_name = letter_runs(caption.name)
  for word in letter_runs(phrase.text) {
    is_recorded = match word {
      "holds" => caption.holds is not none
      "died" | "deceased" => caption.has_died
      else => continue
    }

    if in_name.has(word) or not is_recorded {
      fail Mistake(phrase.place, "put a comma between a name and \"{word}\"")
    }
  }

  // In "Ben, died 1930, intestate", the last part would make the dead man someone other than Ben.
  if afterthought is some(text) {
    fail Mistake(
      phrase.place,
      "if \"{text}\" is part of the name, put it with the name: "
        + "if it's a remark, put it in parentheses with no comma before it",
    )
  }

  caption
}

// Two names are the same person just when their keys are equal. A full stop that stood alone would
// leave a stray space or comma behind, so those go with it.
pub fn name_key(name: Str) -> Text {
  parts = straighten_apostrophes(name)
    .replace(".", "")
    .split_text(", ")
    .map(part => unicode.words(part).join(" "))
  unicode.name_key(parts.filter(part => not part.is_empty()).join(", "))
}
