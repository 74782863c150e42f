// The date that begins a part.
import ../period { Period }
import ./parts { Part }

const months: List<Text> = [
  "january", "february", "march", "april", "may", "june", "july", "august", "september", "october",
  "november", "december",
]

const months_and_acres: List<Text> =
  months + months.map(month => Text(month[..3])) + ["sept", "acre", "acres"]

// Returns the date that the words begin with, if any, and the rest of them.
pub fn cut_date(words: [Text]) -> (Period?, [Text]) {
  if words.first() is some(first) and Period.parse(first) is some(date) {
    (date, words[1..])
  } else {
    (none, words)
  }
}

pub fn starts_with_year(words: [Text]) -> Bool {
  words.first() is some(word) and word.size == 4 and Period.parse(word) is not none
}

// After a bare year, such a word shows that it's only part of a date, or an acreage. Parentheses
// are passed over, whether they split that word or run it into the next.
pub fn leads_with_month_or_acres(part: Part) -> Bool {
  [part.outside_runs(""), part.outside_runs(" ")].any(
    runs => runs.first() is some(run) and months_and_acres.has(run)
  )
}
