// Old records often give only a year or a month, so a date is the run of days that it could be.
import time { Date }

pub data Period { first: Date, last: Date } where first <= last

// Reads 1921, 1921-03 or 1921-03-04.
pub fn Period.parse(text: Str) -> Period? {
  match text.size {
    4 => Period { first: try Date.parse("{text}-01-01"), last: try Date.parse("{text}-12-31") }
    7 => {
      first = try Date.parse("{text}-01")
      Period { first, last: first.with_day(time.days_in_month(first.year, first.month)) }
    }
    else => Date.parse(text).map(day => Period { first: day, last: day })
  }
}

pub fn Period.overlaps(self, other: Period) -> Bool {
  @first <= other.last and other.first <= @last
}

pub Period is Shown {
  fn text(self) -> Text {
    size = if @first == @last { 10 } else if @first.month == @last.month { 7 } else { 4 }
    "{@first}".first_bytes(size)
  }
}

test "a date prints as it was written" {
  text = each("1921", "1921-03", "1921-03-04", "1920-02-29", "0000", "9999-12")
  expect Period.parse(text).map(period => "{period}") == text
}

test "a date has to be in the calendar" {
  expect Period.parse(each("1921-13", "1921-02-29", "21", "1921-3-4", "3/4/1921", "deed")) is none
}

test "a month runs to its last day" { expect Period.parse("1920-02")?.last == Date.of(1920, 2, 29) }
