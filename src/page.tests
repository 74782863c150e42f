// Describes a row as its strokes, names and labels, each after its column.
fn pieces(text: Str) -> Text {
  row = read_rows(text)[0]
  strokes = row.strokes.map((column, stroke) => "{column}:{stroke.name}")
  names = row.names.map(name => "{name.place.column}:[{name.text}]")
  labels = row.labels.map(label => "{label.place.column}:<{label.text}>")
  (strokes + names + labels).join(" ")
}

test pieces {
  "  [Ada   Miller ] [Bo]"     => "3:[Ada Miller] 19:[Bo]"
  "+-+ ┌┴"                     => "1:plus 2:horizontal 3:plus 5:top_left 6:tee_up"
  "| 1921-03-04, 1/2 of share" => "1:vertical 3:<1921-03-04, 1/2 of share>"
  "1921 /  \\ 1930"            => "6:slash 9:backslash 1:<1921> 11:<1930>"
  "deed  will"                 => "1:<deed> 7:<will>"
  "deed |will|"                => "6:vertical 11:vertical 1:<deed> 7:<will>"
  "v void v"                   => "1:vertical 8:vertical 3:<void>"
  "(Hale v  Ames | 4 - 5) x"   => "1:<(Hale v Ames | 4 - 5) x>"
  "[山田] [Zoe\u{308}] |"      => "14:vertical 1:[山田] 8:[Zoe\u{308}]"
  "\u{feff}\u{a0}|"            => "2:vertical"
}

test "comments get no row, and the rest keep their line numbers" {
  expect read_rows("# Lot 7\r\n[Ada]\r\n  # note\r\n\r\n|").map(row => row.line) == [2, 4, 5]
}

fn refusal(text: Str) -> Text {
  _ = read_rows(text) catch mistake { return "{mistake.place}: {mistake.message}" }
  "read"
}

test refusal {
  " [Ada"       => "1:2: this [ isn't closed by a ] on its row"
  "[Ada  [Bo]"  => "1:1: this [ isn't closed by a ] on its row"
  "| deed (4"   => "1:8: this ( isn't closed by a ) on its row"
  "\n \t|"      => "2:2: a tab has no fixed width, so draw with spaces"
  "[A\u{1b}da]" => "1:3: a control character can't be drawn"
}
