import ../fixtures { in_mixed_case, phrase }

fn caption(text: Str) -> Text {
  found = read_caption(phrase(text)) catch mistake { return mistake.message.cut(':').0 }
  "{found.name}; {found.holds.map(fraction => "{fraction}") else "-"}; {found.has_died}"
}

test caption {
  "Ada Miller"                    => "Ada Miller; -; false"
  "Acme, Inc., holds 1/2"         => "Acme, Inc.; 1/2; false"
  "Ada, died 1921, holds all"     => "Ada; 1; true"
  "Ada, holds half of the whole"  => "Ada; 1/2; false"
  "Ada, holds half of its whole"  => "Ada; 1/2; false"
  "Ada (b. 1850, Ohio), Deceased" => "Ada (b. 1850, Ohio); -; true"
  ""                              => "write a name here, or ? if it's unknown"
  "Ada (b. 1850, died"            => "this has a ( that isn't closed"
  "Ada, holds 1/2 of share"       => "\"holds\" needs a fraction of the whole, such as 1/2"
  "Ada, holds 1/2, holds 1/4"     => "this says \"holds\" twice"
  "Ada, d. 1921"                  => "\"d. 1921\" isn't like \"holds 1/2\" or \"died 1921\""
  "Ada died 1921"                 => "put a comma between a name and \"died\""
  "Ada (died 1921)"               => "put a comma between a name and \"died\""
  "Ada holds 1/2"                 => "put a comma between a name and \"holds\""
  "Ben (Deceased)"                => "put a comma between a name and \"deceased\""
  "Ben (Died 1920)"               => "put a comma between a name and \"died\""
  "Ada Holds 1/2"                 => "put a comma between a name and \"holds\""
  "Ada, holds 1/2 (deceased)"     => "put a comma between a name and \"deceased\""
  "Ada, holds 1/2, (deceased)"    => "put a comma between a name and \"deceased\""
  "Ada, died 1920, widow"         => "if \"widow\" is part of the name, put it with the name"
  "Ada, widow, died 1920,"        => "Ada, widow; -; true"
  "Ada, died 1920 holds 1/2"      => "put a comma between a name and \"holds\""
  "Ada, died 1920 (deceased)"     => "Ada; -; true"
  "Ben, deceased."                => "Ben; -; true"
  "Ben, DIED. 1920"               => "Ben; -; true"
  "Ada Holdsworth"                => "Ada Holdsworth; -; false"
  "Ben, dec'd"                    => "Ben, dec'd; -; false"
  "the late Ben"                  => "the late Ben; -; false"
}

test "a first owner's holding can't name an estate" {
  expect caption("Ada, holds {each("1/2", "all", "1/2 of whole")} in {each("surface", "minerals")}")
    == "\"holds\" needs a fraction of the whole, such as 1/2"
}

type Keyword = died | deceased | holds

test "a death or a holding is recorded or refused, wherever it's written" (
  keyword: Keyword,
  capitals: u8,
) {
  for lead in ["", "Ada", "Ada, Jr", "Ada, holds 1/2", "Ada, died 1920"] {
    for before in [" ", ", ", " (", ", (", "-", "/", ".", "; ", "\"", "2", "\u{2014}", "\u{2020}"] {
      for after in ["", ".", "...", "?", ":", " 1/2", "1920", "'", "\u{201d}"] {
        closing = if before.contains("(") { ")" } else { "" }
        text = "{lead}{before}{in_mixed_case(keyword.name, capitals)}{after}{closing}"
        found = read_caption(phrase(text)) catch _ { continue }
        expect if keyword is :holds { found.holds is not none } else { found.has_died }
        expect not found.name.lower_ascii().contains(keyword.name)
      }
    }
  }
}

test "after a comma, case and a death's full stop make no difference" (capitals: u8) {
  death = in_mixed_case(each("died", "deceased"), capitals) + each("", ".") + each("", " 1920")
  expect caption("Ada, {death}, {in_mixed_case("holds", capitals)} 1/2") == "Ada; 1/2; true"
}

test "a longer word is just a name" (keyword: Keyword, capitals: u8) {
  word = in_mixed_case(keyword.name, capitals)
  letter = each("a", "Z", "\u{e9}", "e\u{301}", "\u{416}")
  name = each("Ada {letter}{word}", "Ada, {word}{letter}")
  expect caption(name) == "{name}; -; false"
}

test "a number after a name is refused, whatever its characters" {
  number = each("1/2", "\u{bd}", "\u{2153}", "\u{ff11}/\u{ff12}", "\u{b9}\u{2044}\u{2082}")
  expect caption("Ada, {number}") == "\"{number}\" isn't like \"holds 1/2\" or \"died 1921\""
}
