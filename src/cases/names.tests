// Who is who, who has died, and who the first owners are.
import server/scenarios
import ./tool { expect_refusal, run_on, with_gaps, without_gaps }

with scenarios

// Ada gives half of the land to one name, and then the rest to another.
fn given_in_turn(first: Str, second: Str) -> Text {
  "[Ada]\n | 1900, half of share\n[{first}]\n[Ada]\n | 1910, all\n[{second}]\n"
}

test "a name that looks the same is one person" {
  for second in ["Ben O\u{2019}Hara", "Ben O'Hara\u{200b}", "Ben O'Hara,"] {
    expect run_on(given_in_turn("Ben O'Hara", second)).stdout
      .starts_with("Present owners\n  Ben O'Hara  1\n  (total)     1\n")
  }
}

test "a full stop doesn't make two people, and a name is printed as it's first drawn" {
  drawing = """
    [J. Hale, holds 1/2]  [Ada, holds 1/2]
                           | 1921 deed, all
                          [J Hale]
    """
  report = """
    Present owners
      J. Hale  1
      (total)  1

    No gaps

    Chain behind the 1 of J. Hale
      start  J. Hale         1/2  first owner              at 1:1
      start  Ada             1/2  first owner              at 1:23
      1921   Ada -> J. Hale  1/2  all of a holding of 1/2  at 2:26, deed

    """
  expect run_on(drawing) == without_gaps(report)
}

test "a death counts with a capital and a full stop" {
  drawing = "[Ada Holdsworth]\n | 1900 deed, 1/3 of share\n[Ben Miller, Deceased.]\n"
  report = """
    Present owners
      Ada Holdsworth  2/3
      (unexplained)   1/3
      (total)         1

    Gaps
      Unexplained share, at 3:1
        Ben Miller has died, and nothing applied passes on 1/3 of the whole. No heir is assumed.

    Chain behind the 2/3 of Ada Holdsworth
      start  Ada Holdsworth                1    first owner            at 1:1
      1900   Ada Holdsworth -> Ben Miller  1/3  1/3 of a holding of 1  at 2:4, deed

    Chain behind the unexplained 1/3 left with Ben Miller
      start  Ada Holdsworth                1    first owner            at 1:1
      1900   Ada Holdsworth -> Ben Miller  1/3  1/3 of a holding of 1  at 2:4, deed

    """
  expect run_on(drawing) == with_gaps(report)
}

test "a death or a holding that's left in a name is refused" {
  for drawing in [
    "[Ada]\n | 1900 deed, all\n[Ben Miller (Deceased)]\n",
    "[Ada Holds 1/2]\n | 1921, all\n[Ben]\n",
  ] {
    expect_refusal(run_on(drawing), "comma")
  }
}

test "a remark after a death doesn't leave the dead as an owner" {
  expect_refusal(run_on(given_in_turn("Ben", "Ben, died 1930, intestate")), "parentheses")
  expect run_on(given_in_turn("Ben", "Ben, died 1930 (intestate)")).stdout
    .starts_with("Present owners\n  (unexplained)  1\n")
}

test "someone unknown, an unconnected name and a future deed are each a gap" {
  drawing = """
    [Ada]
     | 1921 will, two-thirds of her interest
    [? heirs]   [Zoe]
     | 2999 deed, all
    [Ben]
    """
  report = """
    Present owners
      Ada            1/3
      (unexplained)  2/3
      (total)        1

    Gaps
      Unexplained share, at 3:1
        Someone who isn't named is left with 2/3 of the whole.
      Unconnected name, at 3:13
        No line leads to or from Zoe.
      Dated after today, at 4:4
        ? heirs (at 3:1) to Ben is dated 2999. Not applied.

    Chain behind the 1/3 of Ada
      start  Ada                      1    first owner            at 1:1
      1921   Ada -> ? heirs (at 3:1)  2/3  2/3 of a holding of 1  at 2:4, will

    Chain behind the unexplained 2/3 left with ? heirs (at 3:1)
      start  Ada                      1    first owner            at 1:1
      1921   Ada -> ? heirs (at 3:1)  2/3  2/3 of a holding of 1  at 2:4, will

    """
  expect run_on(drawing) == with_gaps(report)
}
