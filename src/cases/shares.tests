// How a share is written, and when it isn't clear enough to apply.
import server/scenarios
import ./tool { expect_refusal, refused, run_on, with_gaps }

with scenarios

test "half of her whole property isn't applied" {
  drawing = """
    [Ada, holds 1/2]  [Ben, holds 1/2]
     | 1921 will, half of her whole property
    [Cora]
    """
  report = """
    Present owners
      Ada      1/2
      Ben      1/2
      (total)  1

    Gaps
      Incomplete line, at 2:4
        Ada to Cora doesn't say whether its fraction is "of share" or "of whole". Not applied.

    Chain behind the 1/2 of Ada
      start  Ada  1/2  first owner  at 1:1

    Chain behind the 1/2 of Ben
      start  Ben  1/2  first owner  at 1:19

    """
  expect run_on(drawing) == with_gaps(report)
}

test "her half of the whole is applied, but the seller's whole isn't" {
  drawing = """
    [Ada, holds 1/2]  [Ben, holds 1/2]
     | 1921 deed, her half of the whole
    [Cora]
     | 1930 deed, the seller's whole property
    [Dan]
    """
  report = """
    Present owners
      Ben      1/2
      Cora     1/2
      (total)  1

    Gaps
      Incomplete line, at 4:4
        Cora to Dan doesn't say whether its fraction is "of share" or "of whole". Not applied.

    Chain behind the 1/2 of Ben
      start  Ben  1/2  first owner  at 1:19

    Chain behind the 1/2 of Cora
      start  Ada          1/2  first owner       at 1:1
      1921   Ada -> Cora  1/2  1/2 of the whole  at 2:4, deed

    """
  expect run_on(drawing) == with_gaps(report)
}

test "a share that's broken across two rows is refused" {
  for (owners, upper, lower) in [
    ("[Ada]", "a quarter of the", "whole property"),
    ("[Ada, holds 1/2]  [Zoe, holds 1/2]", "all", "of the whole"),
  ] {
    drawing = "{owners}\n | 1921 deed, {upper}\n | {lower}\n[Ben]\n"
    message = "3:4: this seems to go on from the row above: "
      + "keep a share or a date on one row, and put a comma between it and a note"
    expect run_on(drawing) == refused("{message}\n   | {lower}\n     ^")
  }
}

test "parentheses inside a share are refused" {
  for share in ["half (of her share) of the whole", "(half of) the whole"] {
    row = " | 1921 deed, {share}"
    message = "2:4: \"{share}\" has parentheses before its last word: "
      + "write one fraction, and put any note after it"
    expect run_on("[Ada, holds 1/2]  [Dan, holds 1/2]\n{row}\n[Ben]\n")
      == refused("{message}\n  {row}\n     ^")
  }
}

test "the advice for a fraction of a fraction doesn't lead to parentheses" {
  ran = run_on("[Ada]\n | 1921 deed, 1/2 of 1/2 of whole\n[Ben]\n")
  expect_refusal(ran, "write one fraction")
  expect not ran.stderr.contains("parentheses")
}
