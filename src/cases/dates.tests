// Dates, and the order of transfers.
import server/scenarios
import ./tool { expect_refusal, run_on, with_gaps, without_gaps }

with scenarios

test "today is the machine's date" {
  expect run_on("[A]\n| 2027-03-01, all\n[B]").exit_code == 0
  expect run_on("[A]\n| 2027-03-02, all\n[B]").stdout.contains("Dated after today")
}

test "a month or an acreage after a year is refused" {
  months = """
    [Ada]
     |
     +--------------------------+
     | 1921 June, 1/2 of share  | 1921 May, 1/4 of whole
    [Ben]                     [Cora]
    """
  for (drawing, advice) in [
    (months, "1921-03-04"),
    ("[Ada]\n | 1200 acres, all\n[Ben]\n", "parentheses"),
  ] {
    expect_refusal(run_on(drawing), advice)
  }
}

test "a month or an acreage after a year is refused, even with a mark after it" {
  months = """
    [Ada]
     +--------------------------------+
     | 1921 June: deed, 1/2 of share  | 1921-05 deed, 1/4 of whole
    [Ben]                           [Cora]
    """
  for (drawing, place) in [
    (months, "3:4"),
    ("[Ada]\n | 1921 June/July, all\n[Ben]\n", "2:4"),
    ("[Ada]\n | 1200 acres: deed, all\n[Ben]\n", "2:4"),
  ] {
    expect_refusal(run_on(drawing), "{place}: ")
  }
}

test "a carried name gives after what led into it" {
  drawing = """
    [Ada]
     | 1921-06-01 deed, all
    [Ben]
     |
    [Ben]
     | 1921 deed, all
    [Cora]
    """
  report = """
    Present owners
      Cora     1
      (total)  1

    No gaps

    Chain behind the 1 of Cora
      start       Ada          1  first owner            at 1:1
      1921-06-01  Ada -> Ben   1  all of a holding of 1  at 2:4, deed
      1921        Ben -> Cora  1  all of a holding of 1  at 6:4, deed

    """
  expect run_on(drawing) == without_gaps(report)
}

test "a name that's carried twice gives after what left it" {
  drawing = """
    [Ada]
     | 1921-06-01 deed, all
    [Ben]
     +-----------+
     |           | 1921-08-01, 1/4 of share
     |         [Dan]
    [Ben]
     |
    [Ben]
     | 1921 deed, all
    [Cora]
    """
  report = """
    Present owners
      Cora     3/4
      Dan      1/4
      (total)  1

    No gaps

    Chain behind the 1/4 of Dan
      start       Ada         1    first owner            at 1:1
      1921-06-01  Ada -> Ben  1    all of a holding of 1  at 2:4, deed
      1921-08-01  Ben -> Dan  1/4  1/4 of a holding of 1  at 5:16

    Chain behind the 3/4 of Cora
      start       Ada          1    first owner              at 1:1
      1921-06-01  Ada -> Ben   1    all of a holding of 1    at 2:4, deed
      1921        Ben -> Cora  3/4  all of a holding of 3/4  at 10:4, deed

    """
  expect run_on(drawing) == without_gaps(report)
}

test "dates that don't overlap decide, though a name is carried" {
  drawing = """
    [Ada]
     | 1921-06-01 deed, all
    [Ben]
     |
    [Ben]
     | 1921-05 deed, all
    [Cora]
    """
  report = """
    Present owners
      Ben      1
      (total)  1

    Gaps
      Break in the chain, at 6:4
        1921-05: Ben gives to Cora, but holds nothing then. Not applied.

    Chain behind the 1 of Ben
      start       Ada         1  first owner            at 1:1
      1921-06-01  Ada -> Ben  1  all of a holding of 1  at 2:4, deed

    """
  expect run_on(drawing) == with_gaps(report)
}

test "an order that neither dates nor lines settle is listed, and still applied" {
  drawing = """
    [Ada]
     | 1921 deed, all
    [Ben]

    [Ben]
     | 1921-06 deed, a quarter of his share
    [Cora]
    """
  report = """
    Present owners
      Ben      3/4
      Cora     1/4
      (total)  1

    Gaps
      Uncertain order, at 6:4
        What Ben has to give may depend on whether this (1921-06) came after the transfer at 2:4 (1921). Taken as after.

    Chain behind the 3/4 of Ben
      start    Ada          1    first owner            at 1:1
      1921     Ada -> Ben   1    all of a holding of 1  at 2:4, deed
      1921-06  Ben -> Cora  1/4  1/4 of a holding of 1  at 6:4, deed

    Chain behind the 1/4 of Cora
      start    Ada          1    first owner            at 1:1
      1921     Ada -> Ben   1    all of a holding of 1  at 2:4, deed
      1921-06  Ben -> Cora  1/4  1/4 of a holding of 1  at 6:4, deed

    """
  expect run_on(drawing) == with_gaps(report)
}
