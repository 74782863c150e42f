// Dates, and the order of transfers.
import server/scenarios
import ./tool { run_on, with_gaps }

with scenarios

test "an order that neither dates nor lines settle is listed, and still applied" {
  drawing = """
    [Ada]
     | 1921 deed, all
    [Ben]

    [Ben]
     | 1921-06 deed, a quarter of his share
    [Cora]
    """
  report = """
    Present owners
      Ben      3/4
      Cora     1/4
      (total)  1

    Gaps
      Uncertain order, at 6:4
        What Ben has to give may depend on whether this (1921-06) came after the transfer at 2:4 (1921). Taken as after.

    Chain behind the 3/4 of Ben
      start    Ada          1    first owner            at 1:1
      1921     Ada -> Ben   1    all of a holding of 1  at 2:4, deed
      1921-06  Ben -> Cora  1/4  1/4 of a holding of 1  at 6:4, deed

    Chain behind the 1/4 of Cora
      start    Ada          1    first owner            at 1:1
      1921     Ada -> Ben   1    all of a holding of 1  at 2:4, deed
      1921-06  Ben -> Cora  1/4  1/4 of a holding of 1  at 6:4, deed

    """
  expect run_on(drawing) == with_gaps(report)
}
