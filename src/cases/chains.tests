// The chain behind each share.
import server/scenarios
import ./tool { run_on, without_gaps }

with scenarios

test "a chain has its owner's sales from before they sold out" {
  drawing = """
    [Ada, died 1920]
     | 1921 will
     +---------------------+
     | 1/2 of share        | 1/2 of share
    [Ben]                [Cora]
     |
     +---------------------+
     |                     | 1930-01-05 deed, 1/4 of whole
    [Ben]                [Eve]
     | 1935-02-02 deed, all
    [Dan]
     | 1940-03-03 deed, all
    [Ben]
    """
  report = """
    Present owners
      Cora     1/2
      Ben      1/4
      Eve      1/4
      (total)  1

    No gaps

    Chain behind the 1/4 of Ben
      start       Ada         1    first owner              at 1:1
      1921        Ada -> Ben  1/2  1/2 of a holding of 1    at 4:4, will
      1930-01-05  Ben -> Eve  1/4  1/4 of the whole         at 8:26, deed
      1935-02-02  Ben -> Dan  1/4  all of a holding of 1/4  at 10:4, deed
      1940-03-03  Dan -> Ben  1/4  all of a holding of 1/4  at 12:4, deed

    Chain behind the 1/2 of Cora
      start  Ada          1    first owner            at 1:1
      1921   Ada -> Cora  1/2  1/2 of a holding of 1  at 4:26, will

    Chain behind the 1/4 of Eve
      start       Ada         1    first owner            at 1:1
      1921        Ada -> Ben  1/2  1/2 of a holding of 1  at 4:4, will
      1930-01-05  Ben -> Eve  1/4  1/4 of the whole       at 8:26, deed

    """
  expect run_on(drawing) == without_gaps(report)
}

test "a chain has its owner's start, though they once sold out" {
  drawing = """
    [Ada, holds 1/2]    [Ben, holds 1/2]
     | 1910 deed, all    | 1920 deed, 1/2 of share
    [Cora]              [Ada]
    """
  report = """
    Present owners
      Cora     1/2
      Ada      1/4
      Ben      1/4
      (total)  1

    No gaps

    Chain behind the 1/4 of Ada
      start  Ada          1/2  first owner              at 1:1
      start  Ben          1/2  first owner              at 1:21
      1910   Ada -> Cora  1/2  all of a holding of 1/2  at 2:4, deed
      1920   Ben -> Ada   1/4  1/2 of a holding of 1/2  at 2:24, deed

    Chain behind the 1/4 of Ben
      start  Ben         1/2  first owner              at 1:21
      1920   Ben -> Ada  1/4  1/2 of a holding of 1/2  at 2:24, deed

    Chain behind the 1/2 of Cora
      start  Ada          1/2  first owner              at 1:1
      1910   Ada -> Cora  1/2  all of a holding of 1/2  at 2:4, deed

    """
  expect run_on(drawing) == without_gaps(report)
}
