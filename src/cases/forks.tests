// Lines that fork, cross and join.
import server/scenarios
import ./tool { expect_refusal, run_on, with_gaps, without_gaps }

with scenarios

test "a deed below a join of two copies of its giver is applied once" {
  drawing = """
    [Ben]
     +---------+
     |         | 1930 deed, 1/4 of whole
     |       [Dan]
     |         | 1952 deed, all
     |       [Ben]
     +---------+
     | 1960 deed, 1/2 of share each
    [Cora]
    """
  report = """
    Present owners
      Ben      1/2
      Cora     1/2
      (total)  1

    No gaps

    Chain behind the 1/2 of Ben
      start  Ben          1    first owner              at 1:1
      1930   Ben -> Dan   1/4  1/4 of the whole         at 3:14, deed
      1952   Dan -> Ben   1/4  all of a holding of 1/4  at 5:14, deed
      1960   Ben -> Cora  1/2  1/2 of a holding of 1    at 8:4, deed

    Chain behind the 1/2 of Cora
      start  Ben          1    first owner              at 1:1
      1930   Ben -> Dan   1/4  1/4 of the whole         at 3:14, deed
      1952   Dan -> Ben   1/4  all of a holding of 1/4  at 5:14, deed
      1960   Ben -> Cora  1/2  1/2 of a holding of 1    at 8:4, deed

    """
  expect run_on(drawing) == without_gaps(report)
}

test "a deed below a join of copies needs no each, and its fraction can be repeated" {
  drawing = """
    [Ada, holds 1/2]   [Dan, holds 1/2]
     | 1921 will, all   | 1925 will, all
    [Ben]              [Ben]
     +------------------+
     | 1960 deed, one-third (1/3) of share
    [Cora]
    """
  report = """
    Present owners
      Ben      2/3
      Cora     1/3
      (total)  1

    No gaps

    Chain behind the 2/3 of Ben
      start  Ada          1/2  first owner              at 1:1
      start  Dan          1/2  first owner              at 1:20
      1921   Ada -> Ben   1/2  all of a holding of 1/2  at 2:4, will
      1925   Dan -> Ben   1/2  all of a holding of 1/2  at 2:23, will
      1960   Ben -> Cora  1/3  1/3 of a holding of 1    at 5:4, deed, (1/3)

    Chain behind the 1/3 of Cora
      start  Ada          1/2  first owner              at 1:1
      start  Dan          1/2  first owner              at 1:20
      1921   Ada -> Ben   1/2  all of a holding of 1/2  at 2:4, will
      1925   Dan -> Ben   1/2  all of a holding of 1/2  at 2:23, will
      1960   Ben -> Cora  1/3  1/3 of a holding of 1    at 5:4, deed, (1/3)

    """
  expect run_on(drawing) == without_gaps(report)
}

test "a chart can have a comment, box lines that cross, and percentages with a point" {
  drawing = """
    # Lot 9
    [Ada, holds 1/2]  [Ben, holds 50%]
     │                 │ 1930, .5% of whole
     └─────────────────│─────┐
                       │     │ 1925, 12.5% of share
                    [Cora] [Dan]
    """
  report = """
    Present owners
      Ben      99/200
      Ada      7/16
      Dan      1/16
      Cora     1/200
      (total)  1

    No gaps

    Chain behind the 7/16 of Ada
      start  Ada         1/2   first owner              at 2:1
      1925   Ada -> Dan  1/16  1/8 of a holding of 1/2  at 5:28

    Chain behind the 99/200 of Ben
      start  Ben          1/2    first owner         at 2:19
      1930   Ben -> Cora  1/200  1/200 of the whole  at 3:22

    Chain behind the 1/200 of Cora
      start  Ben          1/2    first owner         at 2:19
      1930   Ben -> Cora  1/200  1/200 of the whole  at 3:22

    Chain behind the 1/16 of Dan
      start  Ada         1/2   first owner              at 2:1
      1925   Ada -> Dan  1/16  1/8 of a holding of 1/2  at 5:28

    """
  expect run_on(drawing) == without_gaps(report)
}

test "a share above a fork needs each, and then its branches are added up" {
  drawing = """
    [Ada, holds 1/2]           [Dan, holds 1/2]
     | 1921, 1/3 of whole each  | 1922, 1/4 of whole
     +------+                   +------+
    [Ben] [Cora]               [Eve] [Fay]
    """
  report = """
    Present owners
      Ada      1/2
      Dan      1/2
      (total)  1

    Gaps
      More than the giver holds, at 2:4
        1921: Ada gives 1/3 of the whole to Ben and 1/3 of the whole to Cora, which is 2/3 in all, but holds only 1/2. Not applied.
      Incomplete line, at 2:31
        Dan to Eve has one share for several lines, without "each". Not applied.
      Incomplete line, at 2:31
        Dan to Fay has one share for several lines, without "each". Not applied.

    Chain behind the 1/2 of Ada
      start  Ada  1/2  first owner  at 1:1

    Chain behind the 1/2 of Dan
      start  Dan  1/2  first owner  at 1:28

    """
  expect run_on(drawing) == with_gaps(report)
}

test "a label above a join of copies can date the deed, and its note is printed once" {
  drawing = """
    [Ben]
     +-------------+
     |            [Ben]
     | 1960 deed   | 1960 deed
     +-------------+
     | 1/3 of share (Book 4)
    [Cora]
    """
  report = """
    Present owners
      Ben      2/3
      Cora     1/3
      (total)  1

    No gaps

    Chain behind the 2/3 of Ben
      start  Ben          1    first owner            at 1:1
      1960   Ben -> Cora  1/3  1/3 of a holding of 1  at 6:4, deed, (Book 4)

    Chain behind the 1/3 of Cora
      start  Ben          1    first owner            at 1:1
      1960   Ben -> Cora  1/3  1/3 of a holding of 1  at 6:4, deed, (Book 4)

    """
  expect run_on(drawing) == without_gaps(report)
}

test "a note that retains the rest above a join of copies stops the deed" {
  drawing = """
    [Ben]
     +-------------+
     |            [Ben]
     |             | retains the rest
     +-------------+
     | 1960 deed, 1/3 of share
    [Cora]
    """
  report = """
    Present owners
      Ben      1
      (total)  1

    Gaps
      Incomplete line, at 6:4
        Ben to Cora has a note that may keep something back. Not applied.

    Chain behind the 1 of Ben
      start  Ben  1  first owner  at 1:1

    """
  expect run_on(drawing) == with_gaps(report)
}

test "a reservation above a join of copies is refused" {
  drawing = """
    [Ben]
     +-------------+
     |            [Ben]
     |             | reserving 1/2 of share
     +-------------+
     | 1960 deed, all
    [Cora]
    """
  expect_refusal(run_on(drawing), "4:18: this reservation is on the giver's own line")
}
