// The notes that stop a line.
import server/scenarios
import ./tool { run_on, with_gaps }

with scenarios

test "an exception in parentheses stops a line, but more or less doesn't" {
  drawing = """
    [Ada]
     | 1921
     +----------------------------------------+
     | 1/2 of share (80 acres, more or less)  | 1/2 of share (Except the mill)
    [Ben]                                   [Cora]
    """
  report = """
    Present owners
      Ada      1/2
      Ben      1/2
      (total)  1

    Gaps
      Incomplete line, at 4:45
        Ada to Cora has a note that may keep something back. Not applied.

    Chain behind the 1/2 of Ada
      start  Ada         1    first owner            at 1:1
      1921   Ada -> Ben  1/2  1/2 of a holding of 1  at 4:4, (80 acres, more or less)

    Chain behind the 1/2 of Ben
      start  Ada         1    first owner            at 1:1
      1921   Ada -> Ben  1/2  1/2 of a holding of 1  at 4:4, (80 acres, more or less)

    """
  expect run_on(drawing) == with_gaps(report)
}

test "a carried name can retain the rest, and keeping something back is a line's last complaint" {
  drawing = """
    [Ada]
     |
     +--------------------+
     | retains the rest   | 1930 deed to lessee, 1/4 of whole
    [Ada]               [Ben]
     | will, all, but not the barn
    [Cora]
    """
  report = """
    Present owners
      Ada      3/4
      Ben      1/4
      (total)  1

    Gaps
      Incomplete line, at 6:4
        Ada to Cora has no date, and has a note that may keep something back. Not applied.

    Chain behind the 3/4 of Ada
      start  Ada         1    first owner       at 1:1
      1930   Ada -> Ben  1/4  1/4 of the whole  at 4:25, deed to lessee

    Chain behind the 1/4 of Ben
      start  Ada         1    first owner       at 1:1
      1930   Ada -> Ben  1/4  1/4 of the whole  at 4:25, deed to lessee

    """
  expect run_on(drawing) == with_gaps(report)
}

test "a note about minerals, or a reservation that can't be worked out, stops its line" {
  drawing = """
    [Ada]
     | 1921 mineral deed, 1/4 of whole
    [Ben]
     | 1930, 1/2 of share, reserving 1/2 of share
    [Cora]
     | 1940, all, reserving 1/2
    [Dan]
     | 1950, all (except the minerals)
    [Eve]
    """
  report = """
    Present owners
      Ada      1
      (total)  1

    Gaps
      Incomplete line, at 2:4
        Ada to Ben has a note about surface or minerals. Not applied.
      Incomplete line, at 4:4
        Ben to Cora has a note that may keep something back. Not applied.
      Incomplete line, at 6:4
        Cora to Dan has a note that may keep something back. Not applied.
      Incomplete line, at 8:4
        Dan to Eve has a note that may keep something back, and has a note about surface or minerals. Not applied.

    Chain behind the 1 of Ada
      start  Ada  1  first owner  at 1:1

    """
  expect run_on(drawing) == with_gaps(report)
}

test "a share that wraps after any word isn't applied" {
  drawing = """
    [Ada]
     | 1910 deed to Halford (north half of Lot 7), all
    [Ben]
     | 1921 deed, an undivided one-half interest in
     | the whole property
    [Cora]
    """
  report = """
    Present owners
      Ben      1
      (total)  1

    Gaps
      Incomplete line, at 5:4
        Ben to Cora has a note that may be part of its share. Not applied.

    Chain behind the 1 of Ben
      start  Ada         1  first owner            at 1:1
      1910   Ada -> Ben  1  all of a holding of 1  at 2:4, deed to Halford (north half of Lot 7)

    """
  expect run_on(drawing) == with_gaps(report)
}

test "all save a quarter doesn't pass the quarter" {
  drawing = """
    [Ada]
     | 1919 deed
     +-----------------+
     | all in surface  | retains the minerals
    [Ben]             [Ada]
     | 1930 deed, All save
     | 1/4 of whole
    [Cora]
    """
  report = """
    Present owners (surface)
      Ben      1
      (total)  1

    Present owners (minerals)
      Ada      1
      (total)  1

    Gaps
      Incomplete line, at 7:4
        Ben to Cora has a note that may be part of its share. Not applied.

    Chain behind the 1 of Ben (surface)
      start  Ada         1  first owner            at 1:1
      1919   Ada -> Ben  1  all of a holding of 1  at 4:4, deed

    Chain behind the 1 of Ada (minerals)
      start  Ada  1  first owner  at 1:1

    """
  expect run_on(drawing) == with_gaps(report)
}
