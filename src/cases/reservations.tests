// What a giver reserves.
import server/scenarios
import ./tool { refused, run_on, with_gaps, without_gaps }

with scenarios

test "a reservation is kept, and the rest passes" {
  drawing = """
    [Ada]
     | 1921 deed, the whole, reserving 1/4 of whole
    [Ben]
     | 1930, all, Reserving a third of his share
    [Cora]
    """
  report = """
    Present owners
      Cora     1/2
      Ada      1/4
      Ben      1/4
      (total)  1

    No gaps

    Chain behind the 1/4 of Ada
      start  Ada         1    first owner                                   at 1:1
      1921   Ada -> Ben  3/4  all of the whole, reserving 1/4 of the whole  at 2:4, deed

    Chain behind the 1/4 of Ben
      start  Ada          1    first owner                                          at 1:1
      1921   Ada -> Ben   3/4  all of the whole, reserving 1/4 of the whole         at 2:4, deed
      1930   Ben -> Cora  1/2  all of a holding of 3/4, reserving 1/4 of the whole  at 4:4

    Chain behind the 1/2 of Cora
      start  Ada          1    first owner                                          at 1:1
      1921   Ada -> Ben   3/4  all of the whole, reserving 1/4 of the whole         at 2:4, deed
      1930   Ben -> Cora  1/2  all of a holding of 3/4, reserving 1/4 of the whole  at 4:4

    """
  expect run_on(drawing) == without_gaps(report)
}

test "a deed that reserves a bare half is listed, and isn't applied" {
  drawing = """
    [Ada]
     | 1921 deed, all, reserving half
    [Ben]
    """
  report = """
    Present owners
      Ada      1
      (total)  1

    Gaps
      Incomplete line, at 2:4
        Ada to Ben has a note that may keep something back. Not applied.

    Chain behind the 1 of Ada
      start  Ada  1  first owner  at 1:1

    """
  expect run_on(drawing) == with_gaps(report)
}

test "reserving all of the minerals is a transfer of 0" {
  drawing = """
    [Ada, died 1950]
     | 1921, all, reserving all in the Minerals
    [Ben]
     | 1930, 1/4 of whole
    [Cora]
     | 1940, 1/2 of share in minerals
    [Dan]
    """
  report = """
    Present owners (surface)
      Ben      3/4
      Cora     1/4
      (total)  1

    Present owners (minerals)
      (unexplained)  1
      (total)        1

    Gaps
      Unexplained share (minerals), at 1:1
        Ada has died, and nothing applied passes on 1 of the whole. No heir is assumed.
      Break in the chain (minerals), at 4:4
        1930: Ben gives to Cora, but holds nothing then. Not applied.
      Break in the chain (minerals), at 6:4
        1940: Cora gives to Dan, but holds nothing then. Not applied.

    Chain behind the 3/4 of Ben (surface)
      start  Ada          1    first owner            at 1:1
      1921   Ada -> Ben   1    all of a holding of 1  at 2:4
      1930   Ben -> Cora  1/4  1/4 of the whole       at 4:4

    Chain behind the 1/4 of Cora (surface)
      start  Ada          1    first owner            at 1:1
      1921   Ada -> Ben   1    all of a holding of 1  at 2:4
      1930   Ben -> Cora  1/4  1/4 of the whole       at 4:4

    Chain behind the unexplained 1 left with Ada (minerals)
      start  Ada         1  first owner                                      at 1:1
      1921   Ada -> Ben  0  all of a holding of 1, reserving 1 of the whole  at 2:4

    """
  expect run_on(drawing) == with_gaps(report)
}

test "a reservation of too much is flagged in just its own estate" {
  drawing = """
    [Ben, holds 1/2]
     | 1925, all, reserving 3/4 of whole in minerals
    [Cora]
    """
  report = """
    Present owners (surface)
      Cora           1/2
      (unexplained)  1/2
      (total)        1

    Present owners (minerals)
      Ben            1/2
      (unexplained)  1/2
      (total)        1

    Gaps
      Unexplained share (surface), at 1:1
        No first owner is shown for 1/2 of the whole.
      Unexplained share (minerals), at 1:1
        No first owner is shown for 1/2 of the whole.
      More than the giver holds (minerals), at 2:4
        1925: Ben reserves 3/4 of the whole, but holds only 1/2. Not applied.

    Chain behind the 1/2 of Cora (surface)
      start  Ben          1/2  first owner              at 1:1
      1925   Ben -> Cora  1/2  all of a holding of 1/2  at 2:4

    Chain behind the 1/2 of Ben (minerals)
      start  Ben  1/2  first owner  at 1:1

    """
  expect run_on(drawing) == with_gaps(report)
}

test "an owner of half the minerals can't give the whole and reserve half" {
  drawing = """
    [Ada]
     | 1921, all, reserving 1/2 of whole in minerals
    [Ben]
     | 1930, whole, reserving 1/2 of whole in minerals
    [Cora]
     | 1940, all
    [Dan]
    """
  report = """
    Present owners (surface)
      Dan      1
      (total)  1

    Present owners (minerals)
      Ada      1/2
      Ben      1/2
      (total)  1

    Gaps
      More than the giver holds (minerals), at 4:4
        1930: Ben gives 1 of the whole to Cora, but holds only 1/2. Not applied.

    Chain behind the 1 of Dan (surface)
      start  Ada          1  first owner            at 1:1
      1921   Ada -> Ben   1  all of a holding of 1  at 2:4
      1930   Ben -> Cora  1  all of the whole       at 4:4
      1940   Cora -> Dan  1  all of a holding of 1  at 6:4

    Chain behind the 1/2 of Ada (minerals)
      start  Ada         1    first owner                                        at 1:1
      1921   Ada -> Ben  1/2  all of a holding of 1, reserving 1/2 of the whole  at 2:4

    Chain behind the 1/2 of Ben (minerals)
      start  Ada         1    first owner                                        at 1:1
      1921   Ada -> Ben  1/2  all of a holding of 1, reserving 1/2 of the whole  at 2:4

    """
  expect run_on(drawing) == with_gaps(report)
}

test "two reservations on one line are refused" {
  label = "1921, all, reserving half of share in surface, reserving all in minerals"
  expect run_on("[Ada]\n | {label}\n[Ben]\n")
    == refused("2:4: this label has two reservations\n   | {label}\n     ^")
}

test "a reservation on the seller's own branch is refused" {
  for (label, what) in [
    ("reserving 1/2 of share in minerals", "reservation"),
    ("retains the minerals", "note about surface or minerals"),
  ] {
    row = " | all       | {label}"
    drawing = "[Amos]\n | 1919 deed\n +-----------+\n{row}\n[Carl]     [Amos]\n"
    message = "4:16: this {what} is on the giver's own line: put it on the buyer's line"
    expect run_on(drawing) == refused("{message}\n  {row}\n  {"^".pad_start(16)}")
  }
}
