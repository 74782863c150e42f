// The surface and the minerals.
import server/scenarios
import ./tool { run_on, without_gaps }

with scenarios

test "an estate that's named on any line gives each estate a table of owners" {
  (label, recipient) = each(
    ("all in surface", "Ada"),
    ("all in surface", "Ben"),
    ("1/2 in minerals", "Ada"),
    ("1/2 in minerals", "Ben"),
    ("reserving half in minerals", "Ben"),
  )
  drawing = "[Ada]\n | {label}\n[{recipient}]"
  owners = "  Ada      1\n  (total)  1\n\n"
  expect run_on(drawing).stdout
    .starts_with("Present owners (surface)\n{owners}Present owners (minerals)\n{owners}")
}

test "each estate of a fork is judged by itself" {
  drawing = """
    [Ada]
     | 1921 will
     +------------------------+
     | all in surface         | 1/2 of share in minerals each
    [Ben]               +-----+-----+
                        |           |
                     [Cora]       [Dan]
    """
  report = """
    Present owners (surface)
      Ben      1
      (total)  1

    Present owners (minerals)
      Cora     1/2
      Dan      1/2
      (total)  1

    No gaps

    Chain behind the 1 of Ben (surface)
      start  Ada         1  first owner            at 1:1
      1921   Ada -> Ben  1  all of a holding of 1  at 4:4, will

    Chain behind the 1/2 of Cora (minerals)
      start  Ada          1    first owner            at 1:1
      1921   Ada -> Cora  1/2  1/2 of a holding of 1  at 4:29, will

    Chain behind the 1/2 of Dan (minerals)
      start  Ada         1    first owner            at 1:1
      1921   Ada -> Dan  1/2  1/2 of a holding of 1  at 4:29, will

    """
  expect run_on(drawing) == without_gaps(report)
}

test "a farm is followed on after its minerals are reserved" {
  drawing = """
    [Amos]
     | 1919 deed, all
     | reserving 1/2 of share in minerals
    [Carl, died 1958]
     |
     +------------------+
     |                  | 1931 mineral deed
     |                  | 1/4 of whole in the minerals
    [Carl]           [Plains Oil]
     | 1959 will
     +------------------+
     | 1/2 of share     | 1/2 of share
    [Dora]            [Emil]
     | 1974 deed, all   | 1980 deed, all in surface
     +--------+---------+
              |
            [Fay]
    """
  report = """
    Present owners (surface)
      Fay      1
      (total)  1

    Present owners (minerals)
      Amos        1/2
      Plains Oil  1/4
      Emil        1/8
      Fay         1/8
      (total)     1

    No gaps

    Chain behind the 1 of Fay (surface)
      start  Amos          1    first owner              at 1:1
      1919   Amos -> Carl  1    all of a holding of 1    at 2:4, deed
      1959   Carl -> Dora  1/2  1/2 of a holding of 1    at 12:4, will
      1959   Carl -> Emil  1/2  1/2 of a holding of 1    at 12:23, will
      1974   Dora -> Fay   1/2  all of a holding of 1/2  at 14:4, deed
      1980   Emil -> Fay   1/2  all of a holding of 1/2  at 14:23, deed

    Chain behind the 1/2 of Amos (minerals)
      start  Amos          1    first owner                                        at 1:1
      1919   Amos -> Carl  1/2  all of a holding of 1, reserving 1/2 of the whole  at 2:4, deed

    Chain behind the 1/4 of Plains Oil (minerals)
      start  Amos                1    first owner                                        at 1:1
      1919   Amos -> Carl        1/2  all of a holding of 1, reserving 1/2 of the whole  at 2:4, deed
      1931   Carl -> Plains Oil  1/4  1/4 of the whole                                   at 8:23, mineral deed

    Chain behind the 1/8 of Emil (minerals)
      start  Amos          1    first owner                                        at 1:1
      1919   Amos -> Carl  1/2  all of a holding of 1, reserving 1/2 of the whole  at 2:4, deed
      1959   Carl -> Emil  1/8  1/2 of a holding of 1/4                            at 12:23, will

    Chain behind the 1/8 of Fay (minerals)
      start  Amos          1    first owner                                        at 1:1
      1919   Amos -> Carl  1/2  all of a holding of 1, reserving 1/2 of the whole  at 2:4, deed
      1959   Carl -> Dora  1/8  1/2 of a holding of 1/4                            at 12:4, will
      1974   Dora -> Fay   1/8  all of a holding of 1/8                            at 14:4, deed

    """
  expect run_on(drawing) == without_gaps(report)
}
