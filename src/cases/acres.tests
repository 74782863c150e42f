// The option --acres.
import server/scenarios { run_command, write_file }
import ./tool { expect_refusal, refused, run_on, run_with, with_gaps, with_tool, without_gaps }

with scenarios

test "--acres gives each share in acres" {
  drawing = """
    [Ada, died 1920]
     | 1921 will
     | 1/2 of share each
     +-----------+
     |           |
    [Ben]      [Cora]
                 | 1930 deed, 1/4 of share
               [Dan]
    """
  report = """
    Present owners
      Ben      1/2  80 acres
      Cora     3/8  60 acres
      Dan      1/8  20 acres
      (total)  1    160 acres

    No gaps

    Chain behind the 1/2 of Ben
      start  Ada         1    first owner            at 1:1
      1921   Ada -> Ben  1/2  1/2 of a holding of 1  at 3:4, will

    Chain behind the 3/8 of Cora
      start  Ada          1    first owner              at 1:1
      1921   Ada -> Cora  1/2  1/2 of a holding of 1    at 3:4, will
      1930   Cora -> Dan  1/8  1/4 of a holding of 1/2  at 7:16, deed

    Chain behind the 1/8 of Dan
      start  Ada          1    first owner              at 1:1
      1921   Ada -> Cora  1/2  1/2 of a holding of 1    at 3:4, will
      1930   Cora -> Dan  1/8  1/4 of a holding of 1/2  at 7:16, deed

    """
  with_tool(() => {
    write_file("farm.txt", drawing)
    expect run_command("--acres 160 farm.txt") == without_gaps(report)
  })
}

test "--acres can follow the file, and acres don't end in zeros" {
  drawing = """
    [Ada]
     | 1921 deed, 1/4 of whole
    [Ben]
    """
  report = """
    Present owners
      Ada      3/4  39.75 acres
      Ben      1/4  13.25 acres
      (total)  1    53 acres

    No gaps

    Chain behind the 3/4 of Ada
      start  Ada         1    first owner       at 1:1
      1921   Ada -> Ben  1/4  1/4 of the whole  at 2:4, deed

    Chain behind the 1/4 of Ben
      start  Ada         1    first owner       at 1:1
      1921   Ada -> Ben  1/4  1/4 of the whole  at 2:4, deed

    """
  with_tool(() => {
    write_file("lot.txt", drawing)
    expect run_command("lot.txt --acres 53.00") == without_gaps(report)
  })
}

test "each estate's acres are of the same tract" {
  drawing = """
    [Amos]
     | 1919 deed, all
     | reserving 1/2 of share in minerals
    [Carl]
     | 1931 deed, 1/3 of share
    [Dora]
     | 1960 mineral deed, 1/2 of share in minerals
    [Plains Oil]
    """
  report = """
    Present owners (surface)
      Carl     2/3  80 acres
      Dora     1/3  40 acres
      (total)  1    120 acres

    Present owners (minerals)
      Amos        1/2   60 acres
      Carl        1/3   40 acres
      Dora        1/12  10 acres
      Plains Oil  1/12  10 acres
      (total)     1     120 acres

    No gaps

    Chain behind the 2/3 of Carl (surface)
      start  Amos          1    first owner            at 1:1
      1919   Amos -> Carl  1    all of a holding of 1  at 2:4, deed
      1931   Carl -> Dora  1/3  1/3 of a holding of 1  at 5:4, deed

    Chain behind the 1/3 of Dora (surface)
      start  Amos          1    first owner            at 1:1
      1919   Amos -> Carl  1    all of a holding of 1  at 2:4, deed
      1931   Carl -> Dora  1/3  1/3 of a holding of 1  at 5:4, deed

    Chain behind the 1/2 of Amos (minerals)
      start  Amos          1    first owner                                        at 1:1
      1919   Amos -> Carl  1/2  all of a holding of 1, reserving 1/2 of the whole  at 2:4, deed

    Chain behind the 1/3 of Carl (minerals)
      start  Amos          1    first owner                                        at 1:1
      1919   Amos -> Carl  1/2  all of a holding of 1, reserving 1/2 of the whole  at 2:4, deed
      1931   Carl -> Dora  1/6  1/3 of a holding of 1/2                            at 5:4, deed

    Chain behind the 1/12 of Dora (minerals)
      start  Amos                1     first owner                                        at 1:1
      1919   Amos -> Carl        1/2   all of a holding of 1, reserving 1/2 of the whole  at 2:4, deed
      1931   Carl -> Dora        1/6   1/3 of a holding of 1/2                            at 5:4, deed
      1960   Dora -> Plains Oil  1/12  1/2 of a holding of 1/6                            at 7:4, mineral deed

    Chain behind the 1/12 of Plains Oil (minerals)
      start  Amos                1     first owner                                        at 1:1
      1919   Amos -> Carl        1/2   all of a holding of 1, reserving 1/2 of the whole  at 2:4, deed
      1931   Carl -> Dora        1/6   1/3 of a holding of 1/2                            at 5:4, deed
      1960   Dora -> Plains Oil  1/12  1/2 of a holding of 1/6                            at 7:4, mineral deed

    """
  expect run_on(drawing, "--acres 120") == without_gaps(report)
}

test "an unexplained share gets acres, and those on the chart are only a note" {
  drawing = """
    [Ada, holds 3/4]
     | 1921 deed (40 acres), 1/4 of whole
    [Ben]
     | 1925 deed, 1/2 of whole
    [Cora]
    """
  report = """
    Present owners
      Ada            1/2  1 acre
      Ben            1/4  0.5 acres
      (unexplained)  1/4  0.5 acres
      (total)        1    2 acres

    Gaps
      Unexplained share, at 1:1
        No first owner is shown for 1/4 of the whole.
      More than the giver holds, at 4:4
        1925: Ben gives 1/2 of the whole to Cora, but holds only 1/4. Not applied.

    Chain behind the 1/2 of Ada
      start  Ada         3/4  first owner       at 1:1
      1921   Ada -> Ben  1/4  1/4 of the whole  at 2:4, deed (40 acres)

    Chain behind the 1/4 of Ben
      start  Ada         3/4  first owner       at 1:1
      1921   Ada -> Ben  1/4  1/4 of the whole  at 2:4, deed (40 acres)

    """
  expect run_on(drawing, "--acres 2") == with_gaps(report)
}

test "acres have no commas" {
  drawing = """
    [Ada]
     | 1921 deed, 1/4 of whole
    [Ben]
    """
  report = """
    Present owners
      Ada      3/4  1200.3 acres
      Ben      1/4  400.1 acres
      (total)  1    1600.4 acres

    No gaps

    Chain behind the 3/4 of Ada
      start  Ada         1    first owner       at 1:1
      1921   Ada -> Ben  1/4  1/4 of the whole  at 2:4, deed

    Chain behind the 1/4 of Ben
      start  Ada         1    first owner       at 1:1
      1921   Ada -> Ben  1/4  1/4 of the whole  at 2:4, deed

    """
  expect run_on(drawing, "--acres 1600.4") == without_gaps(report)
}

test "acres whose decimal would never end aren't rounded" {
  table_of_owners = """
    Present owners
      Ben Miller  1/3  53 1/3 acres
      Cora Hale   1/4  40 acres
      Eve Hale    1/4  40 acres
      Dan Ortiz   1/6  26 2/3 acres
      (total)     1    160 acres

    """
  expect run_with("--acres 160 miller").stdout.starts_with(table_of_owners)
}

test "a size that isn't a number above zero gets no report, and exits with 2" {
  for rest in [" 0", " 0.0", " 1,200", " forty", " -5", " .5", " 5.", "=", "", " miller"] {
    expect_refusal(run_on("[Ada]\n | 1921 deed, 1/4 of whole\n[Ben]\n", "--acres{rest}"), "--acres")
  }
}

test "a second size is refused, so that the first isn't passed over" {
  for first in ["forty", "80"] {
    expect run_with("--acres {first} miller --acres 160")
      == refused("--acres was given twice (see --help)")
  }
}

test "the help tells of --acres" { expect run_with("--help").stdout.contains("--acres N") }
