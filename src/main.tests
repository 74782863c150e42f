// These tests run the real main on a simulated machine, where it's 2027-03-01.
import tasks
import server/scenarios { CommandResult, run_command, start_command, write_file }

const miller: Str = embed "../examples/miller.txt"
const miller_report: Str = embed "../test/expected/miller.txt"
const meadow: Str = embed "../examples/gaps.txt"
const meadow_report: Str = embed "../test/expected/gaps.txt"

fn with_tool(scene: fn()) {
  scenarios.run(main, autostart: false, files: [("miller", miller), ("meadow", meadow)], scene)
}

test "a chart with no gaps exits with 0, from a file or standard input" with scenarios {
  with_tool(() => {
    expected = CommandResult { stdout: miller_report }
    expect run_command("miller") == expected
    expect run_command("", input: miller) == expected
    expect run_command("-", input: "\u{feff}" + miller.replace("\n", "\r\n")) == expected
  })
}

test "a chart with gaps is reported in full, and exits with 1" with scenarios {
  with_tool(() => {
    expect run_command("meadow") == CommandResult { exit_code: 1, stdout: meadow_report }
  })
}

fn refused(message: Str) -> CommandResult {
  CommandResult { exit_code: 2, stderr: "title-chart: {message}\n" }
}

test "a chart that can't be read gets no report, and exits with 2" with scenarios {
  with_tool(() => {
    expect run_command("", input: "[A]\n |\n  [B]")
      == refused("2:2: this line joins nothing below it\n   |\n   ^")
    expect run_command("", input: "") == refused("1:1: there's no name here, such as [Ada Miller]")
    expect run_command("x") == refused("\"x\": no such file or folder")
    write_file("latin", [u8('['), 0xe9, ']'])
    expect run_command("latin") == refused("the chart isn't UTF-8 text")
  })
}

test "--acres gives each share in acres" with scenarios {
  with_tool(() => {
    drawing = """
      [Ada, died 1920]
       | 1921 will
       | 1/2 of share each
       +-----------+
       |           |
      [Ben]      [Cora]
                   | 1930 deed, 1/4 of share
                 [Dan]
      """
    stdout = """
      Present owners
        Ben      1/2  80 acres
        Cora     3/8  60 acres
        Dan      1/8  20 acres
        (total)  1    160 acres

      No gaps

      Chain behind the 1/2 of Ben
        start  Ada         1    first owner            at 1:1
        1921   Ada -> Ben  1/2  1/2 of a holding of 1  at 3:4, will

      Chain behind the 3/8 of Cora
        start  Ada          1    first owner              at 1:1
        1921   Ada -> Cora  1/2  1/2 of a holding of 1    at 3:4, will
        1930   Cora -> Dan  1/8  1/4 of a holding of 1/2  at 7:16, deed

      Chain behind the 1/8 of Dan
        start  Ada          1    first owner              at 1:1
        1921   Ada -> Cora  1/2  1/2 of a holding of 1    at 3:4, will
        1930   Cora -> Dan  1/8  1/4 of a holding of 1/2  at 7:16, deed

      """
    write_file("farm.txt", drawing)
    expect run_command("--acres 160 farm.txt") == CommandResult { stdout }
  })
}

test "--acres can follow the file, and acres don't end in zeros" with scenarios {
  with_tool(() => {
    drawing = """
      [Ada]
       | 1921 deed, 1/4 of whole
      [Ben]
      """
    stdout = """
      Present owners
        Ada      3/4  39.75 acres
        Ben      1/4  13.25 acres
        (total)  1    53 acres

      No gaps

      Chain behind the 3/4 of Ada
        start  Ada         1    first owner       at 1:1
        1921   Ada -> Ben  1/4  1/4 of the whole  at 2:4, deed

      Chain behind the 1/4 of Ben
        start  Ada         1    first owner       at 1:1
        1921   Ada -> Ben  1/4  1/4 of the whole  at 2:4, deed

      """
    write_file("lot.txt", drawing)
    expect run_command("lot.txt --acres 53.00") == CommandResult { stdout }
  })
}

test "each estate's acres are of the same tract" with scenarios {
  with_tool(() => {
    drawing = """
      [Amos]
       | 1919 deed, all
       | reserving 1/2 of share in minerals
      [Carl]
       | 1931 deed, 1/3 of share
      [Dora]
       | 1960 mineral deed, 1/2 of share in minerals
      [Plains Oil]
      """
    stdout = """
      Present owners (surface)
        Carl     2/3  80 acres
        Dora     1/3  40 acres
        (total)  1    120 acres

      Present owners (minerals)
        Amos        1/2   60 acres
        Carl        1/3   40 acres
        Dora        1/12  10 acres
        Plains Oil  1/12  10 acres
        (total)     1     120 acres

      No gaps

      Chain behind the 2/3 of Carl (surface)
        start  Amos          1    first owner            at 1:1
        1919   Amos -> Carl  1    all of a holding of 1  at 2:4, deed
        1931   Carl -> Dora  1/3  1/3 of a holding of 1  at 5:4, deed

      Chain behind the 1/3 of Dora (surface)
        start  Amos          1    first owner            at 1:1
        1919   Amos -> Carl  1    all of a holding of 1  at 2:4, deed
        1931   Carl -> Dora  1/3  1/3 of a holding of 1  at 5:4, deed

      Chain behind the 1/2 of Amos (minerals)
        start  Amos          1    first owner                                        at 1:1
        1919   Amos -> Carl  1/2  all of a holding of 1, reserving 1/2 of the whole  at 2:4, deed

      Chain behind the 1/3 of Carl (minerals)
        start  Amos          1    first owner                                        at 1:1
        1919   Amos -> Carl  1/2  all of a holding of 1, reserving 1/2 of the whole  at 2:4, deed
        1931   Carl -> Dora  1/6  1/3 of a holding of 1/2                            at 5:4, deed

      Chain behind the 1/12 of Dora (minerals)
        start  Amos                1     first owner                                        at 1:1
        1919   Amos -> Carl        1/2   all of a holding of 1, reserving 1/2 of the whole  at 2:4, deed
        1931   Carl -> Dora        1/6   1/3 of a holding of 1/2                            at 5:4, deed
        1960   Dora -> Plains Oil  1/12  1/2 of a holding of 1/6                            at 7:4, mineral deed

      Chain behind the 1/12 of Plains Oil (minerals)
        start  Amos                1     first owner                                        at 1:1
        1919   Amos -> Carl        1/2   all of a holding of 1, reserving 1/2 of the whole  at 2:4, deed
        1931   Carl -> Dora        1/6   1/3 of a holding of 1/2                            at 5:4, deed
        1960   Dora -> Plains Oil  1/12  1/2 of a holding of 1/6                            at 7:4, mineral deed

      """
    expect run_command("--acres 120", input: drawing) == CommandResult { stdout }
  })
}

test "an unexplained share gets acres, and those on the chart are only a note" with scenarios {
  with_tool(() => {
    drawing = """
      [Ada, holds 3/4]
       | 1921 deed (40 acres), 1/4 of whole
      [Ben]
       | 1925 deed, 1/2 of whole
      [Cora]
      """
    stdout = """
      Present owners
        Ada            1/2  1 acre
        Ben            1/4  0.5 acres
        (unexplained)  1/4  0.5 acres
        (total)        1    2 acres

      Gaps
        Unexplained share, at 1:1
          No first owner is shown for 1/4 of the whole.
        More than the giver holds, at 4:4
          1925: Ben gives 1/2 of the whole to Cora, but holds only 1/4. Not applied.

      Chain behind the 1/2 of Ada
        start  Ada         3/4  first owner       at 1:1
        1921   Ada -> Ben  1/4  1/4 of the whole  at 2:4, deed (40 acres)

      Chain behind the 1/4 of Ben
        start  Ada         3/4  first owner       at 1:1
        1921   Ada -> Ben  1/4  1/4 of the whole  at 2:4, deed (40 acres)

      """
    expect run_command("--acres 2", input: drawing) == CommandResult { exit_code: 1, stdout }
  })
}

test "acres have no commas" with scenarios {
  with_tool(() => {
    drawing = """
      [Ada]
       | 1921 deed, 1/4 of whole
      [Ben]
      """
    stdout = """
      Present owners
        Ada      3/4  1200.3 acres
        Ben      1/4  400.1 acres
        (total)  1    1600.4 acres

      No gaps

      Chain behind the 3/4 of Ada
        start  Ada         1    first owner       at 1:1
        1921   Ada -> Ben  1/4  1/4 of the whole  at 2:4, deed

      Chain behind the 1/4 of Ben
        start  Ada         1    first owner       at 1:1
        1921   Ada -> Ben  1/4  1/4 of the whole  at 2:4, deed

      """
    expect run_command("--acres 1600.4", input: drawing) == CommandResult { stdout }
  })
}

test "acres whose decimal would never end aren't rounded" with scenarios {
  with_tool(() => {
    table_of_owners = """
      Present owners
        Ben Miller  1/3  53 1/3 acres
        Cora Hale   1/4  40 acres
        Eve Hale    1/4  40 acres
        Dan Ortiz   1/6  26 2/3 acres
        (total)     1    160 acres

      """
    expect run_command("--acres 160 miller").stdout.starts_with(table_of_owners)
  })
}

test "a size that isn't a number above zero gets no report, and exits with 2" with scenarios {
  with_tool(() => {
    for rest in [" 0", " 0.0", " 1,200", " forty", " -5", " .5", " 5.", "=", "", " miller"] {
      ran = run_command("--acres{rest}", input: "[Ada]\n | 1921 deed, 1/4 of whole\n[Ben]\n")
      expect ran.exit_code == 2 and ran.stdout == "" and ran.stderr.contains("--acres")
    }
  })
}

test "a second size is refused, so that the first isn't passed over" with scenarios {
  with_tool(() => {
    for first in ["forty", "80"] {
      expect run_command("--acres {first} miller --acres 160")
        == refused("--acres was given twice (see --help)")
    }
  })
}

test "the help tells of --acres" with scenarios {
  with_tool(() => { expect run_command("--help").stdout.contains("--acres N") })
}

test "a chart's control characters don't reach the terminal" with scenarios {
  with_tool(() => {
    ran = run_command("", input: "[A\u{1b}[31m]")
    expect ran.exit_code == 2 and not ran.stderr.contains("\u{1b}")
  })
}

test "the chart in the help can be read" with scenarios {
  with_tool(() => {
    sample = run_command("--help").stdout.split_text("\n\n").get(1) else panic("no sample")
    expect run_command("", input: sample).stdout.contains("Ben Miller  3/4\n  Cora Hale   1/4\n")
  })
}

test "a damaged chart is refused or reported, and never hangs" (position: u16, new_byte: u8?) {
  var input = copy each(miller, meadow).bytes
  index = Int(position) % input.size
  if new_byte is some(byte) { input[index] = byte } else { input.truncate(index) }
  drawing = input.utf8_lossy()
  _ = tasks.isolated(limits: tasks.Limits { cpu: :total(1s), memory: 1 << 28 }, () => {
    found = findings.examine(chart.read_chart(drawing), Date {
      year: 2027,
      month: 1,
      day: 8,
    }) catch mistake {
      return point_out(mistake, drawing).size
    }

    report.write(found, gaps.find_gaps(found), none, _ => {}) catch _ {
      panic("nothing is written")
    }

    0
  })
}

test "a reader that goes away ends the tool with 141" with scenarios {
  with_tool(() => {
    process = start_command("miller")
    process.close_output()
    expect process.wait_for_exit(1m) == 141
  })
}
