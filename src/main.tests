// The command itself: its input, its exit codes and its help. src/cases has charts, by subject.
import tasks
import server/scenarios { run_command, start_command, write_file }
import ./cases/tool {
  meadow, miller, refused, run_on, run_with, with_gaps, with_tool, without_gaps,
}
import ./fixtures

const miller_report: Str = embed "../test/expected/miller.txt"
const meadow_report: Str = embed "../test/expected/gaps.txt"

test "a chart with no gaps exits with 0, from a file or standard input" with scenarios {
  expected = without_gaps(miller_report)
  expect run_with("miller") == expected
  expect run_on(miller) == expected
  expect run_on("\u{feff}" + miller.replace("\n", "\r\n"), "-") == expected
}

test "a chart with gaps is reported in full, and exits with 1" with scenarios {
  expect run_with("meadow") == with_gaps(meadow_report)
}

test "a chart that can't be read gets no report, and exits with 2" with scenarios {
  expect run_on("[A]\n |\n  [B]") == refused("2:2: this line joins nothing below it\n   |\n   ^")
  expect run_on("") == refused("1:1: there's no name here, such as [Ada Miller]")
  expect run_with("x") == refused("\"x\": no such file or folder")
  with_tool(() => {
    write_file("latin", [u8('['), 0xe9, ']'])
    expect run_command("latin") == refused("the chart isn't UTF-8 text")
  })
}

test "a chart's control characters don't reach the terminal" with scenarios {
  ran = run_on("[A\u{1b}[31m]")
  expect ran.exit_code == 2 and not ran.stderr.contains("\u{1b}")
}

test "the chart in the help can be read" with scenarios {
  sample = run_with("--help").stdout.split_text("\n\n").get(1) else panic("no sample")
  expect run_on(sample).stdout.contains("Ben Miller  3/4\n  Cora Hale   1/4\n")
}

test "a damaged chart is refused or reported, and never hangs" (position: u16, new_byte: u8?) {
  var input = copy each(miller, meadow).bytes
  index = Int(position) % input.size
  if new_byte is some(byte) { input[index] = byte } else { input.truncate(index) }
  drawing = input.utf8_lossy()
  _ = tasks.isolated(limits: tasks.Limits { cpu: :total(1s), memory: 1 << 28 }, () => {
    found = findings.examine(reading.read_chart(drawing), fixtures.today) catch mistake {
      return point_out(mistake, drawing).size
    }

    report.write(found, gaps.find_gaps(found), none, _ => {}) catch _ {
      panic("nothing is written")
    }

    0
  })
}

test "a reader that goes away ends the tool with 141" with scenarios {
  with_tool(() => {
    process = start_command("miller")
    process.close_output()
    expect process.wait_for_exit(1m) == 141
  })
}
