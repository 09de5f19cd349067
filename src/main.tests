// Reading the inputs and saving the files, by the real main on a simulated machine. The tests of
// what the commands work out are in end_to_end/, by topic.
import sim
import tasks
import server/scenarios { read_file, run_command, write_file }
import ./end_to_end/messages { refused }
import ./end_to_end/plans { PlanFile, season, small_plan, strip, with_kudu }
import ./end_to_end/runs { saved, with_tool, write_plan }
import ./end_to_end/sightings { fixes_file, small_fixes, wet_stays }

test "columns and rows may be in any order, with time zones, fractions, quotes and repeats"
    with scenarios {
  fixes = [
    "Y,collar,Time,X,Herd",
    "500,7,2024-08-01T08:00:00.9Z,2500.4, oryx ",
    `499.6,3,2024-07-01T09:00:00+03:00,500,"Zebra, north"`,
    "500,7,2024-08-01T06:00:00Z,2500,oryx",
    `500,3,2024-07-01T01:00:00+03:00,500,"Zebra, north"`,
    "500,7,2024-08-01T06:00:00Z,2500,oryx",
  ]
  with_tool(() => {
    write_plan(PlanFile { ..strip, max_gap_minutes: none })
    result =
      run_command("map plan.json - --out maps --threads 2", input: fixes.join("\r\n") + "\r\n")
    expect result.exit_code == 0 and result.stderr == ""
    expect result.stdout == """
      Herd          Fixes  Gaps too long  Gaps too fast  Excluded s  Accepted s  Rate m²/s
      Zebra, north      2              0              0           0      28,800       0.00
      oryx              2              0              0           0       7,200       0.00
      all herds         4              0              0           0      36,000          -

      Season    On map s  Off map s  Total s  50% core km²  95% range km²
      wet          7,200          0    7,200          1.00           1.00
      dry         28,800          0   28,800          1.00           2.00
      all-year    36,000          0   36,000          1.00           2.00

      Zone   Season    Zone km²  Core km²  Of core  Range km²  Of range  Of time
      Block  wet           1.00      1.00   100.0%       1.00    100.0%   100.0%
      Block  dry           1.00      1.00   100.0%       1.00     50.0%    75.0%
      Block  all-year      1.00      1.00   100.0%       1.00     50.0%    80.0%

      """
  })
}

test "a file of several pieces is read whole, and its first problem is reported" with scenarios {
  with_tool(() => {
    blank_lines = "\n".repeat(piece_bytes + 5)
    long = small_fixes.replace("eland", "\"eland{blank_lines}\"")
    write_file("long.csv", long)
    expect run_command("map plan.json long.csv -o maps")
      == run_command("map plan.json fixes.csv -o maps")
    write_file("long.csv", "{long}\na{blank_lines}b")
    expect run_command("map plan.json long.csv -o maps")
      == refused("long.csv: line {2 * blank_lines.size + 9}: expected 4 cells, but found 1")
    write_file("long.csv", concat(["a,b{blank_lines}", [0xff]]))
    expect run_command("map plan.json long.csv -o maps") == refused("long.csv: it isn't UTF-8")
  })
}

test "bad input is refused before anything is written" with scenarios {
  with_tool(() => {
    expect run_command("map plan.json lost.csv -o maps")
      == refused("lost.csv: no such file or folder")
    write_file("bad.csv", small_fixes.replace("T01:01", " at 1"))
    expect run_command("map plan.json bad.csv -o maps")
      == refused("bad.csv: line 4: the time must be like 2024-03-01T06:00:00Z")
    no_june = PlanFile { ..small_plan, seasons: [season("wet", 1, 5), season("dry", 7, 12)] }
    write_file("bad.json", no_june.json())
    expect run_command("map bad.json fixes.csv -o maps")
      == refused(`bad.json: "seasons": must have each month from 1 to 12 exactly once`)
    expect run_command("map plan.json fixes.csv -o maps --threads 0").exit_code == 2
    expect read_file("maps/excluded.csv") is none
  })
}

test "a day that doesn't exist is refused with its line" with scenarios {
  fixes = """
    herd,time,x,y
    oryx,2023-02-27T00:00:00Z,500,500
    oryx,2023-02-27T01:00:00Z,500,500
    oryx,2023-02-29T00:00:00Z,500,500
    """
  with_tool(() => {
    write_file("fixes.csv", fixes)
    expect run_command("map plan.json fixes.csv --out maps")
      == refused("fixes.csv: line 4: the time must be like 2024-03-01T06:00:00Z")
  })
}

test "a misspelled setting is refused, with the name that was meant" with scenarios {
  hint = "Did you mean max_gap_minutes?"
  with_tool(() => {
    write_file("plan.json", `{"max_gap_hours": 24}`)
    expect run_command("map plan.json fixes.csv --out maps")
      == refused("plan.json: line 1: the name at column 2 isn't allowed here. {hint}")
  })
}

test "damaged input is mapped or refused, and never crashes" (
  in_plan: Bool,
  position: u16,
  new_byte: u8?,
) with scenarios {
  var input = copy (if in_plan { small_plan.json() } else { small_fixes }).bytes
  at = Int(position) % input.size
  if new_byte is some(byte) { input[at] = byte } else { input.truncate(at) }
  with_tool(() => {
    write_file(if in_plan { "plan.json" } else { "fixes.csv" }, input)
    expect run_command("map plan.json fixes.csv -o maps").exit_code is 0 | 2
  })
}

test "an output never replaces an input" with scenarios {
  with_tool(() => {
    write_file("overlap.csv", small_fixes)
    expect run_command("map plan.json overlap.csv -o .")
      == refused("overlap.csv would replace an input")
    expect read_file("overlap.csv") == small_fixes
    write_file("dry.svg", small_plan.json())
    expect run_command("map dry.svg fixes.csv -o .") == refused("dry.svg would replace an input")
    expect read_file("dry.svg") == small_plan.json()
  })
}

test "a run that would replace an input leaves the last run's files alone" with scenarios {
  with_tool(() => {
    expect run_command("map plan.json fixes.csv -o maps").exit_code == 0
    (excluded, seconds) = (saved("excluded.csv"), saved("wet.seconds.asc"))
    write_file("maps/overlap.csv", "herd,time,x,y\n")
    expect run_command("map plan.json maps/overlap.csv -o maps")
      == refused("overlap.csv would replace an input")
    expect saved("excluded.csv") == excluded and saved("wet.seconds.asc") == seconds
  })
}

test "a species' picture never replaces an input, even for a season with no use" with scenarios {
  fixes = fixes_file(wet_stays)
  with_tool(() => {
    write_plan(with_kudu)
    write_file("maps/zebra.dry.svg", fixes)
    expect run_command("pressure plan.json maps/zebra.dry.svg --out maps")
      == refused("zebra.dry.svg would replace an input")
    expect saved("zebra.dry.svg") == fixes
  })
}

test "a file that wasn't checked against the inputs isn't saved" with scenarios {
  sim.allow_panics(1)
  with_tool(() => {
    output = Output(".", ["overlap.csv"], [])
    expect tasks.isolated(
      () => output.save("fixes.csv", add => add("lost"))
    ) fails tasks.StopReport { .. }
    expect read_file("fixes.csv") == small_fixes
  })
}

test "a folder that can't be made ends the run with 3" with scenarios {
  with_tool(() => {
    expect run_command("map plan.json fixes.csv -o fixes.csv").exit_code == 3
  })
}
