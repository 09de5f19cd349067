// The fixes that `simulate` makes up.
import server/scenarios { run_command }
import ./plans { square, with_rate }
import ./runs { with_tool, write_plan }

test "simulated fixes can be mapped" with scenarios {
  with_tool(() => {
    fixes = run_command("simulate plan.json --herds 1 --years 1 --every-minutes 600").stdout
    result = run_command("map plan.json - -o maps", input: fixes)
    expect result.exit_code == 0 and result.stdout.contains("herd-1")
  })
}

test "simulate makes no use of the plan's rates" with scenarios {
  command = "simulate plan.json --herds 1 --years 1 --every-minutes 6000"
  with_tool(() => {
    write_plan(square(9, 1000))
    without = run_command(command)
    write_plan(with_rate(square(9, 1000), each("herd-1", "oryx"), "900"))
    expect without.exit_code == 0 and run_command(command) == without
  })
}
