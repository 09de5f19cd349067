// Runs the real main on a simulated machine, and reads back what it printed and saved.
import server/scenarios { CommandResult, read_file, run_command, write_file }
import ../main as tool
import ./plans { PlanFile, small_plan }
import ./sightings { fixes_file, small_fixes }

// The machine starts with plan.json and fixes.csv.
pub fn with_tool(scene: fn()) {
  scenarios.run(
    tool.main,
    autostart: false,
    files: [("plan.json", small_plan.json()), ("fixes.csv", small_fixes)],
    scene,
  )
}

pub fn write_plan(plan: PlanFile) { write_file("plan.json", plan.json()) }

pub fn run_map(plan: PlanFile, rows: [Text]) -> CommandResult {
  write_plan(plan)
  run_command("map plan.json - -o maps", input: fixes_file(rows))
}

pub fn run_pressure(plan: PlanFile, rows: [Text], options: Str = "") -> CommandResult {
  write_plan(plan)
  run_command("pressure plan.json - -o maps {options}", input: fixes_file(rows))
}

pub fn saved(name: Str) -> Text { read_file("maps/{name}") else panic("{name} wasn't saved") }

pub fn printed_zones(result: CommandResult) -> Str {
  result.stdout.split_text("\n\n").get(2) else panic("there's no table of zones")
}
