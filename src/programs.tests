import server/scenarios { run_command }
import ./command { with_tool }

test "a seed repeats its samples, and another draws others" with scenarios {
  input = List.filled_by(8, piece => "piece P{piece}: D{piece}").join("\n")
  with_tool(() => {
    drawn = run_command("--seed 7", input: input).stdout
    expect drawn.contains("SAMPLE PROGRAMS (3 of 40,320)") and drawn.count("Program ") == 3
    expect run_command("--seed 7", input: input).stdout == drawn
    expect run_command("--seed 8", input: input).stdout != drawn
  })
}
