// A store's folder in which files are lost, put back or someone else's. These run the real main.
import server/scenarios { CommandResult, read_file_bytes, run_command, write_file }
import ./main

const ready = CommandResult { stdout: "the store is ready\n" }

fn with_empty_store(scene: fn()) {
  scenarios.run(main.main, autostart: false, () => {
    expect run_command("plant init") == ready
    scene()
  })
}

fn run_as_ann(script: Str) {
  result = run_command("plant --as ann run", input: script)
  expect result.exit_code == 0 and result.stderr == ""
}

test "a log that was cut short can be put back, as the refusal says" with scenarios {
  permits: List<Text> = List.filled_by(20, at => "permit/{at + 1}").sorted()
  with_empty_store(() => {
    run_as_ann("begin pump\n{permits.map(each => "set pump {each} issued\n").join("")}commit pump")
    whole = read_file_bytes("plant/steps.0") else panic("a log starts in this file")
    write_file("plant/steps.0", whole[..1000])
    refusal = run_command("plant list")
    expect refusal.exit_code == 3 and refusal.stderr.contains("of its 22 steps. Restore it")

    write_file("plant/steps.0", whole)
    expect run_command("plant list")
      == CommandResult { stdout: permits.map(each => "{each} \"issued\"\n").join("") }
  })
}
