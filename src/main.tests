// These tests run the real main on a simulated machine, as far as it goes without a script.
import server/scenarios { CommandResult, run_command }

fn with_plan(text: Str, scene: fn()) {
  scenarios.run(main, autostart: false, files: [("plan.json", text)], scene)
}

test "a plan with no scripts is done at once" with scenarios {
  with_plan(`{"scripts": {}, "prompts": []}`, () => {
    result = run_command("plan.json")
    expect result.exit_code == 0 and result.stdout.ends_with("0 of 0 scripts finished.\n")
  })
}

test "a missing or wrong plan starts nothing" with scenarios {
  with_plan(`{"scripts": {"a b": "true"}, "prompts": []}`, () => {
    expect run_command("other.json") == CommandResult {
      exit_code: 2,
      stderr: "answer-once: \"other.json\": no such file or folder\n",
    }

    result = run_command("plan.json")
    expect result.exit_code == 2 and result.stderr.contains("\"a b\" can't name a script")
  })
}

test "a bad pattern starts nothing" with scenarios {
  pattern = each("ready", `{time}`, `{name} {`)
  with_plan(
    `{"scripts": {"a": "true"}, "prompts": [], "vary": ["X"]}`.replace("X", pattern),
    () => {
      result = run_command("plan.json")
      expect result.exit_code == 2 and result.stdout == ""
      expect result.stderr.contains(`"vary[0]": must have a {name}, {number} or {word}`)
    },
  )
}

test "a record that can't be written starts nothing" with scenarios {
  with_plan(`{"scripts": {"a": "true"}, "prompts": []}`, () => {
    result = run_command("plan.json --record nowhere/record")
    expect result.exit_code == 2
      and result.stdout == ""
      and result.stderr.contains("nowhere/record")
  })
}
