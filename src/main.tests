// These tests run the real main on a simulated machine.
import server/scenarios { CommandResult, run_command, write_file }

const course_list = `
  {"lessons": [
    {"file": "one", "seconds": 600, "worksheets": ["sheet"]},
    {"file": "two", "seconds": 300}
  ]}
  `

fn with_tool(scene: fn()) {
  scenarios.run(main, autostart: false, files: [("course", course_list)], scene)
}

fn status() -> CommandResult { run_command("status course home") }

test "before any fetch, nothing is ready" with scenarios {
  with_tool(() => {
    expect status() == CommandResult {
      stdout: """
        sheet: not started
        one: not started; 0:00 of 10:00 ready
        two: not started; 0:00 of 5:00 ready
        0 minutes ready

        """,
    }
  })
}

test "a course list that's missing or wrong is refused" with scenarios {
  with_tool(() => {
    expect run_command("status x home")
      == CommandResult { exit_code: 2, stderr: "lessons: \"x\": no such file or folder\n" }
    write_file("course", `{"lessons": [{"file": "one", "seconds": 0}]}`)
    expect status() == CommandResult {
      exit_code: 2,
      stderr: "lessons: course: \"lessons[0].seconds\": must be at least 1\n",
    }
  })
}
