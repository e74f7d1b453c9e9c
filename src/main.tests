// These tests run the real main on a simulated machine.
import server/scenarios { run_command }

test "you begin in the middle" with scenarios {
  scenarios.run(main, autostart: false, () => {
    expect run_command("").stdout.lines()[0].contains("middle")
  })
}
