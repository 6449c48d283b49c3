// These tests run the real main on a simulated machine.
import server/scenarios { run_command }

test "releases lists what each release supports" with scenarios {
  scenarios.run(main, autostart: false, () => {
    expect run_command("releases").stdout.contains("v4 supports format 2-3, overflow 2\n")
  })
}
