// These tests run the real main on a simulated machine.
import server/scenarios { run_command }

test "a threshold has to be at least 1" with scenarios {
  scenarios.run(main, autostart: false, () => {
    expect run_command("--down-after 1 --up-after 1").exit_code == 0
    expect run_command("--down-after 0").exit_code == 2
    expect run_command("--up-after 0").exit_code == 2
  })
}
