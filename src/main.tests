// These tests run the real main on a simulated machine.
import server/scenarios { CommandResult, run_command }

fn with_tool(scene: fn()) { scenarios.run(main, autostart: false, scene) }

test "clean fringes need no cuts, and leave nothing unknown" with scenarios {
  with_tool(() => {
    result = run_command("--size 128 --noise 0 --dust 0")
    expect result.exit_code == 0 and result.stderr == ""
    expect result.stdout.contains(
      "Glass     12,892 pixels\nResidues  0\nCuts      0 steps\nUnknown   0 pixels\n"
    )
    expect not result.stdout.lines()[..32].any(line => line.has('?'))
  })
}

test "a number that's out of range is refused" with scenarios {
  with_tool(() => {
    for arguments in ["--size 127", "--size 32769", "--noise -1", "--dust 65536", "--seed x"] {
      result = run_command(arguments)
      expect result.exit_code == 2 and result.stdout == ""
      expect result.stderr.contains(arguments.cut(' ').0)
    }
  })
}
