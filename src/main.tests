// These tests run the real main on a simulated machine, where a terminal plays the serial port.
import server/scenarios { CommandResult, HostProcess, run_command, start_command, wait }

with scenarios

fn in_yard(scene: fn()) { scenarios.run(main, autostart: false, scene) }

fn start_recorder() -> HostProcess {
  process = start_command("-f yard run --scale /dev/tty", has_terminal: true)
  wait(1s)
  process
}

fn refusal(message: Str) -> CommandResult {
  CommandResult { exit_code: 1, stderr: "yard: {message}\n" }
}

test "a second recorder can't start until the first has stopped" {
  in_yard(() => {
    first = start_recorder()
    expect run_command("-f yard run --scale /dev/tty") == refusal("another recorder is using yard")

    first.signal(:term)
    expect first.wait_for_exit(1s) == 143
    expect start_recorder().stderr().contains("reading the scale")
  })
}

test "the recorder waits for a scale that's missing, and says so once" {
  in_yard(() => {
    process = start_command("-f yard run --scale unplugged")
    expect process.wait_for_exit(10s) is none
    expect process.stderr().count("waiting for unplugged") == 1
  })
}
