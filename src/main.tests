// These tests run the real main on a simulated machine, where a terminal plays the serial port.
// This file has those of the command line, and scenes/ has a file for each other subject.
import server/scenarios
import ./scenes/helpers { cross, hold, in_yard, refusal, run_yard, start_recorder, start_yard }

with scenarios

pub fn on_new_machine(scene: fn()) { scenarios.run(main, autostart: false, scene) }

test "a second recorder can't start until the first has stopped" {
  in_yard(() => {
    first = start_recorder()
    expect run_yard("run --scale /dev/tty") == refusal("another recorder is using yard")

    first.signal(:term)
    expect first.wait_for_exit(1s) == 143
    expect start_recorder().stderr().contains("reading the scale")
  })
}

test "the recorder waits for a scale that's missing, and says so once" {
  in_yard(() => {
    process = start_yard("run --scale unplugged")
    expect process.wait_for_exit(10s) is none
    expect process.stderr().count("waiting for unplugged") == 1
  })
}

test "the recorder goes by the tolerances and the longest stay that it's given" {
  in_yard(() => {
    scale = start_recorder("--wobble 200 --steady-for 6s --max-stay 1m")
    driver = start_yard("arrive A dump")
    for second in 0..8 {
      expect driver.stdout().is_empty() == (second <= 6)
      hold(scale, 30_000 + second % 2 * 100, 1s)
    }

    hold(scale, 0, 60s)
    expect cross(scale, 12_000, "depart A").stdout.ends_with("not weighed on arrival.\n")
  })
}
