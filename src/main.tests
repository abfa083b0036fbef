// These tests run the real main on a simulated machine, where a terminal plays the serial port.
// This file has those of the command line, and scenes/ has a file for each other subject.
import server/scenarios
import ./scenes/helpers {
  cross, hold, in_yard, lists, printed, refusal, run_yard, start_recorder, start_yard,
}

with scenarios

pub fn on_new_machine(scene: fn()) { scenarios.run(main, autostart: false, scene) }

test "a second recorder can't start until the first has stopped" {
  in_yard(() => {
    first = start_recorder()
    expect run_yard("run --scale /dev/tty") == refusal("another recorder is using yard")

    first.signal(:term)
    expect first.wait_for_exit(1s) == 143
    expect start_recorder().stderr().contains("reading the scale")
  })
}

test "the recorder waits for a scale that's missing, and says so once" {
  in_yard(() => {
    process = start_yard("run --scale unplugged")
    expect process.wait_for_exit(10s) is none
    expect process.stderr().count("waiting for unplugged") == 1
  })
}

test "the recorder goes by the tolerances and the longest stay that it's given" {
  in_yard(() => {
    scale = start_recorder("--wobble 200 --steady-for 6s --max-stay 1m")
    driver = start_yard("arrive A dump")
    for second in 0..8 {
      expect driver.stdout().is_empty() == (second <= 6)
      hold(scale, 30_000 + second % 2 * 100, 1s)
    }

    hold(scale, 0, 60s)
    expect cross(scale, 12_000, "depart A").stdout.ends_with("not weighed on arrival.\n")
  })
}

test "run refuses an option that's out of range, and names it" {
  (option, value) = each(
    ("--steady-for", "999ms"),
    ("--steady-for", "11s"),
    ("--round-trip", "119s"),
    ("--wobble", "201"),
    ("--max-stay", "0s"),
    ("--baud", "49"),
  )

  in_yard(() => {
    answer = run_yard("run --scale /dev/tty {option} {value}")
    expect answer.exit_code == 2 and answer.stderr.lines()[0].contains(option)
  })
}

test "a plate's case doesn't matter but its hyphens do, and it has at most 32 characters" {
  in_yard(() => {
    scale = start_recorder()
    expect cross(scale, 30_000, "arrive ab-12 dump")
      == printed("Visit 1: AB-12 arrived to dump at 30,000 kg.")
    expect cross(scale, 12_000, "depart AB12") == printed(
      "Visit 2: AB12 departed at 12,000 kg. No ticket, see the attendant: not weighed on arrival."
    )
    expect cross(scale, 12_000, "depart AB-12")
      == printed("Visit 1: AB-12 departed at 12,000 kg. Ticket 1: 18,000 kg of rubble.")

    longest = "A".repeat(32)
    expect cross(scale, 30_000, "arrive {longest} dump")
      == printed("Visit 3: {longest} arrived to dump at 30,000 kg.")
    before = lists()
    expect cross(scale, 25_000, "arrive {longest}A dump").exit_code == 2
    expect lists() == before
  })
}

test "with the recorder down, list works and the other commands say that they can't reach it" {
  in_yard(() => {
    scale = start_recorder()
    _ = cross(scale, 30_000, "arrive A dump")
    scale.signal(:kill)
    answer = run_yard(
      each("depart A", "settle 1 n", "approve 1", "correct 1 --truck B --note n --preview")
    )
    expect answer.exit_code == 1 and answer.stderr.starts_with("yard: can't reach the recorder")
    expect lists().starts_with("Trucks still in the yard: 1\n  Visit 1: A\n")
  })
}
