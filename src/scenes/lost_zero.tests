// A scale that has lost its zero weighs nothing until it's found empty.
import tasks
import server/scenarios { CommandResult, power_loss, wait }
import ./helpers {
  cross, empty_lists, feed, hold, in_yard, lists, needs_approval, printed, refusal, run_correct,
  run_yard, stand, start_recorder, start_yard, ticket_file,
}

with scenarios

fn zero_refusal() -> CommandResult {
  refusal("the scale has lost its zero, so zero it with nothing on it")
}

test "a scale that has lost its zero weighs nothing until it's empty, even after a restart" {
  in_yard(() => {
    _ = cross(start_recorder(), 30_000, "arrive A dump")
    power_loss()
    var scale = start_recorder()
    feed(scale, ["0"], 6s, interval: 100ms)
    feed(scale, ["-9000"], 10s, interval: 100ms)
    expect scale.stderr().count("the scale has lost its zero\n") == 1

    before = lists()
    for _ in 0..2 {
      feed(scale, ["3000"], 3s, interval: 100ms)
      expect stand(scale, 3000, "depart A") == zero_refusal()
      power_loss()
      scale = start_recorder()
    }

    expect lists() == before and before.starts_with("Trucks still in the yard: 1\n")
    expect ticket_file(1) is none

    feed(scale, ["0"], 6s, interval: 100ms)
    expect scale.stderr().count("the scale has its zero again\n") == 1
    expect stand(scale, 12_000, "depart A")
      == printed("Visit 1: A departed at 12,000 kg. Ticket 1: 18,000 kg of rubble.")
  })
}

test "the zero is lost by a second at -400 kg or less, and by nothing short of that" {
  (kg, time, is_lost) = each((-400, 1.5s, true), (-399, 10s, false), (-9000, 500ms, false))
  in_yard(() => {
    scale = start_recorder()
    feed(scale, ["{kg}"], time, interval: 100ms)
    expect stand(scale, 30_000, "arrive A dump")
      == if is_lost { zero_refusal() } else { printed("Visit 1: A arrived to dump at 30,000 kg.") }
    expect (lists() == empty_lists) == is_lost
  })
}

test "a lost zero refuses the requests that are waiting, but doesn't stop the attendant" {
  in_yard(() => {
    scale = start_recorder()
    _ = cross(scale, 30_000, "arrive A dump")
    commands: [Str] = ["arrive B dump", "reweigh A", "depart A"]
    drivers = commands.map(command => start_yard(command))
    for second in 0..3 { hold(scale, 25_000 + second % 2 * 100, 1s) }
    feed(scale, ["-9000"], 1.5s, interval: 100ms)
    feed(scale, ["16000"], 3s, interval: 100ms)
    for driver in drivers {
      expect driver.exit_code() == 1 and driver.stderr() == zero_refusal().stderr
    }

    expect run_correct("1 --truck C") == printed("Visit 1: A corrected to C. Still in the yard.")
    expect run_yard("settle 1 paid") == printed("Visit 1 is settled.")
    expect lists() == empty_lists
  })
}

test "a held visit can be approved while the zero is lost" {
  in_yard(() => {
    scale = start_recorder()
    _ = cross(scale, 30_000, "arrive A both")
    _ = cross(scale, 12_000, "depart A")
    expect run_correct("1 --job dump")
      == needs_approval("A", "18,000", "may have missed its middle weighing")
    hold(scale, -9000, 2s)
    expect stand(scale, -9000, "approve 1") == printed("Ticket 1: 18,000 kg of rubble.")
    expect stand(scale, -9000, "arrive B dump") == zero_refusal()
  })
}

test "a lost zero refuses a repeat too, whatever is on the scale" {
  in_yard(() => {
    scale = start_recorder()
    _ = stand(scale, 30_000, "arrive A dump")
    feed(scale, ["-9000"], 1.5s, interval: 100ms)
    kg = each(30_000, 0, -9000)
    expect stand(scale, kg, "arrive A dump") == zero_refusal()

    wait(5s)
    expect run_yard("arrive A dump") == zero_refusal()
  })
}

test "the log tells once of the zero, and then of the truck that was last on the scale" {
  in_yard(() => {
    scale = start_recorder()
    first = stand(scale, 30_000, "arrive A dump")
    hold(scale, -9000, 3s)
    hold(scale, 0, 40s)
    expect scale.stderr().ends_with(
      "{first.stdout}the scale has lost its zero\n"
        + "the scale has its zero again\nA has left the scale\n"
    )
  })
}

test "whatever fails as the zero is lost, once anyone is told it outlasts a power cut" {
  in_yard(() => {
    scale = start_recorder()
    hold(scale, -9000, 1s)
    is_told = simulate(() => {
      driver = start_yard("arrive A dump")
      hold(scale, -9000, 2s)
      driver.stderr().contains("lost its zero") or scale.stderr().contains("lost its zero")
    })

    power_loss()
    answer = stand(start_recorder(), 21_000, "arrive A dump")
    if is_told { expect answer == zero_refusal() }
    expect (lists() == empty_lists) == (answer == zero_refusal())
  })
}

// What the recorder gets from an indicator that may lose its zero. Lines are half a second apart.
type Drift =
  | below(BelowZero, lines: FewLines)
  | zeros_and_a_truck
  | emptied
  | bad_line
  | pause
  | stall
  | power_cut
  | killed
  | request

type Drifts = List<Drift> where 4 <= it.size <= 16
type FewLines = Int where 1 <= it <= 3

table BelowZero | line: Str {
  just          | "-400"
  far           | "ST,GS,-0009000kg"
  moving        | "US,GS,-0009000kg"
}

test "whatever the indicator and the power do, a truck is weighed exactly when the zero isn't lost" (
  drifts: Drifts,
) {
  in_yard(() => {
    var scale = start_recorder(), is_lost = false, visits = 0
    var unbroken = List<Moment>()  // When each of the latest readings below zero was sent
    for drift in drifts + [Drift.request] {
      match drift {
        :below(reading, lines) => for _ in 0..lines {
          if unbroken.last() is some(last) and Clock.now() - last > 2s { unbroken = [] }
          unbroken.push(Clock.now())
          if Clock.now() - unbroken[0] >= 1s { is_lost = true }
          feed(scale, [reading.line], 500ms)
        }
        :zeros_and_a_truck => feed(scale, ["0", "-399", "400"], 1.5s)
        :emptied => {
          hold(scale, 0, 6s)
          is_lost = false
        }
        :bad_line => feed(scale, ["OL,GS,-------kg"], 500ms)
        :pause => _ = tasks.sleep(1s)
        :stall => {
          scale.signal(:stop)
          wait(500ms)
          scale.signal(:cont)
        }
        :power_cut | :killed => {
          if drift is :killed { scale.signal(:kill) } else { power_loss() }
          scale = start_recorder()
        }
        :request => {
          hold(scale, 30_000, 3s)
          answer = stand(scale, 30_000, "arrive T{visits + 1} dump")
          if is_lost {
            expect answer == zero_refusal()
          } else {
            visits += 1
            expect answer == printed("Visit {visits}: T{visits} arrived to dump at 30,000 kg.")
            hold(scale, 0, 2s)
          }

          expect lists().starts_with("Trucks still in the yard: {visits}\n")
        }
      }

      if drift is not :below(_, _) | :pause { unbroken = [] }
    }
  })
}
