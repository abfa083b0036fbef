// A truck that stays on the scale is recorded once, and is told so if it asks again.
import tasks
import server/scenarios { CommandResult, HostProcess, move_clock, power_loss, wait }
import ./helpers {
  cross, feed, hold, in_yard, is_held, lists, printed, refusal, run_yard, stand, start_recorder,
  ticket_file, ticket_names,
}
import ./shifts { Length, Outage, Shift }

with scenarios

// The weighings of one visit, each with a request that differs only in its command or its job.
table Leg   | kg: Int | command: Str    | other_command: Str {
  arrival   | 30_000  | "arrive A both" | "arrive A dump"
  middle    | 12_000  | "reweigh A"     | "depart A"
  departure | 28_000  | "depart A"      | "reweigh A"
}

// Weighs A as far as that leg, leaves it on the scale, and returns what its driver is told.
fn weigh_up_to(recorder: HostProcess, leg: Leg) -> Text {
  for earlier in Leg.all[..Int(leg)] { _ = cross(recorder, earlier.kg, earlier.command) }
  stand(recorder, leg.kg, leg.command).stdout
}

test "a truck that stands on the scale through a power cut is recorded once" {
  in_yard(() => {
    first = stand(start_recorder(), 30_000, "arrive A dump")
    power_loss()

    // The indicator starts up with zeros, and the driver has climbed out.
    scale = start_recorder()
    hold(scale, 0, 3s)
    expect stand(scale, 29_900, "arrive A dump").stdout == "Already recorded. {first.stdout}"
    expect scale.stderr().contains("A is still on the scale")
    expect stand(scale, 29_900, "depart A")
      == refusal("the scale hasn't been empty since A was weighed, so drive off and on again")

    hold(scale, 0, 2s)
    expect cross(scale, 12_000, "depart A").stdout.ends_with("Ticket 1: 18,000 kg of rubble.\n")
  })
}

test "a truck that left before the power cut isn't mistaken for the next one" {
  in_yard(() => {
    _ = cross(start_recorder(), 30_000, "arrive A dump")
    power_loss()
    expect stand(start_recorder(), 30_000, "arrive B dump").stdout.starts_with("Visit 2: B ")
  })
}

test "a truck that takes another's place on the scale during a power cut is recorded" {
  in_yard(() => {
    _ = stand(start_recorder(), 30_000, "arrive A dump")
    power_loss()
    scale = start_recorder()
    expect stand(scale, 25_000, "arrive B dump").stdout.starts_with("Visit 2: B ")
    expect scale.stderr().contains("the weight on the scale has changed since A was weighed")
  })
}

test "until the scale is found empty, a repeat is already recorded however long the outage was" {
  in_yard(() => {
    first = stand(start_recorder(), 30_000, "arrive A dump")
    power_loss()
    move_clock(each(31m, 24h, -24h))
    expect stand(start_recorder(), 30_000, "arrive A dump").stdout
      == "Already recorded. {first.stdout}"
  })
}

test "a standing truck isn't weighed again after the indicator starts with six seconds of zeros" {
  in_yard(() => {
    var scale = start_recorder()
    _ = cross(scale, 30_000, "arrive A both")
    _ = stand(scale, 12_000, "reweigh A")
    power_loss()
    wait(5m)
    scale = start_recorder()
    feed(scale, ["0"], 6s, interval: 100ms)
    expect cross(scale, 12_020, "reweigh A")
      == printed("Already recorded. Visit 1: A weighed again at 12,000 kg.")
    expect cross(scale, 28_000, "depart A").stdout
      .ends_with("Ticket 1: 18,000 kg of rubble and 16,000 kg of stone.\n")
  })
}

test "a standing truck doesn't depart twice after the indicator restarts quickly" {
  in_yard(() => {
    scale = start_recorder()
    _ = cross(scale, 30_000, "arrive A dump")
    _ = stand(scale, 12_000, "depart A")
    wait(1.5s)
    feed(scale, ["0"], 1.5s, interval: 100ms)
    expect stand(scale, 12_000, "depart A") == printed(
      "Already recorded. Visit 1: A departed at 12,000 kg. Ticket 1: 18,000 kg of rubble."
    )
    expect lists().contains("Visits for the attendant: 0")
  })
}

test "a truck that follows closely is recorded, even at the same weight" {
  in_yard(() => {
    scale = start_recorder()
    _ = cross(scale, 30_000, "arrive A dump")
    expect not lists().contains("Last seen on the scale")
    expect stand(scale, 30_000, "arrive B dump")
      == printed("Visit 2: B arrived to dump at 30,000 kg.")
  })
}

test "a second arrival is a repeat within 400 kg, 30 seconds of zeros and the round trip" {
  runs: [(Duration, Duration?, Int, Str)] = [
    (25s, none, 30_400, "Already recorded. Visit 1: A arrived to dump at 30,000 kg."),
    (25s, none, 30_401, "Visit 2: A arrived to dump at 30,401 kg."),
    (35s, 0s, 30_000, "Visit 2: A arrived to dump at 30,000 kg."),
    (0s, 31m, 30_000, "Visit 2: A arrived to dump at 30,000 kg."),
  ]

  (zeros, cut, kg, answer) = each(runs)
  in_yard(() => {
    var scale = start_recorder()
    _ = stand(scale, 30_000, "arrive A dump")
    feed(scale, ["0"], zeros, interval: 100ms)
    if cut is some(length) {
      power_loss()
      move_clock(length)
      scale = start_recorder()
      if length > 0s { feed(scale, ["0"], 6s, interval: 100ms) }
    }

    expect stand(scale, kg, "arrive A dump") == printed(answer)
  })
}

test "a repeated departure doesn't say that there's no ticket once it has been approved" {
  in_yard(() => {
    _ = cross(start_recorder(), 30_000, "arrive A dump")
    power_loss()
    move_clock(40m)
    scale = start_recorder()
    expect is_held(stand(scale, 12_000, "depart A").stdout)
    expect run_yard("approve 1").exit_code == 0

    closed = printed(
      "Already recorded. Visit 1: A departed at 12,000 kg. The attendant has closed this visit."
    )
    expect stand(scale, 12_000, "depart A") == closed
    power_loss()
    expect stand(start_recorder(), 12_000, "depart A") == closed
    expect ticket_names() == ["000001.txt"]
  })
}

test "a repeated arrival says that its visit has been settled" {
  in_yard(() => {
    scale = start_recorder()
    _ = stand(scale, 30_000, "arrive A dump")
    expect run_yard(`settle 1 "turned away"`).exit_code == 0
    expect stand(scale, 30_000, "arrive A dump") == printed(
      "Already recorded. Visit 1: A arrived to dump at 30,000 kg. "
        + "The attendant has closed this visit."
    )
    expect lists().starts_with("Trucks still in the yard: 0\n")
  })
}

test "whatever fails as zeros make the scale seem empty, a repeat isn't recorded" {
  in_yard(() => {
    leg = each(Leg.all)
    var scale = start_recorder()
    first = weigh_up_to(scale, leg)
    simulate(() => hold(scale, 0, 2s))
    power_loss()
    scale = start_recorder()
    hold(scale, 0, 6s)
    expect stand(scale, leg.kg, leg.command).stdout == "Already recorded. {first}"
  })
}

// What the recorder gets between one request and the next.
type Spell = zeros(Zeros) | flicker | bad_line | stall | out(Outage, Length) | set_back(Length)

type Spells = List<Spell> where it.size <= 5

// They come a second apart.
table Zeros  | lines: Int {
  few        | 3
  half       | 16
  just_short | 30
  enough     | 31
}

table Offset | kg: Int {
  same       | 0
  most       | 400
  least      | -400
  over       | 401
  under      | -401
}

type Asked = again | for_another_plate | for_another_stage

// Returns whether the scale read zero for 30 seconds without a break.
fn Shift.play(edit self, spells: [Spell]) -> Bool {
  var zeros = 0, was_cleared = false
  for spell in spells {
    match spell {
      :zeros(run) => feed(@recorder, ["0"], 1s * run.lines, interval: 1s)
      :flicker => feed(@recorder, ["400"], 1s, interval: 1s)
      :bad_line => feed(@recorder, ["?"], 1s, interval: 1s)
      :stall => {
        @recorder.signal(:stop)
        wait(500ms)
        @recorder.signal(:cont)
      }
      :out(outage, length) => _ = @go_out(outage, length)
      :set_back(length) => {
        // It comes just after one more zero, and is saved before the next spell.
        @recorder.type_text("0\r\n")
        _ = tasks.sleep(500ms)
        move_clock(-length.time)
        @began -= length.time
        _ = tasks.sleep(500ms)
      }
    }

    zeros = match spell {
      :zeros(run) => zeros + run.lines
      :set_back(_) => zeros + 1
      else => 0
    }

    was_cleared = was_cleared or zeros > 30
  }

  was_cleared
}

fn check_second_request(leg: Leg, spells: [Spell], asked: Asked, offset: Offset) {
  in_yard(() => {
    var shift = Shift("--round-trip 3m")
    first = weigh_up_to(shift.recorder, leg)
    weighed_at = Clock.now()
    wait(250ms)  // So the clock is never just at the round trip.

    // The last two find the scale empty, whatever came before.
    was_cleared = shift.play(spells + [Spell.bad_line, :zeros(:half)])
    listed = lists()
    expect not listed.contains("Last seen on the scale")

    command = match asked {
      :again => "{leg.command}"
      :for_another_plate => leg.command.replace("A", "B")
      :for_another_stage => "{leg.other_command}"
    }

    (kg, asked_at) = (leg.kg + offset.kg, Clock.now())
    answer = stand(shift.recorder, kg, command)
    expect Clock.now() - asked_at < 2.5s

    is_recent = (Clock.now() - weighed_at).abs() <= 3m
    if asked is :again and offset.kg.abs() <= 400 and is_recent and not was_cleared {
      expect answer == CommandResult { stdout: "Already recorded. {first}" }
      expect lists() == listed
      expect ticket_file(2) is none
    } else {
      expect answer.stdout.starts_with("Visit ") and answer.stdout.contains("{kg.with_commas()} kg")
    }
  })
}

test "whatever the indicator and the clock do, a repeat is recorded only past either time" (
  leg: Leg,
  spells: Spells,
) {
  check_second_request(leg, spells, :again, :same)
}

test "once the scale is empty, anything but a repeat is recorded as soon as it's steady" (
  leg: Leg,
  spells: Spells,
  asked: Asked,
  offset: Offset,
) {
  check_second_request(leg, spells, asked, offset)
}

// The attendant picks the visit of the latest weighing, or the one before it.
type Act =
  | weigh(Leg, follows_long_outage: Bool)
  | approve(is_latest: Bool)
  | settle(is_latest: Bool)
  | zeros
  | power_cut

type Acts = List<Act> where it.size <= 8

test "a repeat says that its visit is closed exactly when the attendant has closed that one" (
  first: Leg,
  acts: Acts,
) {
  in_yard(() => {
    var scale = start_recorder(), leg = first, is_closed = false
    var answer = weigh_up_to(scale, leg)
    for act in acts {
      visit = answer.trim_prefix("Visit ").cut(':').0.to_int() else panic("not a receipt")
      match act {
        :weigh(next, follows_long_outage) => {
          if follows_long_outage { move_clock(31m) }
          feed(scale, ["0"], 31s, interval: 1s)
          answer = stand(scale, next.kg, next.command).stdout
          (leg, is_closed) = (next, false)
        }
        :approve(is_latest) | :settle(is_latest) => {
          number = if is_latest { visit } else { visit - 1 }
          command = if act is :approve(_) { "approve {number}" } else { "settle {number} paid" }
          if run_yard(command).exit_code == 0 and is_latest { is_closed = true }
        }
        :zeros => hold(scale, 0, 2s)
        :power_cut => {
          power_loss()
          scale = start_recorder()
        }
      }

      closed = "{answer.cut('.').0}. The attendant has closed this visit.\n"
      expect stand(scale, leg.kg, leg.command)
        == CommandResult { stdout: "Already recorded. {if is_closed { closed } else { answer }}" }
    }
  })
}
