// A clock that's set back, or loses time in a power cut, mustn't hide a round trip.
import json
import server/scenarios { move_clock, power_loss, read_file, set_disk_fault, wait }
import ../yard
import ./helpers { cross, feed, hold, in_yard, is_held, printed, run_yard, start_recorder }
import ./shifts { Length }

with scenarios

// The power fails, and the clock comes back this far behind the time in the saved yard. Returns how
// far behind it really is, since `move_clock` may be a millisecond out.
fn cut_power_and_fall_behind(behind: Duration) -> Duration {
  power_loss()
  saved = json.decode_saved<yard.Yard>(read_file("yard/yard.json") else panic("there's no yard"))
  move_clock(saved.outage_start() - behind - Clock.now())
  saved.outage_start() - Clock.now()
}

test "a clock that's wrong for a while after a power cut splits no visit" {
  in_yard(() => {
    _ = cross(start_recorder(), 30_000, "arrive A dump")
    power_loss()
    move_clock(-9000h)
    scale = start_recorder()
    hold(scale, 0, 10s)
    move_clock(9000h)
    expect is_held(cross(scale, 12_000, "depart A").stdout)
    expect run_yard("approve 1") == printed("Ticket 1: 18,000 kg of rubble.")
  })
}

test "setting the clock back neither shortens the outages nor lengthens them" {
  in_yard(() => {
    var scale = start_recorder("--round-trip 3m")
    _ = cross(scale, 30_000, "arrive A dump")
    if each(false, true) { wait(5s) }  // The first outage may be over before the clock is set.
    hold(scale, 0, 1s)

    // The scale may be working or silent as that happens.
    move_clock(-1h)
    if each(true, false) { hold(scale, 0, 1s) } else { wait(1s) }

    out = each(160s, 185s)
    power_loss()
    wait(out)
    scale = start_recorder("--round-trip 3m")
    answer = cross(scale, 12_000, "depart A").stdout
    expect if out > 3m { is_held(answer) } else { answer.contains("Ticket 1") }
  })
}

test "a clock that has lost time in a power cut doesn't hide the next outage" {
  in_yard(() => {
    _ = cross(start_recorder(), 30_000, "arrive A dump")
    power_loss()
    move_clock(-1h)
    scale = start_recorder("--round-trip 2m")
    hold(scale, 0, 10s)
    _ = cross(scale, 25_000, "arrive B dump")
    wait(3m)
    expect is_held(cross(scale, 12_000, "depart A").stdout)
    expect is_held(cross(scale, 10_000, "depart B").stdout)
  })
}

test "putting the clock right clears no doubt, however long the power cut really was" {
  in_yard(() => {
    _ = cross(start_recorder(), 30_000, "arrive A dump")
    power_loss()
    out = each(28m, 31m)
    loss = each(1h, Clock.now() + out - Moment.epoch())
    move_clock(out - loss)
    scale = start_recorder()
    hold(scale, 0, each(0s, 70s))
    move_clock(loss)
    expect is_held(cross(scale, 12_000, "depart A").stdout)
  })
}

test "the time that the clock lost isn't taken off a suspend for a truck that came later" {
  in_yard(() => {
    _ = cross(start_recorder(), 30_000, "arrive A dump")
    power_loss()
    move_clock(-10m)
    scale = start_recorder()
    _ = cross(scale, 25_000, "arrive B dump")
    move_clock(31m)
    expect is_held(cross(scale, 10_000, "depart B").stdout)
  })
}

test "after a power cut that can't be timed, the ticket waits for the attendant" {
  in_yard(() => {
    _ = cross(start_recorder(), 30_000, "arrive A dump")
    power_loss()
    move_clock(40m - 1h)
    scale = start_recorder()
    _ = cross(scale, 10_000, "arrive B collect")
    expect cross(scale, 25_000, "depart B").stdout.ends_with("Ticket 1: 15,000 kg of stone.\n")
    expect cross(scale, 12_000, "depart A") == printed(
      "Visit 1: A departed at 12,000 kg. "
        + "No ticket, see the attendant: may have left and come back during an outage."
    )
    expect run_yard("approve 1") == printed("Ticket 2: 18,000 kg of rubble.")
  })
}

test "doubt from a slow clock outlasts putting it right, a restart and a middle weighing" {
  in_yard(() => {
    _ = cross(start_recorder(), 30_000, "arrive A both")
    power_loss()
    move_clock(1m - 1h)
    var scale = start_recorder()
    hold(scale, 0, 60s)
    move_clock(1h)
    hold(scale, 0, 1s)
    power_loss()
    scale = start_recorder()
    _ = cross(scale, 12_000, "reweigh A")
    expect is_held(cross(scale, 28_000, "depart A").stdout)
    expect run_yard("approve 1") == printed("Ticket 1: 18,000 kg of rubble and 16,000 kg of stone.")
  })
}

test "whatever fails as the recorder starts with a slow clock, the open visit is held" {
  in_yard(() => {
    _ = cross(start_recorder(), 30_000, "arrive A dump")
    _ = cut_power_and_fall_behind(20m)
    _ = simulate(() => start_recorder())
    power_loss()
    expect is_held(cross(start_recorder(), 12_000, "depart A").stdout)
  })
}

test "a start with a slow clock that saves anything has saved its doubt" {
  in_yard(() => {
    _ = cross(start_recorder(), 30_000, "arrive A dump")
    _ = cut_power_and_fall_behind(20m)
    before = read_file("yard/yard.json")
    _ = simulate(() => start_recorder("--max-stay 5h"))  // Any save shows the new option.
    power_loss()
    has_saved = read_file("yard/yard.json") != before

    move_clock(21m)
    expect is_held(cross(start_recorder(), 12_000, "depart A").stdout) == has_saved
  })
}

test "a slow clock can't catch up unnoticed while the yard is being recovered" {
  in_yard(() => {
    _ = cross(start_recorder(), 30_000, "arrive A dump")
    _ = cut_power_and_fall_behind(2s)
    set_disk_fault(:slow(3s))
    scale = start_recorder()
    wait(30s)
    set_disk_fault(:ok)
    hold(scale, 0, 10s)
    expect is_held(cross(scale, 12_000, "depart A").stdout)
  })
}

table Lag   | time: Duration {
  level     | 0s
  slight    | 999ms
  second    | 1s
  minutes   | 5m
  past_stay | 9000h
}

// What may follow a restart. Together they're far short of a round trip.
type Sequel = idle | restart | clock_put_right | middle_weighing | other_truck

type Sequels = List<Sequel> where it.size <= 6

test "whatever follows, a start a second or more behind holds the open visits and no others" (
  lag: Lag,
  watched: Length,
  sequels: Sequels,
) {
  in_yard(() => {
    var scale = start_recorder()
    _ = cross(scale, 30_000, "arrive A both")
    _ = cross(scale, 25_000, "arrive B dump")
    feed(scale, ["0"], watched.time, interval: 1s)

    right_time = Clock.now()
    is_in_doubt = cut_power_and_fall_behind(lag.time) >= 1s
    var loss = right_time - Clock.now(), is_reweighed = false
    scale = start_recorder()

    for sequel in sequels + [Sequel.middle_weighing] {
      // A visit would be overdue if its truck were weighed by a clock that's so far out.
      if sequel is :clock_put_right or (sequel is :middle_weighing and lag is :past_stay) {
        move_clock(replace(edit loss, 0s))
        wait(1s)
      }

      match sequel {
        :idle | :clock_put_right => hold(scale, 0, 10s)
        :restart => {
          power_loss()
          scale = start_recorder()
        }
        :middle_weighing => if not replace(edit is_reweighed, true) {
          _ = cross(scale, 12_000, "reweigh A")
        }
        :other_truck => {
          _ = cross(scale, 10_000, "arrive C collect")
          expect cross(scale, 20_000, "depart C").stdout.ends_with("10,000 kg of stone.\n")
        }
      }
    }

    for visit, answer in [cross(scale, 28_000, "depart A"), cross(scale, 9000, "depart B")] {
      expect is_held(answer.stdout) == is_in_doubt
      ticket = if is_in_doubt { run_yard("approve {visit + 1}") } else { answer }
      expect ticket.stdout.contains("Ticket ")
    }
  })
}
