// Opening a yard that an earlier release saved.
import server/scenarios { move_clock, power_loss, wait }
import ../main { on_new_machine }
import ./helpers {
  cross, hold, in_yard, is_held, needs_approval, printed, refusal, run_correct, run_yard, stand,
  start_recorder, ticket_file,
}
import ./old_yards { OldYard }
import ./shifts { Shift }

with scenarios

const both_loads = "Ticket 1: 18,000 kg of rubble and 16,000 kg of stone."

test "a yard that was saved with no record of its outages opens, and assumes the worst of them" {
  in_yard(() => {
    stay = each(25m, 35m)
    saved = old_yards.first_release("dump", [stay], number: 2)
    old_yards.write(OldYard { ..saved, last_watched: Clock.now(), next_ticket: 2 })

    scale = start_recorder()
    answer = cross(scale, 12_000, "depart A").stdout
    expect answer.starts_with("Visit 2: A departed") and is_held(answer) == (stay > 30m)

    ticket = if is_held(answer) { run_yard("approve 2").stdout } else { answer }
    expect ticket.ends_with("Ticket 2: 18,000 kg of rubble.\n")
    expect cross(scale, 25_000, "arrive B dump").stdout.starts_with("Visit 3: B ")
  })
}

test "a first release's visit that had time for a round trip gets no automatic ticket" {
  on_new_machine(() => {
    old_yards.write(old_yards.first_release("both", [130s, 5s]))
    expect cross(start_recorder("--round-trip 2m"), 28_000, "depart A") == printed(
      "Visit 1: A departed at 28,000 kg. "
        + "No ticket, see the attendant: may have left and come back during an outage."
    )
    expect run_yard("approve 1") == printed(both_loads)
  })
}

test "nor does a correction ticket that visit, though it departs after the upgrade" {
  on_new_machine(() => {
    old_yards.write(old_yards.first_release("dump", [130s, 5s]))
    expect cross(start_recorder("--round-trip 2m"), 28_000, "depart A").stdout
      .ends_with("weighed more often than its job needs.\n")
    expect run_correct("1 --job both") == printed(
      "Visit 1: A corrected to 18,000 kg of rubble and 16,000 kg of stone. "
        + "Needs approval: may be two trips."
    )
    expect run_yard("approve 1") == printed(both_loads)
  })
}

test "a first release's visit is ticketed if it was quick, or was watched after the upgrade" {
  on_new_machine(() => {
    is_reweighed_before = each(true, false)
    if is_reweighed_before {
      old_yards.write(old_yards.first_release("both", [15s, 5s]))
    } else {
      old_yards.write(old_yards.first_release("both", [5s]))
    }

    var shift = Shift("--round-trip 2m")
    if not is_reweighed_before { _ = shift.cross_at(125s, 12_000, "reweigh A") }
    if each(false, true) { shift.interrupt(:power_cut, 0s, 0s) }
    expect cross(shift.recorder, 28_000, "depart A")
      == printed("Visit 1: A departed at 28,000 kg. {both_loads}")
  })
}

test "a correction holds a first release's visit that had time for a round trip" {
  in_yard(() => {
    stay = each(30m, 31m)
    old_yards.write(old_yards.before_corrections(stay, is_first_release: true))
    _ = start_recorder()
    expect run_correct("2 --job collect").stdout
      .ends_with(if stay > 30m { "may be two trips.\n" } else { "Ticket 1: 15,000 kg of stone.\n" })
  })
}

test "a yard from the release that forgot a weighing at the first empty scale opens whole" {
  in_yard(() => {
    old_yards.write(old_yards.forgetful_release())
    scale = start_recorder()
    hold(scale, 0, each(0s, 6s))
    expect cross(scale, 30_000, "arrive A dump") == printed(
      "Already recorded. Visit 2: A arrived to dump at 30,000 kg. "
        + "The attendant has closed this visit."
    )
    expect cross(scale, 25_000, "depart B")
      == printed("Visit 1: B departed at 25,000 kg. Ticket 1: 15,000 kg of stone.")
  })
}

// An earlier release settled A's visit and left no trace of it, so its plate isn't refused.
test "a settled visit's repeat says that it's closed, even once another visit has its plate" {
  in_yard(() => {
    old_yards.write(old_yards.forgetful_release())
    scale = start_recorder()
    expect run_correct("1 --truck A") == printed("Visit 1: B corrected to A. Still in the yard.")
    expect cross(scale, 30_000, "arrive A dump") == printed(
      "Already recorded. Visit 2: A arrived to dump at 30,000 kg. "
        + "The attendant has closed this visit."
    )
    expect cross(scale, 25_000, "depart A")
      == printed("Visit 1: A departed at 25,000 kg. Ticket 1: 15,000 kg of stone.")
  })
}

test "an earlier release's visit is corrected and ticketed, but joining two needs approval" {
  in_yard(() => {
    old_yards.write(old_yards.before_corrections())
    scale = start_recorder()
    expect run_correct("2 --job collect")
      == printed("Visit 2: C corrected. Ticket 1: 15,000 kg of stone.")
    expect run_correct("1 3 --truck C") == refusal("C was weighed in between, on another visit")
    expect run_correct("3 1 --truck A") == needs_approval("A", "18,000")
    expect stand(scale, 12_000, "depart A") == printed(
      "Already recorded. Visit 3: B departed at 12,000 kg. The attendant has corrected this visit."
    )
  })
}

test "an earlier release's arrival comes before a new departure, whatever the clock says" {
  in_yard(() => {
    old_yards.write(old_yards.before_corrections())
    scale = start_recorder()
    move_clock(each(0s, -2h))
    hold(scale, 0, 1s)
    _ = cross(scale, 11_000, "depart D")
    expect run_correct("1 4 --truck A") == needs_approval("A", "19,000")
  })
}

test "whatever fails as a first release's yard is opened, its doubtful visit is held" {
  on_new_machine(() => {
    old_yards.write(old_yards.first_release("both", [130s, 5s]))
    simulate(() => hold(start_recorder("--round-trip 2m"), 0, 1s))
    power_loss()
    expect is_held(cross(start_recorder("--round-trip 2m"), 28_000, "depart A").stdout)
  })
}

// The time from a first release's arrival to its middle weighing. The clock may have gone back.
table Apart       | time: Duration {
  quick           | 10s
  round_trip      | 2m
  just_over       | 2m + 1ms
  hour            | 1h
  round_trip_back | -2m
  just_over_back  | -2m - 1ms
}

// What may come between the upgrade and the departure. Together they're far short of a round trip.
type Aftermath = idle | power_cut | killed | set_back | new_plate

type Aftermaths = List<Aftermath> where it.size <= 5

test "whatever follows an upgrade, only approval tickets weighings over a round trip apart" (
  apart: Apart,
  is_job_right: Bool,
  aftermaths: Aftermaths,
) {
  on_new_machine(() => {
    old_yards.write(old_yards.first_release(if is_job_right { "both" } else { "dump" }, [
      5s + apart.time,
      5s,
    ]))
    var shift = Shift("--round-trip 2m"), truck = "A"
    for aftermath in aftermaths {
      match aftermath {
        :idle => hold(shift.recorder, 0, 6s)
        :power_cut => shift.interrupt(:power_cut, 0s, 0s)
        :killed => shift.interrupt(:killed, 0s, 0s)
        :set_back => {
          move_clock(-10m)
          shift.began -= 10m
          wait(1s)
        }
        :new_plate => {
          truck += "A"
          expect run_correct("1 --truck {truck}").exit_code == 0
        }
      }
    }

    var answer = cross(shift.recorder, 28_000, "depart {truck}")
    if not is_job_right { answer = run_correct("1 --job both") }

    is_in_doubt = apart.time.abs() > 2m
    expect (ticket_file(1) is none) == is_in_doubt
    if is_in_doubt { answer = run_yard("approve 1") }
    expect answer.stdout.ends_with("{both_loads}\n")
  })
}
