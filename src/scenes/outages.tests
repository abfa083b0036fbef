// A visit is held if its truck could have left and come back during outages.
import server/scenarios { move_clock, power_loss, set_disk_fault, wait }
import ./helpers {
  cross, feed, hold, in_yard, is_held, printed, refusal, run_yard, start_recorder, start_yard,
  ticket_file, ticket_names,
}
import ./shifts { Outage, Shift }

with scenarios

test "after an outage that's long enough for a round trip, the ticket waits for the attendant" {
  in_yard(() => {
    var scale = start_recorder()
    _ = cross(scale, 30_000, "arrive A dump")
    _ = cross(scale, 25_000, "arrive B both")

    // Either the whole yard loses power, or just the indicator does.
    is_power_cut = each(true, false)
    if is_power_cut { power_loss() }
    move_clock(31m)
    if is_power_cut { scale = start_recorder() }

    expect cross(scale, 12_000, "depart A").stdout.ends_with("come back during an outage.\n")
    expect ticket_file(1) is none
    expect run_yard("approve 1") == printed("Ticket 1: 18,000 kg of rubble.")
    expect run_yard("approve 1") == refusal("visit 1 isn't waiting for approval")

    // Approval doesn't make up for a missing weighing.
    _ = cross(scale, 20_000, "depart B")
    expect run_yard("approve 2") == refusal("visit 2 isn't waiting for approval")
    expect ticket_names() == ["000001.txt"]
  })
}

test "the quiet time before a power cut isn't counted as part of it" {
  in_yard(() => {
    scale = start_recorder("--round-trip 3m")
    _ = cross(scale, 30_000, "arrive A dump")
    hold(scale, 0, 150s)
    power_loss()
    wait(100s)
    expect cross(start_recorder("--round-trip 3m"), 12_000, "depart A").stdout.contains("Ticket 1")
  })
}

test "a truck that could have left in one short outage and come back in the next is held" {
  in_yard(() => {
    var shift = Shift("--round-trip 2m")
    _ = shift.cross_at(0s, 30_000, "arrive AB12 dump")
    shift.interrupt(:killed, 5s, 35s)
    shift.interrupt(:killed, 135s, 165s)
    expect is_held(shift.cross_at(165s, 12_000, "depart AB12"))
    expect ticket_file(1) is none
    expect run_yard("approve 1") == printed("Ticket 1: 18,000 kg of rubble.")
  })
}

test "a truck that arrives between two outages isn't held, and doesn't clear one that is" {
  in_yard(() => {
    outage = each(Outage.power_cut, Outage.silence)
    var shift = Shift()
    _ = shift.cross_at(0m, 30_000, "arrive A dump")
    shift.interrupt(outage, 10m, 15m)
    _ = shift.cross_at(45m, 25_000, "arrive B dump")
    shift.interrupt(outage, 55m, 60m)
    expect is_held(shift.cross_at(65m, 12_000, "depart A"))
    expect ticket_file(1) is none
    expect shift.cross_at(66m, 10_000, "depart B").ends_with("Ticket 1: 15,000 kg of rubble.\n")
  })
}

test "outages that span 28 minutes hold no visit, until a cut of ten seconds follows them" {
  in_yard(() => {
    has_third_cut = each(false, true)
    var shift = Shift()
    _ = shift.cross_at(0m, 30_000, "arrive A dump")
    shift.interrupt(:power_cut, 10m, 15m)
    shift.interrupt(:power_cut, 33m, 38m)
    if has_third_cut { shift.interrupt(:power_cut, 42m, 42m + 10s) }

    answer = shift.cross_at(90m, 12_000, "depart A")
    if has_third_cut {
      expect is_held(answer) and ticket_file(1) is none
    } else {
      expect answer.ends_with("Ticket 1: 18,000 kg of rubble.\n")
    }
  })
}

test "a middle weighing between two outages clears the truck, but one after them doesn't" {
  in_yard(() => {
    is_between_cuts = each(true, false)
    var shift = Shift()
    _ = shift.cross_at(0m, 30_000, "arrive A both")
    shift.interrupt(:power_cut, 5m, 15m)
    if is_between_cuts { _ = shift.cross_at(25m, 12_000, "reweigh A") }
    shift.interrupt(:power_cut, 40m, 50m)
    if not is_between_cuts { _ = shift.cross_at(52m, 12_000, "reweigh A") }

    answer = shift.cross_at(55m, 28_000, "depart A")
    if is_between_cuts {
      expect answer.ends_with("Ticket 1: 18,000 kg of rubble and 16,000 kg of stone.\n")
    } else {
      expect is_held(answer) and ticket_file(1) is none
    }
  })
}

test "an outage isn't taken to start late because it begins with unreadable lines" {
  in_yard(() => {
    var shift = Shift("--round-trip 2m")
    _ = shift.cross_at(0s, 30_000, "arrive A dump")

    // In one of these, the heartbeat is due as the noise begins.
    shift.idle_until(1s * each(58..68))

    // The last good reading was a second ago, so this is just over the round trip.
    shift.interrupt(:noise, shift.elapsed(), shift.elapsed() + 2m)
    expect is_held(cross(shift.recorder, 12_000, "depart A").stdout)
  })
}

test "a stalled save is an outage, even if another truck is weighed as it ends" {
  in_yard(() => {
    shift = Shift("--round-trip 2m")
    _ = shift.cross_at(0s, 30_000, "arrive A dump")

    // In one of these, the heartbeat is saved at the very reading that weighs B.
    feed(shift.recorder, ["25000"], 1s * each(58..68) - shift.elapsed(), interval: 1s)
    driver = start_yard("arrive B dump")
    wait(100ms)
    set_disk_fault(:slow(130s))
    hold(shift.recorder, 25_000, 1s)
    set_disk_fault(:ok)
    wait(130s)

    expect driver.wait_for_exit(1s) == 1
    hold(shift.recorder, 0, 6s)
    expect is_held(cross(shift.recorder, 12_000, "depart A").stdout)
  })
}

test "a truck that could have left in one short suspend and come back in the next is held" {
  in_yard(() => {
    scale = start_recorder("--round-trip 2m")
    _ = cross(scale, 30_000, "arrive A dump")
    move_clock(30s)
    hold(scale, 0, 100s)
    move_clock(20s)
    expect is_held(cross(scale, 12_000, "depart A").stdout)
  })
}

test "whatever fails as an outage ends, it still counts after the next power cut" {
  in_yard(() => {
    var shift = Shift("--round-trip 2m")
    _ = shift.cross_at(0s, 30_000, "arrive A dump")
    shift.interrupt(:power_cut, 5s, 15s)
    simulate(() => hold(shift.recorder, 0, 1s))

    shift.interrupt(:power_cut, 20s, 25s)
    shift.interrupt(:power_cut, 125s, 130s)
    expect is_held(shift.cross_at(130s, 12_000, "depart A"))
  })
}
