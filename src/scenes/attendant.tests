// The attendant's list, and settling or approving the visits on it.
import tasks
import server/scenarios { move_clock, power_loss, run_command }
import ../main { on_new_machine }
import ./helpers {
  cross, in_yard, is_held, lists, printed, refusal, run_yard, settlement_file, stand,
  start_recorder, ticket_file, ticket_names,
}
import ./shifts { Shift }

with scenarios

// Visit 1 waits for approval, and visit 2 is missing its arrival.
fn hold_two_visits() {
  var shift = Shift("--round-trip 2m")
  _ = shift.cross_at(0s, 30_000, "arrive A dump")
  shift.interrupt(:power_cut, 5s, 3m)
  _ = shift.cross_at(3m, 10_000, "depart B")
  expect is_held(shift.cross_at(3m, 12_000, "depart A"))
}

test "the yard list outlasts a power cut, and shows who needs the attendant" {
  on_new_machine(() => {
    expect run_yard("list") == refusal("there's no yard in yard")

    _ = run_yard("init")
    scale = start_recorder()
    _ = cross(scale, 30_000, "arrive A both")
    expect cross(scale, 28_000, "depart A").stdout.contains("No ticket, see the attendant")
    _ = stand(scale, 9000, "arrive B collect")
    power_loss()
    expect run_yard("list") == printed("""
      Trucks still in the yard: 1
        Visit 2: B
          2027-03-01 09:00 UTC  arrived to collect  9,000 kg
      Visits for the attendant: 1
        Visit 1: A, not weighed between dumping and loading
          2027-03-01 09:00 UTC  arrived to dump and collect  30,000 kg
          2027-03-01 09:00 UTC  departed                     28,000 kg
      Last seen on the scale: B
      """)
    expect ticket_file(1) is none

    move_clock(5h)
    expect lists().contains("Visit 2: B, not weighed on departure")
  })
}

test "a visit with no load can't be approved, and is listed in the local time" {
  in_yard(() => {
    scale = start_recorder()
    _ = cross(scale, 12_000, "arrive A collect")
    expect cross(scale, 12_000, "depart A") == printed(
      "Visit 1: A departed at 12,000 kg. No ticket, see the attendant: no heavier after loading."
    )
    expect run_yard("approve 1") == refusal("visit 1 isn't waiting for approval")

    (zone, time) = each(("UTC", "09:00 UTC"), ("JST-9", "18:00 JST"))
    expect run_command("TZ={zone} -f yard list") == printed("""
      Trucks still in the yard: 0
      Visits for the attendant: 1
        Visit 1: A, no heavier after loading
          2027-03-01 {time}  arrived to collect  12,000 kg
          2027-03-01 {time}  departed            12,000 kg
      """)
  })
}

test "a visit that the attendant has settled can't be paired again" {
  in_yard(() => {
    scale = start_recorder()
    _ = cross(scale, 30_000, "arrive A dump")
    expect run_yard("settle 1 left-unweighed") == printed("Visit 1 is settled.")
    expect run_yard("settle 1 again") == refusal("visit 1 isn't on the yard list")
    expect settlement_file(1) == """
      Settled by the attendant, 2027-03-01 09:00 UTC
      Truck A, visit 1

      2027-03-01 09:00 UTC  arrived to dump  30,000 kg

      left-unweighed

      """
    expect cross(scale, 12_000, "depart A").stdout.ends_with("not weighed on arrival.\n")
  })
}

test "a power cut past the longest stay splits a visit, and neither half can be approved" {
  in_yard(() => {
    _ = cross(start_recorder(), 30_000, "arrive A dump")
    power_loss()
    move_clock(5h)
    expect cross(start_recorder(), 12_000, "depart A").stdout.starts_with("Visit 2: A departed")
    for visit in 1..=2 {
      expect run_yard("approve {visit}") == refusal("visit {visit} isn't waiting for approval")
    }
  })
}

test "whatever fails as a held visit is settled, it's either listed or on file" {
  in_yard(() => {
    _ = cross(start_recorder(), 12_000, "depart A")
    answer = simulate(() => run_yard("settle 1 paid"))
    power_loss()
    _ = start_recorder()

    is_on_file = settlement_file(1)?.ends_with("paid\n") == true
    expect is_on_file != lists().contains("Visit 1")
    expect is_on_file or answer.exit_code != 0
  })
}

test "whatever fails as a visit is approved, it's either listed or has one ticket" {
  in_yard(() => {
    hold_two_visits()
    answer = simulate(() => run_yard("approve 1"))
    power_loss()
    _ = start_recorder()

    has_ticket = ticket_file(1)?.ends_with("18,000 kg\n") == true
    listed = lists()
    expect has_ticket != listed.contains("Visit 1") and listed.contains("Visit 2")
    expect has_ticket or answer.exit_code != 0

    expect run_yard("approve 1").exit_code == if has_ticket { 1 } else { 0 }
    expect ticket_names() == ["000001.txt"]
  })
}

test "of several attendants who close one visit at once, one does" {
  in_yard(() => {
    hold_two_visits()
    commands: [Str] = ["approve 1", "settle 1 paid", "approve 1"]
    answers = simulate(only: [], () => tasks.map(commands, command => run_yard(command)))
    expect answers.map(answer => answer.exit_code).sorted() == [0, 1, 1]

    is_settled = answers[1].exit_code == 0
    expect (settlement_file(1) is not none) == is_settled
    expect (ticket_file(1) is none) == is_settled
    listed = lists()
    expect not listed.contains("Visit 1") and listed.contains("Visit 2")
  })
}
