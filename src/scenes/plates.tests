// `correct` fixes the plate of a truck that's still in the yard.
import tasks
import server/scenarios { holds, power_loss, read_file }
import ./helpers {
  cross, empty_lists, hold, in_yard, is_held, lists, printed, refusal, run_correct, run_yard,
  settlement_file, stand, start_recorder, ticket_file,
}
import ./shifts { Outage, Shift }

with scenarios

const plate_fixed = "Visit 1: AB21 corrected to AB12. Still in the yard."

const unfinished = "the result couldn't be ticketed: not weighed on departure"

test "a plate is fixed while the truck is in the yard, and its driver gets the ticket" {
  in_yard(() => {
    scale = start_recorder()
    _ = cross(scale, 30_000, "arrive AB21 dump")
    before = read_file("yard/yard.json")
    expect run_correct("1 --truck ab12 --preview") == printed("Preview. {plate_fixed}")
    expect read_file("yard/yard.json") == before

    expect run_correct("1 --truck ab12") == printed(plate_fixed)
    expect lists() == """
      Trucks still in the yard: 1
        Visit 1: AB12
          2027-03-01 09:00 UTC  arrived to dump  30,000 kg
      Visits for the attendant: 0

      """
    expect ticket_file(1) is none

    expect cross(scale, 12_000, "depart AB12")
      == printed("Visit 1: AB12 departed at 12,000 kg. Ticket 1: 18,000 kg of rubble.")
    expect ticket_file(1) == """
      Ticket 1
      Truck AB12, visit 1

      2027-03-01 09:00 UTC  arrived to dump  30,000 kg
      2027-03-01 09:00 UTC  departed         12,000 kg

      Rubble dumped  18,000 kg

      Visit 1 was recorded as AB21, and arrived to dump.
      Corrected by the attendant, 2027-03-01 09:00 UTC: checked with the driver

      """
  })
}

test "the old plate is free for another truck, whose ticket shows no correction" {
  in_yard(() => {
    scale = start_recorder()
    _ = cross(scale, 30_000, "arrive AB21 dump")
    expect run_correct("1 --truck AB12") == printed(plate_fixed)
    expect cross(scale, 9000, "arrive AB21 collect").stdout.starts_with("Visit 2: AB21 ")
    expect cross(scale, 21_000, "depart AB21").stdout.ends_with("Ticket 1: 12,000 kg of stone.\n")
    expect ticket_file(1)?.ends_with("collected  12,000 kg\n") == true
    expect cross(scale, 12_000, "depart AB12").stdout.ends_with("Ticket 2: 18,000 kg of rubble.\n")
    expect lists() == empty_lists
  })
}

test "a plate is fixed twice, and the settlement shows the first plate and every note" {
  in_yard(() => {
    _ = cross(start_recorder(), 30_000, "arrive A dump")
    expect run_correct("1 --truck B").exit_code == 0
    expect run_correct("1 --truck C", note: "mud on the plate")
      == printed("Visit 1: B corrected to C. Still in the yard.")
    expect run_yard(`settle 1 "turned away"`).exit_code == 0
    expect settlement_file(1) == """
      Settled by the attendant, 2027-03-01 09:00 UTC
      Truck C, visit 1

      2027-03-01 09:00 UTC  arrived to dump  30,000 kg

      turned away

      Visit 1 was recorded as A, and arrived to dump.
      Corrected by the attendant, 2027-03-01 09:00 UTC: checked with the driver
      Corrected by the attendant, 2027-03-01 09:00 UTC: mud on the plate

      """
  })
}

test "a visit whose plate was fixed is joined to its mistyped departure, and shows both" {
  in_yard(() => {
    scale = start_recorder()
    _ = cross(scale, 30_000, "arrive AB21 dump")
    expect run_correct("1 --truck AB12") == printed(plate_fixed)
    expect cross(scale, 12_000, "depart AB13").stdout.starts_with("Visit 2: AB13 ")
    expect run_correct("1 2 --truck AB12", note: "mistyped again")
      == printed("Visit 1: AB12 corrected. Ticket 1: 18,000 kg of rubble.")
    expect holds(ticket_file(1), """
      Visit 1 was recorded as AB21, and arrived to dump.
      Visit 2 was recorded as AB13.
      Corrected by the attendant, 2027-03-01 09:00 UTC: checked with the driver
      Corrected by the attendant, 2027-03-01 09:00 UTC: mistyped again
      """)
  })
}

test "only a new plate for one truck in the yard may leave a visit unfinished" {
  refusals: [(Str, Str)] = [
    ("1 --truck a", "that would change nothing"),
    ("1", "that would change nothing"),
    ("1 --job dump", unfinished),
    ("1 --truck D --job dump", unfinished),
    ("1 --truck D --job both", unfinished),
    ("1 2 --truck A", unfinished),
    ("1 1 --truck D", "visit 1 is named twice"),
    ("3 --truck D", "the result couldn't be ticketed: not weighed on arrival"),
    ("1 --truck B", "B's visit 2 is still open"),
    ("1 --truck C", "C has been weighed on another visit since this one began"),
  ]

  in_yard(() => {
    scale = start_recorder()
    _ = cross(scale, 30_000, "arrive A both")
    _ = cross(scale, 12_000, "reweigh B")
    _ = cross(scale, 28_000, "depart C")
    before = lists()
    for (words, reason) in refusals {
      expect run_correct(words) == refusal(reason)
      expect run_correct("{words} --preview") == refusal(reason)
    }

    expect lists() == before
    expect run_correct("1 --truck D") == printed("Visit 1: A corrected to D. Still in the yard.")
    expect run_correct("2 --truck E") == printed("Visit 2: B corrected to E. Still in the yard.")
    expect cross(scale, 20_000, "depart E").stdout.ends_with("not weighed on arrival.\n")
  })
}

test "a plate can be fixed though other trucks have been weighed since" {
  in_yard(() => {
    scale = start_recorder()
    _ = cross(scale, 30_000, "arrive A dump")
    _ = cross(scale, 28_000, "arrive B dump")
    _ = cross(scale, 29_000, "depart C")
    expect run_correct("1 --truck D") == printed("Visit 1: A corrected to D. Still in the yard.")
  })
}

test "a weighing from before a new plate repeats as corrected, and one from after it as usual" {
  in_yard(() => {
    var scale = start_recorder()
    _ = stand(scale, 30_000, "arrive AB21 both")
    expect run_correct("1 --truck AB12") == printed(plate_fixed)
    if each(false, true) {
      power_loss()
      scale = start_recorder()
      hold(scale, 0, 6s)
    }

    for truck in ["AB21", "AB12"] {
      expect stand(scale, 30_000, "arrive {truck} both") == printed(
        "Already recorded. Visit 1: AB21 arrived to dump and collect at 30,000 kg. "
          + "The attendant has corrected this visit."
      )
    }

    hold(scale, 0, 2s)
    answer = "Visit 1: AB12 weighed again at 12,000 kg."
    expect stand(scale, 12_000, "reweigh AB12") == printed(answer)
    expect stand(scale, 12_000, "reweigh AB12") == printed("Already recorded. {answer}")
  })
}

test "fixing one truck's plate doesn't change another's repeat" {
  in_yard(() => {
    scale = start_recorder()
    _ = cross(scale, 30_000, "arrive AB21 dump")
    first = stand(scale, 25_000, "arrive C dump").stdout
    expect run_correct("1 --truck AB12") == printed(plate_fixed)
    expect stand(scale, 25_000, "arrive C dump").stdout == "Already recorded. {first}"
  })
}

test "a new plate outlasts a kill, and so do both weighings" {
  in_yard(() => {
    scale = start_recorder()
    _ = cross(scale, 30_000, "arrive AB21 both")
    _ = cross(scale, 12_000, "reweigh AB21")
    expect run_correct("1 --truck AB12") == printed(plate_fixed)
    scale.signal(:kill)
    expect cross(start_recorder(), 28_000, "depart AB12") == printed(
      "Visit 1: AB12 departed at 28,000 kg. Ticket 1: 18,000 kg of rubble and 16,000 kg of stone."
    )
    expect holds(ticket_file(1), "Visit 1 was recorded as AB21")
  })
}

test "whatever the outages, they count whether a plate is fixed before, between or after them" {
  in_yard(() => {
    outage = each(Outage.all)
    second_ends = each(100s, 165s)
    fixed = each("before", "between", "after")
    var shift = Shift("--round-trip 2m")
    _ = shift.cross_at(0s, 30_000, "arrive AB21 dump")
    if fixed == "before" { _ = run_correct("1 --truck AB12") }
    shift.interrupt(outage, 5s, 35s)
    shift.idle_until(80s)
    if fixed == "between" { _ = run_correct("1 --truck AB12") }
    shift.interrupt(outage, second_ends - 10s, second_ends)
    shift.idle_until(second_ends + 2s)
    if fixed == "after" { _ = run_correct("1 --truck AB12") }

    answer = cross(shift.recorder, 12_000, "depart AB12").stdout
    expect is_held(answer) == (second_ends > 2m)
    ticket = if is_held(answer) { run_yard("approve 1").stdout } else { answer }
    expect ticket.ends_with("Ticket 1: 18,000 kg of rubble.\n")
    expect holds(ticket_file(1), "Visit 1 was recorded as AB21")
    expect holds(ticket_file(1), "checked with the driver")
  })
}

test "whatever fails as a plate is fixed, it has happened wholly or not at all" {
  in_yard(() => {
    _ = cross(start_recorder(), 30_000, "arrive AB21 dump")
    before = lists()
    answer = simulate(() => run_correct("1 --truck AB12"))
    power_loss()
    scale = start_recorder()

    if lists() == before {
      expect answer.exit_code != 0
      expect run_correct("1 --truck AB12") == printed(plate_fixed)
    }

    expect lists() == before.replace("AB21", "AB12")
    expect run_correct("1 --truck AB12") == refusal("that would change nothing")
    expect cross(scale, 12_000, "depart AB12").stdout.ends_with("Ticket 1: 18,000 kg of rubble.\n")
    expect holds(ticket_file(1), "Visit 1 was recorded as AB21")
    expect ticket_file(1)?.count("checked with the driver") == 1
  })
}

test "of two trucks that are given one plate at once, one gets it and neither is lost" {
  in_yard(() => {
    scale = start_recorder()
    _ = cross(scale, 30_000, "arrive A dump")
    _ = cross(scale, 25_000, "arrive B dump")
    before = lists()
    answers = simulate(only: [], () => tasks.map([1, 2], visit => run_correct("{visit} --truck C")))
    expect answers.map(answer => answer.exit_code).sorted() == [0, 1]
    expect lists() == before.replace(if answers[0].exit_code == 0 { ": A" } else { ": B" }, ": C")
  })
}
