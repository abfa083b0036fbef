// `correct` makes one finished visit out of one or more.
import io
import sim
import tasks
import server/scenarios { holds, move_clock, power_loss, read_file }
import ./helpers {
  cross, empty_lists, hold, in_yard, lists, needs_approval, on_disk, printed, refusal, run_correct,
  run_yard, settlement_file, stand, start_recorder, ticket_file, ticket_names,
}
import ./shifts { Outage, Shift }

with scenarios

const corrected_repeat =
  "Already recorded. Visit 2: AB21 departed at 12,000 kg. The attendant has corrected this visit."

// Correcting visits 1 and 2 to AB12 gives a ticket for one job, and is held for the other.
fn mistype_departure(job: Str) {
  scale = start_recorder()
  _ = cross(scale, 30_000, "arrive AB12 {job}")
  _ = stand(scale, 12_000, "depart AB21")
}

test "a mistyped plate is previewed, corrected and ticketed once" {
  in_yard(() => {
    scale = start_recorder()
    _ = cross(scale, 30_000, "arrive AB12 dump")
    _ = cross(scale, 12_000, "depart AB21")
    before = read_file("yard/yard.json")
    expect run_correct(each("2 1", "2 1 --preview"))
      == refusal("the plates differ, so give the right one with --truck")

    answer = "Visit 1: AB12 corrected. Ticket 1: 18,000 kg of rubble."
    expect run_correct("2 1 --truck ab12 --preview") == printed("Preview. {answer}")
    expect read_file("yard/yard.json") == before and ticket_file(1) is none

    hold(scale, 0, 60s)
    expect run_correct("2 1 --truck ab12") == printed(answer)
    expect lists() == empty_lists
    expect ticket_file(1) == """
      Ticket 1
      Truck AB12, visit 1

      2027-03-01 09:00 UTC  arrived to dump  30,000 kg
      2027-03-01 09:00 UTC  departed         12,000 kg

      Rubble dumped  18,000 kg

      Visit 1 was recorded as AB12, and arrived to dump.
      Visit 2 was recorded as AB21.
      Corrected by the attendant, 2027-03-01 09:01 UTC: checked with the driver

      """

    expect run_correct("2 1 --truck ab12") == refusal("visit 2 isn't on the yard list")
    expect ticket_names() == ["000001.txt"]
    expect cross(scale, 25_000, "arrive C dump").stdout.starts_with("Visit 3: C ")
  })
}

test "a truck that came to dump and also took stone gets its job corrected" {
  in_yard(() => {
    scale = start_recorder()
    _ = cross(scale, 30_000, "arrive A dump")
    _ = cross(scale, 12_000, "reweigh A")
    _ = cross(scale, 28_000, "depart A")
    expect run_correct("1 --job collect")
      == refusal("the result couldn't be ticketed: weighed more often than its job needs")
    expect run_correct("1 --job both")
      == printed("Visit 1: A corrected. Ticket 1: 18,000 kg of rubble and 16,000 kg of stone.")
    expect holds(ticket_file(1), "Visit 1 was recorded as A, and arrived to dump.\n")
  })
}

test "a mistyped middle weighing goes in its place, though the clock was set back" {
  in_yard(() => {
    scale = start_recorder()
    _ = cross(scale, 30_000, "arrive AB12 both")
    _ = cross(scale, 12_000, "reweigh AB21")
    move_clock(-10m)
    hold(scale, 0, 1s)
    expect cross(scale, 28_000, "depart AB12").stdout.contains("No ticket, see the attendant")
    expect run_correct("1 2 --truck AB12")
      == printed("Visit 1: AB12 corrected. Ticket 1: 18,000 kg of rubble and 16,000 kg of stone.")
    expect lists() == empty_lists
  })
}

test "a visit that a long cut split is joined, but only approval tickets it" {
  in_yard(() => {
    _ = cross(start_recorder(), 30_000, "arrive A dump")
    power_loss()
    move_clock(5h)
    expect cross(start_recorder(), 12_000, "depart A").stdout.starts_with("Visit 2: A departed")
    expect run_correct("1 2") == needs_approval("A", "18,000")

    power_loss()
    _ = start_recorder()
    expect lists() == """
      Trucks still in the yard: 0
      Visits for the attendant: 1
        Visit 1: A, may be two trips
          2027-03-01 09:00 UTC  arrived to dump  30,000 kg
          2027-03-01 14:00 UTC  departed         12,000 kg

      """

    expect run_correct("1") == refusal("that would change nothing")
    expect run_correct("1 --truck B", note: "wrong plate too") == needs_approval("B", "18,000")
    expect run_yard("approve 1") == printed("Ticket 1: 18,000 kg of rubble.")
    expect holds(ticket_file(1), """
      Visit 1 was recorded as A, and arrived to dump.
      Visit 2 was recorded as A.
      Corrected by the attendant, 2027-03-01 14:00 UTC: checked with the driver
      Corrected by the attendant, 2027-03-01 14:00 UTC: wrong plate too
      """)
  })
}

test "a correction can't reach across another of the truck's visits, even one that's archived" {
  in_yard(() => {
    scale = start_recorder()
    _ = cross(scale, 30_000, "arrive A dump")
    _ = cross(scale, 31_000, "arrive A dump")
    expect cross(scale, 12_000, "depart A").stdout.contains("Ticket 1")
    expect cross(scale, 12_500, "depart B").stdout.starts_with("Visit 3: B ")
    power_loss()
    if each(false, true) { on_disk(() => io.remove_tree("yard/tickets")) }

    _ = start_recorder()
    expect run_correct("1 3 --truck A") == refusal("A was weighed in between, on another visit")
    expect run_correct("1 3 --truck B") == needs_approval("B", "17,500")
  })
}

test "a visit that's still open from before stops a correction to its plate until it's settled" {
  in_yard(() => {
    scale = start_recorder()
    _ = cross(scale, 30_000, "arrive A dump")
    _ = cross(scale, 28_000, "arrive B dump")
    _ = cross(scale, 12_000, "depart C")
    expect run_correct("2 3 --truck A")
      == refusal("A's visit 1 is still open from before these weighings")
    expect run_yard("settle 1 n") == printed("Visit 1 is settled.")
    expect run_correct("2 3 --truck A")
      == printed("Visit 2: A corrected. Ticket 1: 16,000 kg of rubble.")
  })
}

test "a job that's changed from both needs approval, and its settlement shows the correction" {
  in_yard(() => {
    scale = start_recorder()
    _ = cross(scale, 30_000, "arrive A both")
    _ = cross(scale, 12_000, "depart A")
    expect run_correct("1 --job dump")
      == needs_approval("A", "18,000", "may have missed its middle weighing")
    expect lists().contains("Visit 1: A, may have missed its middle weighing\n")
    expect run_yard(`settle 1 "took stone after all"`).exit_code == 0
    expect ticket_file(1) is none
    expect settlement_file(1) == """
      Settled by the attendant, 2027-03-01 09:00 UTC
      Truck A, visit 1

      2027-03-01 09:00 UTC  arrived to dump  30,000 kg
      2027-03-01 09:00 UTC  departed         12,000 kg

      took stone after all

      Visit 1 was recorded as A, and arrived to dump and collect.
      Corrected by the attendant, 2027-03-01 09:00 UTC: checked with the driver

      """
  })
}

test "a correction that's refused says why, and changes nothing" {
  refusals: [(Str, Str)] = [
    ("1 --truck D --job dump", "the result couldn't be ticketed: not weighed on departure"),
    ("1 2 3 --truck A", "the result would have a weighing before an arrival or after a departure"),
    ("2 3 --truck B", "the result couldn't be ticketed: no lighter after dumping"),
    ("1 3 3 --truck A", "visit 3 is named twice"),
    ("1 4 --truck A", "visit 4 isn't on the yard list"),
    ("1 3 --truck B", "B was weighed in between, on another visit"),
  ]

  wrong_lines: [Str] = [
    `1 3 --truck A --note " "`,
    "1 3 --truck A",
    "1 3 --truck A/B --note typo",
    "1 3 --truck A --job tip --note typo",
    "--truck A --note typo",
  ]

  in_yard(() => {
    scale = start_recorder()
    _ = cross(scale, 30_000, "arrive A dump")
    _ = cross(scale, 28_000, "arrive B dump")
    _ = cross(scale, 29_000, "depart C")
    before = lists()
    for (words, reason) in refusals { expect run_correct(words) == refusal(reason) }
    for words in wrong_lines { expect run_yard("correct {words}").exit_code == 2 }
    expect lists() == before

    expect run_correct("1 3 --truck A")
      == printed("Visit 1: A corrected. Ticket 1: 1,000 kg of rubble.")
    expect lists().starts_with("Trucks still in the yard: 1\n  Visit 2: B\n")
  })
}

test "a corrected departure is already recorded under either plate, even after a restart" {
  in_yard(() => {
    var scale = start_recorder()
    _ = cross(scale, 30_000, "arrive AB12 dump")
    _ = stand(scale, 12_000, "depart AB21")
    expect run_correct("1 2 --truck AB12").exit_code == 0
    for _ in 0..2 {
      expect stand(scale, 12_000, "depart AB21") == printed(corrected_repeat)
      expect stand(scale, 12_000, "depart AB12") == printed(corrected_repeat)
      power_loss()
      scale = start_recorder()
      hold(scale, 0, 6s)
    }

    expect ticket_names() == ["000001.txt"] and lists() == empty_lists
  })
}

test "a repeat says only that its visit was corrected, whatever the attendant does next" {
  runs: [(Str, Str)] = [
    ("approve 1", "AB12"),
    ("settle 1 paid", "AB12"),
    ("correct 1 --truck AB13 --note again", "AB13"),
  ]

  (command, truck) = each(runs)
  in_yard(() => {
    scale = start_recorder()
    _ = cross(scale, 30_000, "arrive AB12 both")
    _ = stand(scale, 12_000, "depart AB21")
    hold(scale, 0, each(0s, 2s))
    expect run_correct("1 2 --truck AB12 --job dump").exit_code == 0
    expect run_yard(command).exit_code == 0
    expect stand(scale, 12_000, "depart AB21") == printed(corrected_repeat)
    expect stand(scale, 12_000, "depart {truck}") == printed(corrected_repeat)
  })
}

test "the corrected plate is recorded as any other once a repeat's bounds have passed" {
  in_yard(() => {
    scale = start_recorder()
    _ = cross(scale, 30_000, "arrive AB12 dump")
    _ = cross(scale, 12_000, "depart AB21")
    expect run_correct("1 2 --truck AB12").exit_code == 0
    (zeros, kg, command) =
      each((31s, 12_000, "depart AB12"), (0s, 12_401, "depart AB12"), (0s, 12_000, "reweigh AB12"))
    hold(scale, 0, zeros)
    expect stand(scale, kg, command).stdout.starts_with("Visit 3: AB12 ")
  })
}

test "a preview, or a correction of other visits, doesn't change a repeat's answer" {
  in_yard(() => {
    scale = start_recorder()
    _ = cross(scale, 30_000, "arrive A dump")
    _ = cross(scale, 12_000, "depart B")
    first = stand(scale, 12_000, "depart C").stdout
    expect run_correct(each("1 3 --truck A --preview", "1 2 --truck A")).exit_code == 0
    expect stand(scale, 12_000, "depart C").stdout == "Already recorded. {first}"
    expect stand(scale, 12_000, "depart A").stderr.contains("hasn't been empty")
  })
}

test "whatever the outage, a correction holds a truck that had time for a round trip" {
  in_yard(() => {
    outage = each(Outage.all)
    second_ends = each(100s, 165s)
    var shift = Shift("--round-trip 2m")
    _ = shift.cross_at(0s, 30_000, "arrive AB12 dump")
    shift.interrupt(outage, 5s, 35s)
    shift.interrupt(outage, second_ends - 10s, second_ends)
    _ = shift.cross_at(second_ends, 12_000, "depart AB21")
    expect run_correct("1 2 --truck AB12")
      == if second_ends > 2m {
        needs_approval("AB12", "18,000")
      } else {
        printed("Visit 1: AB12 corrected. Ticket 1: 18,000 kg of rubble.")
      }
  })
}

test "whatever fails during a correction, it has happened wholly or not at all" {
  in_yard(() => {
    job = each("dump", "both")
    mistype_departure(job)
    before = lists()
    answer = simulate(() => run_correct("1 2 --truck AB12 --job dump"))
    power_loss()
    scale = start_recorder()

    is_corrected = lists() != before
    expect is_corrected or answer.exit_code != 0
    expect (ticket_file(1) is not none) == (is_corrected and job == "dump")
    expect (stand(scale, 12_000, "depart AB21") == printed(corrected_repeat)) == is_corrected

    expect (run_correct("1 2 --truck AB12 --job dump").exit_code == 1) == is_corrected
    expect (run_yard("approve 1").exit_code == 0) == (job == "both")
    expect ticket_names() == ["000001.txt"] and lists().starts_with(empty_lists)
    expect ticket_file(1)?.count("checked with the driver") == 1
  })
}

test "of several attendants who correct or settle one visit at once, one does" {
  in_yard(() => {
    mistype_departure("dump")
    commands: [Str] = [
      "correct 1 2 --truck AB12 --note x",
      "settle 2 paid",
      "correct 2 1 --truck AB21 --note y",
    ]
    answers = simulate(only: [], () => tasks.map(commands, command => run_yard(command)))
    expect answers.map(answer => answer.exit_code).sorted() == [0, 1, 1]

    is_settled = answers[1].exit_code == 0
    expect holds(settlement_file(2), "12,000 kg") == is_settled
    expect holds(ticket_file(1), "12,000 kg") != is_settled
    expect lists().contains("Visit 1") == is_settled
  })
}

test "a correction that races the truck's own departure leaves its arrival in one ticket" {
  in_yard(() => {
    scale = start_recorder()
    _ = cross(scale, 30_000, "arrive A dump")
    _ = cross(scale, 12_000, "depart B")
    hold(scale, 11_000, 3s)
    delay = each(0s, 500ms, 1s)

    // Longer delays can add up to a stall of two seconds, which rightly refuses the departure.
    sim.set_max_delay(1ms)
    (departure, correction) = simulate(
      only: [],
      () => tasks.all(
        () => stand(scale, 11_000, "depart A"),
        () => {
          _ = tasks.sleep(delay)
          run_correct("1 2 --truck A")
        },
      ),
    )

    expect departure.exit_code == 0
    expect departure.stdout.contains("Ticket 1") != correction.stdout.contains("Ticket 1")
    expect ticket_names() == ["000001.txt"]
  })
}
