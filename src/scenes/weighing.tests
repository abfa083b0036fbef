// Weighing a truck on request.
import io
import sim
import tasks
import server/scenarios { holds, power_loss, write_file }
import ./helpers {
  cross, empty_lists, hold, in_yard, lists, on_disk, printed, refusal, run_yard, stand,
  start_recorder, start_yard, ticket_file, ticket_names,
}

with scenarios

test "a truck dumps, weighs again and leaves with stone" {
  in_yard(() => {
    scale = start_recorder()
    expect cross(scale, 30_000, "arrive ab12 both")
      == printed("Visit 1: AB12 arrived to dump and collect at 30,000 kg.")
    expect cross(scale, 12_000, "reweigh AB12")
      == printed("Visit 1: AB12 weighed again at 12,000 kg.")
    expect cross(scale, 28_000, "depart AB12") == printed(
      "Visit 1: AB12 departed at 28,000 kg. Ticket 1: 18,000 kg of rubble and 16,000 kg of stone."
    )
    expect ticket_file(1)?.ends_with("16,000 kg\n") == true
  })
}

test "nothing is recorded from a scale that's empty, rocking or silent" {
  in_yard(() => {
    scale = start_recorder()
    expect stand(scale, 80, "arrive A dump") == refusal("there's no truck on the scale")

    driver = start_yard("arrive A dump")
    for second in 0..22 { hold(scale, 30_000 + second % 2 * 100, 1s) }
    expect driver.stderr() == "yard: the weight didn't settle\n"

    hold(scale, 30_000, 3s)
    expect run_yard("arrive A dump") == refusal("the scale isn't sending weights")
    expect stand(scale, 30_000, "arrive B dump").stdout.starts_with("Visit 1: B ")
  })
}

test "a request doesn't outlast its caller, or its truck" {
  in_yard(() => {
    scale = start_recorder()
    driver = start_yard("arrive A dump")
    hold(scale, 30_000, 1s)
    if each(true, false) { driver.signal(:kill) } else { scale.type_text("0\r\n") }

    hold(scale, 20_000, 4s)
    expect stand(scale, 20_000, "arrive B dump").stdout.starts_with("Visit 1: B ")
  })
}

test "of several requests at once for one truck's weight, one is recorded" {
  in_yard(() => {
    scale = start_recorder()
    commands: [Str] = ["arrive A dump", "arrive A dump", "arrive B collect"]

    // A check of the folder that's held up for two seconds is a stall, which rightly refuses them.
    sim.set_max_delay(64ms)
    answers =
      simulate(only: [], () => tasks.map(commands, command => stand(scale, 30_000, command)))
    expect answers.count(answer => answer.stdout.starts_with("Visit")) == 1

    hold(scale, 0, 6s)
    expect stand(scale, 20_000, "arrive C dump").stdout.starts_with("Visit 2: C ")
  })
}

test "whatever fails during a departure, asking again gives one ticket" {
  in_yard(() => {
    first = start_recorder()
    _ = cross(first, 30_000, "arrive A dump")
    hold(first, 12_000, 3s)
    answer = simulate(() => {
      driver = start_yard("depart A")
      hold(first, 12_000, 2s)
      driver.stdout()
    })

    power_loss()
    again = stand(start_recorder(), 12_000, "depart A").stdout
    expect again.ends_with("Visit 1: A departed at 12,000 kg. Ticket 1: 18,000 kg of rubble.\n")
    if not answer.is_empty() { expect again == "Already recorded. {answer}" }

    power_loss()
    expect ticket_names() == ["000001.txt"]
    expect ticket_file(1)?.ends_with("18,000 kg\n") == true
  })
}

test "a ticket that can't be written stays pending, and the next recorder finishes it" {
  in_yard(() => {
    first = start_recorder()
    _ = cross(first, 30_000, "arrive A dump")
    write_file("yard/tickets", "")
    expect stand(first, 12_000, "depart A")
      == refusal("the recorder didn't answer, and it's safe to ask again")
    expect first.wait_for_exit(1s) == 1
    expect lists() == "{empty_lists}Last seen on the scale: A\nTicket 1 is pending\n"

    on_disk(() => io.remove("yard/tickets"))
    second = start_recorder()
    expect holds(ticket_file(1), "Rubble dumped  18,000 kg\n")
    expect lists() == "{empty_lists}Last seen on the scale: A\n"
    expect stand(second, 12_000, "depart A") == printed(
      "Already recorded. Visit 1: A departed at 12,000 kg. Ticket 1: 18,000 kg of rubble."
    )
  })
}
