// Drawn outages and trucks, checked against an account of what really happened.
import server/scenarios { power_loss }
import ./helpers { cross, feed, hold, in_yard, is_held, lists, stand, ticket_file }
import ./shifts { Gap, Length, Outage, Shift }

with scenarios

type Truck = a | b

// The scale works for a while, is out for a while, and then may weigh a truck.
type Step { working: Length, outage: Outage, out: Length, weighed: Truck? }

type Steps = List<Step> where 2 <= it.size <= 8

// What really happened since a truck arrived. `longest_absence` is the longest that it could have
// been away, by leaving in one gap and coming back in that or a later one.
type Trip { weighings: Int = 0, gaps: List<Gap> = [], longest_absence: Duration = 0s }

fn Trip.add_gap(edit self, back: Gap) {
  @gaps.push(back)
  for left in @gaps {
    @longest_absence = max(@longest_absence, back.end - left.start)
  }
}

// Checks what the driver is told at the end of a trip that has all its weighings.
fn Trip.check_departure(self, answer: Str, ticket: Str, round_trip: Duration) {
  expect is_held(answer) or answer.ends_with(ticket)
  if @longest_absence > round_trip { expect is_held(answer) }

  // A gap may be taken to start a minute before its last reading, which was a second before it.
  if @longest_absence + 1m + 1s <= round_trip { expect not is_held(answer) }
}

// Makes the trip's next weighing, and checks the answer if it's the departure.
fn Trip.weigh(edit self, shift: Shift, truck: Truck, round_trip: Duration) {
  @gaps = []
  @weighings += 1
  if @weighings == 1 {
    self = Trip { weighings: 1 }
    expect cross(shift.recorder, 30_000, "arrive {truck} both").exit_code == 0
  } else if @weighings == 2 {
    expect cross(shift.recorder, 12_000, "reweigh {truck}").exit_code == 0
  } else {
    answer = cross(shift.recorder, 28_000, "depart {truck}").stdout
    @check_departure(answer, "18,000 kg of rubble and 16,000 kg of stone.\n", round_trip)
    self = Trip {}
  }
}

// Truck a arrives, and the steps follow. Before them, the clock may lose time in a brief power cut.
fn check_outages(steps: [Step], clock_loss: Duration? = none) {
  in_yard(() => {
    var shift = Shift("--round-trip 3m"), trips = [Trip {}, Trip {}]
    trips[0].weigh(shift, :a, 3m)
    if clock_loss is some(loss) {
      shift.lose_time(loss)
      trips[0].longest_absence = 24h  // For all that the recorder can tell
    }

    for step in steps {
      shift.idle_until(shift.elapsed() + 1s + step.working.time)
      gap = shift.go_out(step.outage, step.out)
      for edit trip in trips { trip.add_gap(gap) }

      if step.weighed is some(truck) { trips[Int(truck)].weigh(shift, truck, 3m) }
    }

    for truck in Truck.all {
      edit trip = trips[Int(truck)]
      while trip.weighings > 0 { trip.weigh(shift, truck, 3m) }
    }
  })
}

test "whatever the outages, a truck is held if it had time for a round trip, and else is ticketed" (
  steps: Steps,
) {
  check_outages(steps)
}

type LostMinutes = Int where 1 <= it <= 180

test "outages hold the same later arrivals after a power cut has left the clock behind" (
  steps: Steps,
  minutes: LostMinutes,
) {
  check_outages(steps, clock_loss: 1m * minutes)
}

// How a truck gets over the scale. It may stand there through an outage once it has been weighed,
// or pass unweighed during one.
type Crossing = weighed | stands(Outage, Length) | passes(Outage, Length)

type Crossings = List<(Truck, Crossing)> where 6 <= it.size <= 14

// Truck a dumps, and truck b dumps and collects. Each trip brings 1,000 kg more than the last.
type Driver {
  truck: Truck,
  trip: Trip = Trip {},
  crossings: Int = 0,
  rubble: Int = 10_000,
  left: Duration? = none,
}

fn Driver.is_leaving(self) -> Bool {
  @crossings == if @truck is :a { 1 } else { 2 }
}

fn Driver.next_weighing(self) -> (Int, Text) {
  (job, stone) = if @truck is :a { ("dump", 0) } else { ("both", 16_000) }
  if @crossings == 0 { return (12_000 + @rubble, "arrive {@truck} {job}") }
  if @is_leaving() { (12_000 + stone, "depart {@truck}") } else { (12_000, "reweigh {@truck}") }
}

fn Driver.ticket(self, number: Int) -> Text {
  stone = if @truck is :a { "" } else { " and 16,000 kg of stone" }
  "Ticket {number}: {@rubble.with_commas()} kg of rubble{stone}.\n"
}

fn Driver.drive_off(edit self, at: Duration) {
  if @is_leaving() {
    self = Driver { truck: @truck, rubble: @rubble + 1000, left: at }
  } else {
    @crossings += 1
  }
}

// A yard with a round trip of three minutes, and what has really happened in it.
type Traffic { shift: Shift, drivers: List<Driver>, weighings: Int = 0, tickets: Int = 0 }

fn Traffic.go_out(edit self, outage: Outage, length: Length) {
  gap = @shift.go_out(outage, length)
  for edit driver in @drivers {
    if driver.trip.weighings > 0 { driver.trip.add_gap(gap) }
  }
}

// Leaves the truck on the scale, and returns what its driver is told.
fn Traffic.weigh(edit self, truck: Truck) -> Text {
  edit driver = @drivers[Int(truck)]
  (kg, command) = driver.next_weighing()
  answer = stand(@shift.recorder, kg, command).stdout
  expect answer.starts_with("Visit ") and answer.contains("at {kg.with_commas()} kg.")
  @weighings += 1

  if driver.is_leaving() and driver.trip.weighings == driver.crossings {
    driver.trip.check_departure(answer, driver.ticket(@tickets + 1), 3m)
    if not is_held(answer) { @tickets += 1 }
  } else if driver.is_leaving() {
    expect answer.contains("No ticket, see the attendant")
  }

  driver.trip.weighings += 1
  driver.trip.gaps = []
  answer
}

fn Traffic.cross(edit self, truck: Truck, crossing: Crossing) {
  driver = @drivers[Int(truck)]
  (kg, command) = driver.next_weighing()
  var crossed = @shift.elapsed()
  match crossing {
    :weighed => _ = @weigh(truck)
    :stands(outage, length) => {
      answer = @weigh(truck)
      feed(@shift.recorder, ["{kg}"], 1s, interval: 1s)
      @go_out(outage, length)

      // The indicator starts up with zeros, and the driver has climbed out.
      hold(@shift.recorder, 0, 4s)
      expect stand(@shift.recorder, kg - 100, command).stdout == "Already recorded. {answer}"
      expect stand(@shift.recorder, kg - 100, "arrive C dump").stderr.contains("hasn't been empty")
    }
    :passes(outage, length) => {
      // It leaves as an outage begins, and comes back as one ends, as soon as it can.
      if driver.left is some(left) { @shift.idle_until(left + 3m - length.time) }
      @shift.idle_until(@shift.elapsed() + 1s)
      crossed = @shift.elapsed()
      @go_out(outage, length)
    }
  }

  hold(@shift.recorder, 0, 2s)
  @drivers[Int(truck)].drive_off(crossed)
}

fn check_traffic(crossings: [(Truck, Crossing)]) {
  in_yard(() => {
    drivers = Truck.all.map(truck => Driver { truck })
    var traffic = Traffic { shift: Shift("--round-trip 3m"), drivers }
    for (truck, crossing) in crossings { traffic.cross(truck, crossing) }

    // Each weighing is on one line of the list or of a ticket.
    power_loss()
    var papers = lists()
    for number in 1..=traffic.tickets + 1 {
      ticket = ticket_file(number)
      expect (ticket is not none) == (number <= traffic.tickets)
      papers += ticket else ""
    }

    expect papers.count(" UTC ") == traffic.weighings
  })
}

test "whoever stands through an outage or passes in one, only whole trips are ticketed" (
  crossings: Crossings,
) {
  check_traffic(crossings)
}

test "a truck that leaves in one outage and is back in the next isn't ticketed for two trips" {
  unweighed: Crossing = :passes(each(Outage.all), :instant)
  check_traffic([(:a, :weighed), (:a, unweighed), (:b, :weighed), (:a, unweighed), (:a, :weighed)])
}
