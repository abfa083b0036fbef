import ./helpers { steady }
import ./visits { Job }

// A truck drives on, is weighed, and drives off.
fn Yard.cross(edit self, truck: Plate, stage: Stage, kg: Weight, after: Duration = 0s) -> Outcome {
  :recorded(receipt) = @weigh(truck, stage, steady(kg), Moment.epoch() + after, 30m) else {
    panic("the scale was clear")
  }

  _ = @watch(:empty)
  receipt.outcome
}

// A driver asks to be weighed, and stays on the scale.
fn Yard.stand(edit self, truck: Plate, stage: Stage, weight: Steady) -> Weighed {
  _ = @watch(:steady(weight))
  @weigh(truck, stage, weight, Moment.epoch(), 30m)
}

fn Yard.ticketed(self) -> List<(Int, Text, List<Int>)> {
  @pending_tickets.map(
    ticket => (ticket.number, "{ticket.visit.truck}", ticket.loads.map(load => load.kg))
  )
}

test "trucks that leave in another order keep their own weighings" {
  var yard = Yard(4h)
  expect yard.cross("A", :arrival(:both), 30_000) is :in_yard
  expect yard.cross("B", :arrival(:dump), 25_000) is :in_yard
  expect yard.cross("A", :between, 12_000) is :in_yard
  expect yard.cross("B", :departure, 10_000) is :ticketed(_)
  expect yard.cross("A", :departure, 28_000) is :ticketed(_)
  expect yard.ticketed() == [(1, "B", [15_000]), (2, "A", [18_000, 16_000])]
  expect yard.inside.is_empty() and yard.held.is_empty()
}

test "a truck that left unweighed is paired with its new arrival" {
  var yard = Yard(4h)
  _ = yard.cross("A", :arrival(:dump), 30_000)
  _ = yard.cross("A", :arrival(:dump), 25_000)
  _ = yard.cross("A", :departure, 12_000)
  expect yard.ticketed() == [(1, "A", [13_000])]
  expect yard.held is [held] and held.visit.number == 1 and held.problem is :no_departure
}

test "a truck that came in unweighed makes one visit for the attendant" {
  var yard = Yard(4h)
  _ = yard.cross("A", :between, 12_000)
  expect yard.cross("A", :departure, 28_000) is :held(:no_arrival)
  expect yard.held.size == 1 and yard.pending_tickets.is_empty()
}

test "yesterday's arrival isn't paired with today's departure" {
  var yard = Yard(4h)
  _ = yard.cross("A", :arrival(:dump), 30_000)
  expect yard.cross("A", :departure, 12_000, after: 24h) is :held(:no_arrival)
  expect yard.held.map(held => held.problem) == [:no_departure, :no_arrival]
}

test "a truck that stays on the scale is recorded once, with or without a restart" {
  var yard = Yard(4h)
  expect yard.stand("A", :arrival(:dump), steady(30_000)) is :recorded(_)
  before = yard
  _ = yard.watch(each(Sight.light, Sight.unsettled))

  without_driver = steady(29_900, follows_gap: each(false, true))
  expect yard.stand("A", :arrival(:dump), without_driver) is :already_recorded(receipt)
    and receipt.weighing.kg == 30_000
  expect yard.stand("A", :departure, without_driver) is :scale_not_cleared(_)
  expect yard.stand("B", :arrival(:dump), without_driver) is :scale_not_cleared(_)
  expect yard == before
}

test "after an empty scale, a repeat is known for just the round trip, either way" {
  var yard = Yard(4h)
  _ = yard.cross("A", :arrival(:dump), 30_000)
  distance = each(30m, 30m + 1ms)
  now = Moment.epoch() + distance * each(1, -1)
  weighed = yard.weigh("A", :arrival(:dump), steady(30_000), now, 30m)
  expect if distance > 30m { weighed is :recorded(_) } else { weighed is :already_recorded(_) }
}

test "a repeat after an empty scale holds nobody up, and only the latest weighing has one" {
  var yard = Yard(4h)
  _ = yard.cross("A", :arrival(:dump), 30_000)
  expect yard.stand("A", :arrival(:dump), steady(30_000)) is :already_recorded(_)
  _ = yard.cross("B", :arrival(:dump), 30_000)
  expect yard.stand("A", :arrival(:dump), steady(30_000)) is :recorded(_)
}

test "a second truck that noses on behind the first isn't recorded" {
  var yard = Yard(4h)
  _ = yard.stand("A", :arrival(:dump), steady(30_000))
  expect yard.stand("B", :arrival(:dump), steady(37_000)) is :scale_not_cleared(_)
}

test "another truck that drove on during the power cut is recorded" {
  var yard = Yard(4h)
  _ = yard.stand("A", :arrival(:dump), steady(30_000))
  expect yard.stand("B", :arrival(:dump), steady(25_000, follows_gap: true)) is :recorded(_)
}

test "a truck that dumped during the power cut can depart, but not arrive again" {
  var yard = Yard(4h)
  _ = yard.stand("A", :arrival(:dump), steady(30_000))
  expect yard.stand("A", :arrival(:dump), steady(12_000, follows_gap: true))
    is :scale_not_cleared(_)
  expect yard.stand("A", :departure, steady(12_000)) is :recorded(_)
  expect yard.ticketed() == [(1, "A", [18_000])]
}

type Payload = Int where 1 <= it <= 20_000
type Position = Int where 0 <= it <= 2

// What a truck really did. `missed` is the weighing that a power cut lost, if it has that many.
data Trip { is_first_truck: Bool, job: Job, rubble: Payload, stone: Payload, missed: Position? }

const tare = 12_000

fn Trip.crossings(self) -> List<(Stage, Weight)> {
  match @job {
    :dump => [(:arrival(:dump), tare + @rubble), (:departure, tare)]
    :collect => [(:arrival(:collect), tare), (:departure, tare + @stone)]
    :both => [(:arrival(:both), tare + @rubble), (:between, tare), (:departure, tare + @stone)]
  }
}

fn Trip.payloads(self) -> List<Int> {
  match @job {
    :dump => [@rubble]
    :collect => [@stone]
    :both => [@rubble, @stone]
  }
}

// The trips are further apart than the longest stay, which is what tells two broken ones apart.
test "the tickets show what was really carried on the trips that were fully weighed" (
  trips: List<Trip>,
) {
  var yard = Yard(4h), expected = List<(Int, Text, List<Int>)>(), weighings = 0
  for index, trip in trips {
    truck: Plate = if trip.is_first_truck { "A" } else { "B" }
    var crossings = trip.crossings()
    if trip.missed is some(position) and position < crossings.size {
      _ = crossings.remove(position)
    } else {
      expected.push((expected.size + 1, truck, trip.payloads()))
    }

    for (stage, kg) in crossings { _ = yard.cross(truck, stage, kg, after: 5h * index) }
    weighings += crossings.size
  }

  expect yard.ticketed() == expected

  kept = yard.inside.values()
    + yard.held.map(held => held.visit)
    + yard.pending_tickets.map(ticket => ticket.visit)
  expect kept.sum(visit => visit.weighings.size) == weighings
}

test "outages hold a visit only if they span more than the round trip" {
  var yard = Yard(4h)
  _ = yard.cross("A", :arrival(:dump), 30_000)
  span = each(30m, 30m + 1ms)
  _ = yard.note_watched(Moment.epoch() + 29m + 50s, ends_outage: true, round_trip: 30m)
  _ = yard.note_watched(Moment.epoch() + span, ends_outage: true, round_trip: 30m)
  expect (yard.cross("A", :departure, 12_000, after: 31m) is :held(:in_doubt)) == (span > 30m)
}

test "a short outage asks for a save only if it changes a visit" {
  var yard = Yard(4h)
  _ = yard.cross("A", :arrival(:dump), 30_000)
  expect yard.note_watched(Moment.epoch() + 3s, ends_outage: true, round_trip: 30m)
  expect not yard.note_watched(Moment.epoch() + 6s, ends_outage: true, round_trip: 30m)
}

test "weighings keep their order whatever the clock says, and a visit knows which one cut it short" {
  var yard = Yard(4h)
  _ = yard.cross("A", :arrival(:dump), 30_000, after: 20m)
  _ = yard.cross("B", :departure, 12_000, after: 10m)
  _ = yard.cross("A", :arrival(:dump), 25_000)
  expect yard.held is [departed, cut_short]
    and cut_short.visit.weighings[0].place() < departed.visit.weighings[0].place()
    and cut_short.cut_short_by == 3
    and departed.cut_short_by is none
}

test "a yard that's never empty keeps traces only from its oldest listed visit on" {
  var yard = Yard(4h)
  _ = yard.cross("T0", :arrival(:dump), 30_000)
  for number in 1..=100 {
    _ = yard.cross("T{number}", :arrival(:dump), 30_000)
    if number % 2 == 0 {
      expect yard.cross("T{number - 1}", :departure, 12_000) is :ticketed(_)
      expect yard.traces.map(trace => trace.truck) == ["T{number - 1}"]
    } else {
      expect yard.settle(number, "left unweighed", Moment.epoch())
      expect yard.traces.is_empty()
    }
  }
}

test "a visit that's left on the list keeps one trace of each later truck" {
  var yard = Yard(4h)
  _ = yard.cross("A", :arrival(:dump), 30_000)
  for _ in 0..100 {
    _ = yard.cross("B", :arrival(:dump), 30_000)
    _ = yard.cross("B", :departure, 12_000)
  }

  expect yard.traces.size == 1
  expect yard.settle(1, "left unweighed", Moment.epoch()) and yard.traces.is_empty()
}

fn Yard.fix(
  edit self,
  take visits: List<Int>,
  truck: Plate? = none,
  job: Job? = none,
) -> Corrected {
  @correct(Change { visits, note: "checked", truck, job }, Moment.epoch(), 30m)
}

fn Corrected.problem(self) -> Problem? {
  if self is :held(held, _) { held.problem } else { none }
}

test "a correction takes just its own visits off the lists, and a refusal takes none" {
  var yard = Yard(4h)
  _ = yard.cross("A", :arrival(:dump), 30_000)
  _ = yard.cross("B", :arrival(:dump), 28_000)
  _ = yard.cross("C", :departure, 12_000)
  _ = yard.cross("D", :departure, 12_000)
  before = yard
  expect yard.fix([1, 3, 3], "A") fails :named_twice(3)
  expect yard.fix([1, 5], "A") fails :not_listed(5)
  expect yard.fix([1, 3], "B") fails :weighed_between("B")
  expect yard.fix([2, 3], "A") fails :still_open("A", 1)
  expect yard == before

  expect yard.fix([3, 1], "A") is :ticketed(_)
  expect yard.ticketed() == [(1, "A", [18_000])]
  expect yard.listed().map(visit => visit.number) == [4, 2]
}

test "a corrected visit stands in another's way under its new plate, listed or closed" {
  var yard = Yard(4h)
  _ = yard.cross("A", :arrival(:dump), 30_000)
  _ = yard.cross("B", :arrival(:both), 28_000)
  _ = yard.cross("B", :departure, 11_000)
  _ = yard.cross("C", :departure, 12_000)
  expect yard.fix([2], "D", :dump).problem() == :may_lack_middle
  match each(0..3) {
    0 => expect yard.approve(2) is not none
    1 => expect yard.settle(2, "paid", Moment.epoch())
    else => {}
  }

  expect yard.fix([1, 3], "D") fails :weighed_between("D")
  expect yard.fix([1, 3], "B") is :ticketed(_)
}

test "an open visit from before stops a correction until it's settled" {
  var yard = Yard(4h)
  _ = yard.cross("A", :arrival(:dump), 30_000)
  _ = yard.cross("B", :arrival(:dump), 28_000, after: 5h)
  _ = yard.cross("C", :departure, 12_000, after: 5h)
  expect yard.fix([2, 3], "A") fails :still_open("A", 1)
  expect yard.settle(1, "left unweighed", Moment.epoch())
  expect yard.fix([2, 3], "A") is :ticketed(_)
}

test "a truck that has since come back keeps its new visit, and the old one is ticketed" {
  var yard = Yard(4h)
  _ = yard.cross("A", :arrival(:dump), 30_000)
  _ = yard.cross("B", :departure, 12_000)
  _ = yard.cross("A", :arrival(:dump), 25_000)
  expect yard.fix([1, 2], "A") is :ticketed(_)
  _ = yard.cross("A", :departure, 12_000)
  expect yard.ticketed() == [(1, "A", [18_000]), (2, "A", [13_000])]
}

test "a correction holds a visit that's longer than the longest stay, either way" {
  var yard = Yard(4h)
  stay = each(4h, 4h + 1ms)
  _ = yard.cross("A", :arrival(:dump), 30_000)
  _ = yard.cross("B", :departure, 12_000, after: stay * each(1, -1))
  expect yard.fix([1, 2], "A").problem() == if stay > 4h { :may_be_two_trips } else { none }
}

test "raising the longest stay doesn't get a visit that it split ticketed" {
  var yard = Yard(1h)
  _ = yard.cross("A", :arrival(:dump), 30_000)
  _ = yard.cross("A", :departure, 12_000, after: 2h)
  yard.max_stay = 4h
  expect yard.fix([1, 2]).problem() == :may_be_two_trips
  expect yard.fix([1], "B").problem() == :may_be_two_trips
  expect yard.approve(1) is not none and yard.ticketed() == [(1, "B", [18_000])]
}

test "a doubt from after the truck left holds its correction, and outranks a changed job" {
  var yard = Yard(4h)
  _ = yard.cross("A", :arrival(each(Job.dump, Job.both)), 30_000)
  _ = yard.cross("B", :departure, 12_000)
  if each(true, false) {
    _ = yard.note_watched(Moment.epoch() + 31m, ends_outage: true, round_trip: 30m)
  } else {
    yard.note_start(Moment.epoch() - 1s, 30m)
  }

  expect yard.fix([1, 2], "A", :dump).problem() == :may_be_two_trips
}

test "a second correction doesn't ticket a visit whose job was changed from both" {
  var yard = Yard(4h)
  _ = yard.cross("A", :arrival(:both), 30_000)
  _ = yard.cross("A", :departure, 12_000)
  expect yard.fix([1], job: :dump).problem() == :may_lack_middle
  expect yard.fix([1], "B").problem() == :may_lack_middle
  expect yard.approve(1) is not none and yard.ticketed() == [(1, "B", [18_000])]
}

test "a held correction that's then given its middle weighing still waits for approval" {
  var yard = Yard(4h)
  _ = yard.cross("A", :arrival(:both), 30_000)
  _ = yard.cross("B", :between, 10_000)
  _ = yard.cross("C", :departure, 12_000)
  expect yard.fix([1, 3], "A", :dump).problem() == :may_lack_middle
  expect yard.fix([1, 2], "A", :both).problem() == :may_lack_middle
  expect yard.approve(1)?.visit.audit is some(audit)
    and audit.originals.map(original => original.number) == [1, 2, 3]
    and audit.corrections.size == 2
  expect yard.ticketed() == [(1, "A", [20_000, 2000])]
}

test "an open visit can't take the plate of another, whether that's older, newer or overdue" {
  var yard = Yard(4h)
  _ = yard.cross("A", :arrival(:dump), 30_000, after: -5h)
  _ = yard.cross("B", :arrival(:dump), 28_000)
  _ = yard.cross("C", :between, 12_000)
  before = yard
  expect yard.fix([2], "A") fails :plate_in_use("A", 1)
  expect yard.fix([3], "B") fails :plate_in_use("B", 2)
  expect yard.fix([2], "C") fails :plate_in_use("C", 3)
  expect yard == before
}

test "an open visit can't take a plate that has been weighed since it began, but can one from before" {
  var yard = Yard(4h)
  _ = yard.cross("A", :arrival(:both), 30_000)
  ending = each("held", "settled", "ticketed")
  if ending == "ticketed" { _ = yard.cross("B", :arrival(:dump), 28_000) }
  _ = yard.cross("B", :departure, 12_000)
  if ending == "settled" { expect yard.settle(2, "paid", Moment.epoch()) }
  if each(false, true) { _ = yard.cross("A", :between, 11_000) }
  expect yard.fix([1], "B") fails :weighed_since("B")

  _ = yard.cross("C", :arrival(:dump), 25_000)
  expect yard.fix([3], "B") is :in_yard(_, "C")
}

test "two swapped plates are put right by way of a spare one" {
  var yard = Yard(4h)
  _ = yard.cross("B", :arrival(:dump), 30_000)
  _ = yard.cross("A", :arrival(:dump), 25_000)
  _ = yard.fix([1], "SPARE")
  _ = yard.fix([2], "B")
  _ = yard.fix([1], "A")
  _ = yard.cross("A", :departure, 12_000)
  _ = yard.cross("B", :departure, 10_000)
  expect yard.ticketed() == [(1, "A", [18_000]), (2, "B", [15_000])]
}

test "a new plate doesn't reopen a visit that's overdue, either way, or was cut short" {
  var yard = Yard(4h)
  stay = each(4h, 4h + 1ms)
  _ = yard.cross("A", :arrival(:dump), 30_000, after: stay * each(1, -1))
  if stay > 4h {
    expect yard.fix([1], "C") fails :no_ticket(:no_departure)
  } else {
    expect yard.fix([1], "C") is :in_yard(_, "A")
  }

  _ = yard.cross("B", :arrival(:dump), 30_000)
  _ = yard.cross("B", :arrival(:dump), 25_000)
  expect yard.fix([2], "D") fails :no_ticket(:no_departure)
  expect yard.fix([3], "D") is :in_yard(_, "B")
  expect yard.held.map(held => held.visit.number) == [2]
}
