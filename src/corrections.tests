import json
import ./helpers { steady }
import ./scale { Weight }
import ./visits { Stage }
import ./yard { Yard }

// Each weighing is given with its number. The clock goes back a minute from each to the next.
fn visit(number: Int, truck: Plate, steps: [(Int, Stage, Weight)]) -> Visit {
  weighings = steps.map(((order, stage, kg)) => Weighing {
    stage,
    kg,
    at: Moment.epoch() - 1m * order,
    number: order,
  })

  Visit { number, truck, weighings, first_outage: :not_yet }
}

fn Visit.from_before_corrections(take self) -> Visit {
  Visit { ..self, weighings: @weighings.map(weighing => Weighing { ..weighing, number: none }) }
}

fn corrected(parts: [Visit], truck: Plate? = none, job: Job? = none) -> Visit {
  change = Change { visits: parts.map(part => part.number), note: "checked", truck, job }
  join(parts, change, Moment.epoch()).0
}

test "a joined visit has the lowest number, and its weighings as they were recorded" {
  ends = visit(1, "AB12", [(1, :arrival(:both), 30_000), (3, :departure, 28_000)])
  middle = visit(2, "AB21", [(2, :between, 12_000)])
  parts = each([ends, middle], [middle, ends])
  expect corrected(parts) fails :plates_differ

  joined = corrected(parts, "AB21")
  expect joined.number == 1 and joined.truck == "AB21"
  expect joined.weighings == [ends.weighings[0], middle.weighings[0], ends.weighings[1]]
}

test "each correction is kept, and what each visit was first recorded as" {
  arrived = visit(1, "A", [(1, :arrival(:collect), 30_000)])
  departed = visit(2, "B", [(2, :departure, 12_000)])
  twice = corrected([corrected([departed, arrived], "C", :dump)], "D")
  expect twice.job() == :dump
  expect twice.audit == Audit {
    originals: [
      Original { number: 1, truck: "A", job: :collect },
      Original { number: 2, truck: "B", job: none },
    ],
    corrections: List.filled(2, Correction { at: Moment.epoch(), note: "checked" }),
  }
}

test "joining visits keeps the corrections of each, however they're named" {
  arrived = visit(1, "A", [(1, :arrival(:both), 30_000)])
  reweighed = visit(2, "B", [(2, :between, 12_000)])
  parts = [
    with_plate(arrived, "D", Correction { at: Moment.epoch(), note: "first" }),
    with_plate(reweighed, "E", Correction { at: Moment.epoch(), note: "second" }),
    visit(3, "C", [(3, :departure, 28_000)]),
  ]

  joined = if each(true, false) { corrected(parts, "D") } else { corrected(parts.reversed(), "D") }
  expect joined.audit is some(audit)
    and audit.originals.map(original => original.truck) == ["A", "B", "C"]
    and audit.corrections.map(correction => correction.note) == ["first", "second", "checked"]
}

test "a correction has to change something" {
  whole = visit(1, "A", [(1, :arrival(:dump), 30_000), (2, :departure, 12_000)])
  expect corrected([whole], each(none, "A"), each(none, Job.dump)) fails :changes_nothing
}

test "the result has to be a whole visit, in order, with loads that go the right way" {
  arrived = visit(1, "A", [(2, :arrival(:dump), 30_000)])
  expect corrected([arrived], "B") fails :no_ticket(:no_departure)
  expect corrected([visit(1, "A", [(1, :departure, 12_000)])], "B", :dump) fails :no_ticket(
    :no_arrival
  )
  expect corrected([arrived, visit(2, "A", [(1, :departure, 12_000)])]) fails :out_of_order
  expect corrected([arrived, visit(2, "A", [(3, :arrival(:dump), 12_000)])]) fails :out_of_order
  expect corrected([
    arrived,
    visit(2, "A", [(3, :departure, each(30_000, 30_001))]),
  ]) fails :no_ticket(:no_load(:rubble))
  expect corrected(
    [arrived, visit(2, "A", [(3, :departure, 12_000)])],
    job: :both,
  ) fails :no_ticket(:no_middle_weighing)
  expect corrected([
    arrived,
    visit(2, "A", [(3, :between, 12_000), (4, :departure, 20_000)]),
  ]) fails :no_ticket(:extra_weighing)
}

test "an earlier release's weighings are joined by their times, and before any later one" {
  arrived = visit(1, "A", [(1, :arrival(:dump), 30_000)]).from_before_corrections()
  departed = visit(2, "A", [(2, :departure, 12_000)])
  expect corrected([departed, arrived]).weighings == arrived.weighings + departed.weighings
  expect corrected([arrived, departed.from_before_corrections()]) fails :out_of_order

  whole =
    visit(1, "A", [(1, :arrival(:dump), 30_000), (2, :departure, 12_000)]).from_before_corrections()
  expect corrected([whole], "B").weighings == whole.weighings
}

// What follows is a slow model of a correction, which forgets no visit.
type State = open | held | closed

// `weighings` are positions in the model's log, and `ended` is how many it had as the visit ended.
type ModelVisit {
  number: Int,
  truck: Plate,
  job: Job?,
  weighings: List<Int>,
  state: State = :open,
  ended: Int? = none,
  is_in_doubt: Bool = false,
  awaits: Problem? = none,
  typed: List<(Int, Plate)>,
  notes: List<Text> = [],
}

type Model { log: List<Weighing> = [], visits: List<ModelVisit> = [] }

fn Model.listed(self) -> List<Int> {
  @visits.filter(visit => visit.state is not :closed).map(visit => visit.number).sorted()
}

fn Model.weigh(edit self, truck: Plate, weighing: Weighing, number: Int) {
  for edit visit in @visits {
    if visit.state is :open and visit.truck == truck and visit.number != number {
      (visit.state, visit.ended) = (:held, @log.size)
    }
  }

  if not @visits.any(visit => visit.number == number) {
    job: Job? = if weighing.stage is :arrival(job) { job } else { none }
    @visits.push(ModelVisit { number, truck, job, weighings: [], typed: [(number, truck)] })
  }

  edit visit = @visits.first_where(visit => visit.number == number) else panic("it was just added")
  visit.weighings.push(@log.size)
  @log.push(weighing)
  if weighing.stage is :departure { (visit.state, visit.ended) = (:held, @log.size) }
}

fn Model.is_whole(self, weighings: [Int], job: Job?) -> Bool {
  all = weighings.map(at => @log[at])
  if all[0].stage is not :arrival(_) or all[all.size - 1].stage is not :departure { return false }
  match all {
    [a, b] => (job == :dump and b.kg < a.kg) or (job == :collect and b.kg > a.kg)
    [a, b, c] => job == :both and b.stage is :between and b.kg < a.kg and b.kg < c.kg
    else => false
  }
}

// Returns none for a refusal.
fn Model.with_plate(self, open: ModelVisit, truck: Plate, note: Str, now: Moment) -> ModelVisit? {
  first = open.weighings[0]
  if (now - @log[first].at).abs() > 4h { return none }
  for other in @visits.filter(visit => visit.truck == truck) {
    if other.state is :open or other.weighings.any(at => at > first) { return none }
  }

  ModelVisit { ..open, truck, notes: open.notes + [note] }
}

// Returns none for a refusal.
fn Model.corrected(self, change: Change, now: Moment) -> ModelVisit? {
  named = @visits.filter(visit => change.visits.has(visit.number))
  truck = change.truck else named[0].truck
  if change.truck is none and named.any(visit => visit.truck != truck) { return none }

  weighings = named.flat_map(visit => visit.weighings).sorted()
  (first, last) = (weighings[0], weighings[weighings.size - 1])
  old_job = named.first_where(visit => visit.weighings.has(first))?.job
  job = change.job else old_job
  if named.size == 1 and truck == named[0].truck and job == old_job { return none }
  if named is [only] and only.state is :open and change.job is none {
    return @with_plate(only, truck, change.note, now)
  }

  if not @is_whole(weighings, job) { return none }

  for other in @visits {
    if other.truck != truck or change.visits.has(other.number) { continue }
    if other.state is :open and other.weighings[0] < first { return none }
    if other.weighings.any(at => first < at < last) { return none }
  }

  may_be_two = (@log[last].at - @log[first].at).abs() > 4h
    or named.any(visit => visit.is_in_doubt or visit.awaits == :may_be_two_trips)
    or named.any(visit => visit.ended is some(ended) and ended <= last)
  awaits: Problem? = if may_be_two {
    :may_be_two_trips
  } else if old_job == :both and job != :both {
    :may_lack_middle
  } else {
    named.filter_map(visit => visit.awaits).first()
  }

  number = try change.visits.min()
  state: State = if awaits is none { :closed } else { :held }
  typed = named.flat_map(visit => visit.typed)
  notes = named.flat_map(visit => visit.notes) + [change.note]
  ModelVisit { number, truck, job, weighings, state, ended: last + 1, awaits, typed, notes }
}

fn Model.close(edit self, number: Int) {
  for edit visit in @visits {
    if visit.number == number { visit.state = :closed }
  }
}

fn Model.doubt_open_visits(edit self) {
  for edit visit in @visits {
    if visit.state is :open { visit.is_in_doubt = true }
  }
}

// Every way to correct up to three of those visits.
fn changes_to(numbers: [Int], note: Str) -> List<Change> {
  var groups: List<List<Int>> = [[]], changes = List<Change>()
  for number in numbers {
    groups += groups.filter(group => group.size < 3).map(group => [number] + group)
  }

  trucks: [Plate?] = [none, "A", "B", "C"]
  jobs: [Job?] = [none, :dump, :collect, :both]
  for visits in groups[1..] {
    for truck in trucks {
      for job in jobs { changes.push(Change { visits, note, truck, job }) }
    }
  }

  changes
}

type Twins { yard: Yard, model: Model = Model {}, now: Moment = Moment.epoch() }

fn Twins.weigh(edit self, truck: Plate, stage: Stage, kg: Weight) {
  @now += 1s
  :recorded(receipt) = @yard.weigh(truck, stage, steady(kg), @now, 30m) else panic("not recorded")
  _ = @yard.watch(:long_empty)
  @model.weigh(truck, Weighing { stage, kg, at: @now }, receipt.visit)
  if receipt.outcome is :ticketed(_) { @model.close(receipt.visit) }
}

// Tries every correction on a copy of the yard, and then makes one of those that work.
fn Twins.correct(edit self, choice: u8) {
  var possible = List<(Change, ModelVisit)>()
  for change in changes_to(@model.listed().last_items(5), "note {choice}") {
    var draft = copy @yard
    expected = @model.corrected(change, @now) else {
      expect draft.correct(change, @now, 30m) fails _
      expect draft == @yard
      continue
    }

    match draft.correct(change, @now, 30m) {
      :ticketed(_) => expect expected.awaits is none and expected.state is :closed
      :held(held, _) => expect expected.awaits == held.problem
      :in_yard(_, _) => expect expected.state is :open
    }

    possible.push((change, expected))
  }

  if possible.is_empty() { return }
  (change, expected) = possible[Int(choice) % possible.size]
  _ = @yard.correct(change, @now, 30m)
  @model.visits.retain(visit => not change.visits.has(visit.number))
  @model.visits.push(expected)
}

fn Twins.all_visits(self) -> List<Visit> {
  @yard.inside.values()
    + @yard.held.map(held => held.visit)
    + @yard.pending_tickets.map(ticket => ticket.visit)
    + @yard.pending_settlements.map(settlement => settlement.visit)
}

// Each weighing is in just the visit that the model has it in, whether that's listed or filed.
fn Twins.compare(self) {
  listed = @yard.inside.values() + @yard.held.map(held => held.visit)
  expect listed.map(visit => visit.number).sorted() == @model.listed()

  all = @all_visits()
  expect all.size == @model.visits.size
  for expected in @model.visits {
    expect all.first_where(visit => visit.number == expected.number) is some(visit)
      and visit.truck == expected.truck
      and visit.weighings == expected.weighings.map(at => {
        weighing = Weighing { ..@model.log[at], number: at + 1 }
        if weighing.stage is :arrival(_) and expected.job is some(job) {
          Weighing { ..weighing, stage: :arrival(job) }
        } else {
          weighing
        }
      })
  }
}

// Each visit that was corrected has all its notes, and the plates that were first typed.
fn Twins.compare_audits(self) {
  for visit in @all_visits() {
    expected = @model.visits.first_where(other => other.number == visit.number) else panic("lost")
    expect (visit.audit is none) == expected.notes.is_empty()
    audit = visit.audit else continue
    expect audit.originals.map(first => (first.number, first.truck)) == expected.typed.sorted()
    expect audit.corrections.map(correction => correction.note).sorted() == expected.notes.sorted()
  }
}

type Truck = a | b | c
fn Truck.plate(self) -> Plate { Plate.of(@name.upper_ascii()) else panic("it's one letter") }

type Step =
  | arrive(Truck, Job)
  | reweigh(Truck)
  | depart(Truck, is_loaded: Bool)
  | correct(choice: u8)
  | approve(choice: u8)
  | settle(choice: u8)
  | upset(Upset)

type Upset = long_outage | slow_start | set_back | long_stay

fn Twins.play(edit self, step: Step) {
  match step {
    :arrive(truck, job) => @weigh(truck.plate(), :arrival(job), 20_000)
    :reweigh(truck) => @weigh(truck.plate(), :between, 10_000)
    :depart(truck, is_loaded) =>
      @weigh(truck.plate(), :departure, if is_loaded { 30_000 } else { 12_000 })
    :correct(choice) => @correct(choice)
    :approve(choice) | :settle(choice) => {
      listed = @model.listed()
      if listed.is_empty() { return }
      number = listed[Int(choice) % listed.size]
      is_closed = if step is :approve(_) {
        @yard.approve(number) is not none
      } else {
        @yard.settle(number, "paid", @now)
      }

      expect is_closed or @model.visits.all(visit => visit.number != number or visit.awaits is none)
      if is_closed { @model.close(number) }
    }
    :upset(:long_outage) => {
      @now += 31m
      _ = @yard.note_watched(@now, true, 30m)
      @model.doubt_open_visits()
    }
    :upset(:slow_start) => {
      @now = @yard.outage_start() - 10m
      @yard.note_start(@now, 30m)
      @model.doubt_open_visits()
    }
    :upset(:set_back) => {
      @now -= 10m
      @yard.note_setback(10m)
    }
    :upset(:long_stay) => for _ in 0..241 {
      @now += 1m
      _ = @yard.note_watched(@now, false, 24h)
    }
  }
}

type Steps = List<Step> where 8 <= it.size <= 24

test "every correction agrees with a model that forgets nothing" (steps: Steps) {
  set_time_limit(120s)
  var twins = Twins { yard: Yard(4h) }
  for step in steps + [Step.correct(0)] {
    twins.play(step)
    twins.compare()
    twins.compare_audits()
  }

  expect json.decode_saved<Yard>(json.encode(twins.yard)) == twins.yard
}
