// One truck's time in the yard, and the loads that its weighings show.
import json { Json }
import ./scale { Weight }

// A number plate or a tag, in capitals.
pub type Plate = Text
  where 1 <= it.size <= 32 and it.bytes.all(c => c is 'A'..='Z' | '0'..='9' | '-')

// What a truck came for: to dump rubble, to collect stone, or one and then the other.
pub type Job = dump | collect | both

// A truck is weighed :between dumping and loading.
pub type Stage = arrival(Job) | between | departure

// The yard numbers its weighings from 1, since the clock may go back.
pub data Weighing { stage: Stage, kg: Weight, at: Moment, number: Int? = none }

// The releases from before `correct` didn't number their weighings.
pub fn Weighing.predates_corrections(self) -> Bool { @number is none }

// Where a weighing comes in the order of recording. Those with no number are given 0, so they come
// first, and only their times tell their order.
pub data Place { number: Int, at: Moment }

Place is Ordered

// yard.json has it as a pair.
pub Place is StandIn {
  fn stand_in(self) -> (Int, Moment) { (@number, @at) }
  fn from_stand_in(take pair: (Int, Moment)) -> Place? { Place { number: pair.0, at: pair.1 } }
}

pub fn Weighing.place(self) -> Place { Place { number: @number else 0, at: @at } }

// When the first outage after a visit's last weighing began. The first release didn't keep this, so
// its visits are :from_first_release until the next weighing, outage or setback of the clock.
pub type FirstOutage = not_yet | began(Moment) | from_first_release

pub FirstOutage is Json { from_first_release as "unknown" }

// What a visit was first recorded as. It has no job if it had no arrival.
pub data Original { number: Int, truck: Plate, job: Job? }
pub data Correction { at: Moment, note: Text }

// The visits that a corrected one was made of, and the attendant's corrections. Those are in order,
// except that the ones from before visits were joined go visit by visit.
pub data Audit { originals: List<Original>, corrections: List<Correction> }

// A visit is in doubt if its truck may have left and come back unseen, and then only the
// attendant's approval tickets it. That's so if:
// - It had time to leave during one outage, and come back during the same or a later one.
// - It was open when the recorder started with a slow clock, which can't time the outage.
// - It was open at an upgrade from the first release, and `may_hide_round_trip`.
pub data Visit {
  number: Int,
  truck: Plate,
  weighings: List<Weighing>,
  is_in_doubt: Bool = false,
  first_outage: FirstOutage = :from_first_release,
  audit: Audit? = none,
} where weighings.size > 0

pub Visit is Json { is_in_doubt as "spans_outage" }

pub type Cargo = rubble | stone
pub data Load { cargo: Cargo, kg: Int }

// Why a visit needs the attendant.
pub type Problem =
  | no_arrival
  | no_middle_weighing
  | no_departure
  | extra_weighing
  | no_load(Cargo)
  | in_doubt
  | may_be_two_trips
  | may_lack_middle

pub Problem is Json { in_doubt as "long_outage" }

// Whether the visit is complete, and only needs the attendant to vouch for it.
pub fn Problem.awaits_approval(self) -> Bool {
  self is :in_doubt | :may_be_two_trips | :may_lack_middle
}

pub spec fn is_complete(weighings: [Weighing]) -> Bool {
  match weighings {
    [first, last] => first.stage is :arrival(:dump | :collect) and last.stage is :departure
    [first, middle, last] =>
      first.stage is :arrival(:both) and middle.stage is :between and last.stage is :departure
    else => false
  }
}

// Each load is the difference between one weighing and the next. Rubble makes a truck lighter, and
// stone makes it heavier.
pub spec fn are_differences(loads: [Load], weighings: [Weighing]) -> Bool {
  loads.size == weighings.size - 1 and every i, load in loads {
    load.kg > 0
      and weighings[i + 1].kg - weighings[i].kg
        == if load.cargo is :stone { load.kg } else { -load.kg }
  }
}

pub spec fn did_its_job(weighings: [Weighing]) -> Bool {
  match weighings {
    [first, last] => if first.stage is :arrival(:dump) {
      last.kg < first.kg
    } else {
      last.kg > first.kg
    }
    [first, middle, last] => middle.kg < first.kg and middle.kg < last.kg
    else => false
  }
}

pub spec fn can_be_ticketed(weighings: [Weighing]) -> Bool {
  is_complete(weighings) and did_its_job(weighings)
}

pub spec fn Visit.has_just_begun(self, weighing: Weighing) -> Bool {
  @weighings == [weighing] and not @is_in_doubt and @first_outage is :not_yet and @audit is none
}

// Whether this is the open visit with one more weighing. That keeps any doubt, but parts the
// outages before it from those after it.
pub spec fn Visit.continues(self, open: Visit, weighing: Weighing) -> Bool {
  @number == open.number
    and @truck == open.truck
    and @weighings == open.weighings + [weighing]
    and @is_in_doubt == open.is_in_doubt
    and @first_outage is :not_yet
    and @audit == open.audit
}

pub spec fn Visit.has_weighing(self, place: Place) -> Bool {
  any weighing in @weighings { weighing.place() == place }
}

// What has to stay on the record of whichever visit has that weighing. Only proofs use this.
pub data Mention { weighing: Place, original: Original, correction: Correction }

pub spec fn Visit.keeps(self, mention: Mention) -> Bool {
  if @has_weighing(mention.weighing) {
    @audit is some(audit)
      and audit.originals.has(mention.original)
      and audit.corrections.has(mention.correction)
  }
}

// Whether this has all of the part's record, from what it was first recorded as to that correction.
pub spec fn Audit.covers(self, part: Visit, latest: Correction) -> Bool {
  opaque
  @corrections.has(latest) and match part.audit {
    some(earlier) => (every original in earlier.originals { @originals.has(original) })
      and every correction in earlier.corrections { @corrections.has(correction) }
    none => @originals.has(Original { number: part.number, truck: part.truck, job: part.job() })
  }
}

pub spec fn Visit.has_record_of(self, part: Visit, latest: Correction) -> Bool {
  @audit is some(audit) and audit.covers(part, latest)
}

pub fn Visit.last_weighing(self) -> Weighing { @weighings[@weighings.size - 1] }

pub fn Visit.job(self) -> Job? {
  if @weighings[0].stage is :arrival(job) { job } else { none }
}

fn Job.cargoes(self) -> List<Cargo> {
  match self {
    :dump => [:rubble]
    :collect => [:stone]
    :both => [:rubble, :stone]
  }
}

// Returns the loads of a visit that has ended, or fails with the reason that it can't be ticketed.
pub fn Visit.loads(self) -> List<Load> {
  claim succeeds == can_be_ticketed(@weighings)
  claim if succeeds { are_differences(result, @weighings) }

  :arrival(job) = @weighings[0].stage else fail Problem.no_arrival
  last = @weighings.size - 1
  if @weighings[last].stage is not :departure { fail Problem.no_departure }

  cargoes = job.cargoes()
  if last > cargoes.size { fail Problem.extra_weighing }
  if job is :both and @weighings[1].stage is not :between { fail Problem.no_middle_weighing }

  var loads = List<Load>()
  for i, cargo in cargoes {
    loads.push(load_between(@weighings[i], @weighings[i + 1], cargo))
  }

  loads
}

fn load_between(before: Weighing, after: Weighing, cargo: Cargo) -> Load {
  kg = match cargo {
    :rubble => before.kg - after.kg
    :stone => after.kg - before.kg
  }

  if kg <= 0 { fail Problem.no_load(cargo) }
  Load { cargo, kg }
}

// Whether the truck could have left unseen by that time, and not have been weighed since.
pub spec fn Visit.could_have_left_by(self, at: Moment) -> Bool {
  match @first_outage {
    :not_yet => false
    :began(start) => start <= at
    :from_first_release => @weighings[@weighings.size - 1].at <= at
  }
}

// The first release kept no record of outages, so any time between two weighings may have been one.
pub fn Visit.may_hide_round_trip(self, round_trip: Duration) -> Bool {
  claim result
    == (@first_outage is :from_first_release and any i in 1..@weighings.size {
      (@weighings[i].at.micros() - @weighings[i - 1].at.micros()).abs() > round_trip.micros()
    })

  @first_outage is :from_first_release
    and any i in 1..@weighings.size { (@weighings[i].at - @weighings[i - 1].at).abs() > round_trip }
}

// Returns the visit as it stands after an outage from `start` to `end`.
pub fn Visit.after_outage(take self, start: Moment, end: Moment, round_trip: Duration) -> Visit {
  claim result.number == @number and result.truck == @truck and result.weighings == @weighings
  claim result.audit == @audit

  // No chance to leave is forgotten, and none is made up.
  claim every at: Moment {
    result.could_have_left_by(at) == (start <= at or @could_have_left_by(at))
  }

  // However long ago the truck left, it can't come back from a round trip without being doubted.
  claim every left: Moment {
    if result.could_have_left_by(left) and end - left > round_trip { result.is_in_doubt }
  }

  // Nothing else puts the visit in doubt, and a doubt stays.
  claim result.first_outage is :began(first)
    and result.is_in_doubt == (@is_in_doubt or end - first > round_trip)

  // The earlier outage may have the later time, if the clock has been set back.
  first = match @first_outage {
    :not_yet => start
    :began(earlier) => min(earlier, start)
    :from_first_release => min(@weighings[@weighings.size - 1].at, start)
  }

  is_in_doubt = @is_in_doubt or end - first > round_trip
  Visit { ..self, is_in_doubt, first_outage: :began(first) }
}

// Returns the visit as it stands after the clock has been set back.
pub fn Visit.after_setback(take self, setback: Duration) -> Visit {
  claim result == Visit { ..self, first_outage: result.first_outage }

  // Each chance to leave is as long ago as it was.
  claim every at: Moment {
    if @could_have_left_by(at) { result.could_have_left_by(at - setback) }
  }

  claim if @first_outage is :not_yet { result == self }
  claim if @first_outage is :began(start) { result.first_outage == :began(start - setback) }

  first = match @first_outage {
    :not_yet => return self
    :began(start) => start
    :from_first_release => @weighings[@weighings.size - 1].at
  }

  Visit { ..self, first_outage: :began(first - setback) }
}

// After `max_stay` the truck has probably left unweighed, so its next weighing may belong to
// another visit. A clock that a power cut has set far back leaves the same doubt.
pub fn Visit.is_overdue(self, now: Moment, max_stay: Duration) -> Bool {
  claim result == ((now.micros() - @weighings[0].at.micros()).abs() > max_stay.micros())

  began = @weighings[0].at
  now - began > max_stay or began - now > max_stay
}
