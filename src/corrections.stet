// How the attendant's correction makes one finished visit out of one or more others, or gives an
// open visit another plate.
import ./visits {
  Audit, Correction, Job, Load, Mention, Original, Place, Plate, Problem, Visit, Weighing,
}

pub type VisitNumbers = List<Int> where it.size > 0

// What the attendant asks for.
pub data Change { visits: VisitNumbers, note: Text, truck: Plate? = none, job: Job? = none }

// A visit that a change names. Only a held one has a problem, or can have been cut short.
pub data Part { visit: Visit, problem: Problem? = none, cut_short_by: Int? = none }

pub type Refusal =
  | not_listed(visit: Int)
  | named_twice(visit: Int)
  | plates_differ
  | changes_nothing
  | out_of_order
  | no_ticket(Problem)
  | still_open(Plate, visit: Int)
  | weighed_between(Plate)
  | plate_in_use(Plate, visit: Int)
  | weighed_since(Plate)

// All that a correction has to keep of a weighing.
spec fn without_job(weighing: Weighing) -> Weighing {
  if weighing.stage is :arrival(_) {
    Weighing { ..weighing, stage: :arrival(:dump) }
  } else {
    weighing
  }
}

// Whether the visit has each of the parts' weighings once, and no others.
pub spec fn has_weighings_of(joined: Visit, parts: [Visit]) -> Bool {
  is_permutation(
    joined.weighings.map(weighing => without_job(weighing)),
    parts.flat_map(part => part.weighings).map(weighing => without_job(weighing)),
  )
}

fn in_recorded_order(parts: [Visit]) -> List<Weighing> {
  claim is_permutation(result, parts.flat_map(part => part.weighings))
  claim every weighing in result {
    any part in parts { part.weighings.has(weighing) }
  }

  // One visit's order is known, even if an earlier release recorded it as the clock went back.
  if parts is [only] { return only.weighings }
  parts.flat_map(part => part.weighings).sorted_by(weighing => weighing.place())
}

fn audit_so_far(visit: Visit) -> Audit {
  original = Original { number: visit.number, truck: visit.truck, job: visit.job() }
  visit.audit else Audit { originals: [original], corrections: [] }
}

fn audit_after(parts: [Visit], latest: Correction) -> Audit {
  claim every part in parts { result.covers(part, latest) }

  audits = parts.sorted_by(part => part.number).map(part => audit_so_far(part))
  originals = audits.flat_map(audit => audit.originals).sorted_by(original => original.number)
  corrections = audits.flat_map(audit => audit.corrections) + [latest]
  prove every audit in audits {
    every original in audit.originals { originals.has(original) }
  }

  Audit { originals, corrections }
}

// The visit goes on, so it keeps its outages as well as its weighings.
pub fn with_plate(open: Visit, truck: Plate, correction: Correction) -> Visit {
  claim result == Visit { ..open, truck, audit: result.audit }
  claim result.has_record_of(open, correction)
  claim every mention: Mention {
    if open.keeps(mention) { result.keeps(mention) }
  }

  Visit { ..open, truck, audit: audit_after([open], correction) }
}

// Returns the corrected visit and its loads, or fails with a Refusal.
pub fn join(parts: [Visit], change: Change, now: Moment) -> (Visit, List<Load>) {
  claim if succeeds { has_weighings_of(result.0, parts) }
  claim if succeeds {
    every place: Place {
      if result.0.has_weighing(place) {
        any part in parts { part.has_weighing(place) }
      }
    }
  }

  claim if succeeds and parts.size > 1 {
    every i in 1..result.0.weighings.size {
      result.0.weighings[i - 1].place() <= result.0.weighings[i].place()
    }
  }

  claim if succeeds {
    (any part in parts { part.number == result.0.number }) and every part in parts {
      result.0.number <= part.number and result.0.truck == (change.truck else part.truck)
    }
  }

  claim if succeeds {
    every part in parts {
      result.0.has_record_of(part, Correction { at: now, note: change.note })
    }
  }

  claim if succeeds {
    every mention: Mention {
      if every part in parts { part.keeps(mention) } { result.0.keeps(mention) }
    }
  }

  claim if succeeds and change.job is some(job) { result.0.weighings[0].stage == :arrival(job) }
  claim if succeeds {
    result.0.is_in_doubt == any part in parts { part.is_in_doubt }
  }

  claim if succeeds {
    visits.can_be_ticketed(result.0.weighings)
      and visits.are_differences(result.1, result.0.weighings)
  }

  lowest = parts.min_by(part => part.number) else panic("a change names at least one visit")
  if change.truck is none and parts.any(part => part.truck != lowest.truck) {
    fail Refusal.plates_differ
  }

  truck = change.truck else lowest.truck
  var weighings = in_recorded_order(parts)
  spec recorded = weighings
  if change.job is some(job) and weighings[0].stage is :arrival(_) {
    weighings[0].stage = :arrival(job)
  }

  prove every i, weighing in weighings { weighing.place() == recorded[i].place() }

  if truck == lowest.truck and weighings == lowest.weighings { fail Refusal.changes_nothing }
  if weighings[1..].any(weighing => weighing.stage is :arrival(_))
      or weighings[..weighings.size - 1].any(weighing => weighing.stage is :departure) {
    fail Refusal.out_of_order
  }

  joined = Visit {
    number: lowest.number,
    truck,
    weighings,
    is_in_doubt: parts.any(part => part.is_in_doubt),
    first_outage: :not_yet,
    audit: audit_after(parts, Correction { at: now, note: change.note }),
  }

  loads = joined.loads() catch problem { fail Refusal.no_ticket(problem) }
  (joined, loads)
}

// Outages only count against an open visit. So they show that a truck stayed only if the visit that
// it arrived on was still open at its last weighing.
fn had_ended_before(part: Part, weighing: Weighing) -> Bool {
  part.cut_short_by is some(ended) and weighing.number is some(number) and ended <= number
}

// Whether the part gives no sign of a second trip before that weighing, and awaits no approval.
pub spec fn is_beyond_doubt(part: Part, last: Weighing) -> Bool {
  not part.visit.is_in_doubt
    and not (part.problem is some(problem) and problem.awaits_approval())
    and if part.cut_short_by is some(ended) and last.number is some(number) { ended > number }
}

pub spec fn can_skip_approval(
  parts: [Part],
  joined: Visit,
  max_stay: Duration,
  round_trip: Duration,
) -> Bool {
  (first, last) = (joined.weighings[0], joined.last_weighing())
  (last.at.micros() - first.at.micros()).abs() <= max_stay.micros() and every part in parts {
    began = part.visit.weighings[0]
    is_beyond_doubt(part, last)
      and (parts.size == 1 or began.number is not none)
      and not part.visit.may_hide_round_trip(round_trip)
      and if began.stage is :arrival(:both) { first.stage is :arrival(:both) }
  }
}

// Returns none if the visit that was joined from these parts can be ticketed at once.
pub fn reason_to_hold(
  parts: [Part],
  joined: Visit,
  max_stay: Duration,
  round_trip: Duration,
) -> Problem? {
  claim result is none or result == :may_be_two_trips or result == :may_lack_middle
  claim (result is none) == can_skip_approval(parts, joined, max_stay, round_trip)

  last = joined.last_weighing()
  if joined.is_overdue(last.at, max_stay) { return :may_be_two_trips }

  // The releases from before `correct` didn't note which weighing cut a visit short. So there's no
  // telling whether one of their visits had ended before another's weighing.
  if parts.size > 1 and parts.any(part => part.visit.weighings[0].predates_corrections()) {
    return :may_be_two_trips
  }

  for part in parts {
    if part.visit.is_in_doubt
        or part.problem is some(:in_doubt | :may_be_two_trips)
        or had_ended_before(part, last)
        or part.visit.may_hide_round_trip(round_trip) {
      return :may_be_two_trips
    }
  }

  for part in parts {
    if part.problem == :may_lack_middle or (part.visit.job() == :both and joined.job() != :both) {
      return :may_lack_middle
    }
  }

  none
}
