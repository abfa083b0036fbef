// How the attendant's correction makes one finished visit out of one or more others.
import ./visits { Audit, Correction, Job, Original, Plate, Problem, Visit, Weighing }

pub type VisitNumbers = List<Int> where it.size > 0

// What the attendant asks for.
pub data Change { visits: VisitNumbers, note: Text, truck: Plate? = none, job: Job? = none }

pub type Refusal = plates_differ | changes_nothing | out_of_order | no_ticket(Problem)

fn in_recorded_order(parts: [Visit]) -> List<Weighing> {
  // One visit's order is known, even if an earlier release recorded it as the clock went back.
  if parts is [only] { return only.weighings }
  parts.flat_map(part => part.weighings).sorted_by(weighing => weighing.place())
}

fn audit_so_far(visit: Visit) -> Audit {
  original = Original { number: visit.number, truck: visit.truck, job: visit.job() }
  visit.audit else Audit { originals: [original], corrections: [] }
}

fn audit_after(parts: [Visit], latest: Correction) -> Audit {
  audits = parts.sorted_by(part => part.number).map(part => audit_so_far(part))
  Audit {
    originals: audits.flat_map(audit => audit.originals),
    corrections: audits.flat_map(audit => audit.corrections) + [latest],
  }
}

// Returns the corrected visit, or fails with a Refusal.
pub fn join(parts: [Visit], change: Change, now: Moment) -> Visit {
  lowest = parts.min_by(part => part.number) else panic("a change names at least one visit")
  if change.truck is none and parts.any(part => part.truck != lowest.truck) {
    fail Refusal.plates_differ
  }

  truck = change.truck else lowest.truck
  var weighings = in_recorded_order(parts)
  if change.job is some(job) and weighings[0].stage is :arrival(_) {
    weighings[0].stage = :arrival(job)
  }

  if truck == lowest.truck and weighings == lowest.weighings { fail Refusal.changes_nothing }
  if weighings[1..].any(weighing => weighing.stage is :arrival(_))
      or weighings[..weighings.size - 1].any(weighing => weighing.stage is :departure) {
    fail Refusal.out_of_order
  }

  joined = Visit {
    number: lowest.number,
    truck,
    weighings,
    spans_outage: parts.any(part => part.spans_outage),
    first_outage: :not_yet,
    audit: audit_after(parts, Correction { at: now, note: change.note }),
  }

  _ = joined.loads() catch problem { fail Refusal.no_ticket(problem) }
  joined
}
