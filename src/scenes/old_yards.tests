// Yards as earlier releases saved them. These types copy what yard.json had then, and share nothing
// with the program's, so that a change to its saved form fails the tests that use them.
import json { Json }
import server/scenarios { write_file }

pub type Stage = arrival(job: Text) | between | departure
pub data Weighing { stage: Stage, kg: Int, at: Moment }

// The first release had no `first_outage`.
pub data Visit {
  number: Int,
  truck: Text,
  weighings: List<Weighing>,
  spans_outage: Bool = false,
  first_outage: Text? = none,
}

pub type Problem = no_arrival | no_load(cargo: Text)
pub data Held { visit: Visit, problem: Problem }
pub type Outcome = in_yard | held(Problem)
pub data Receipt { visit: Int, truck: Text, weighing: Weighing, outcome: Outcome }
pub data Standing { receipt: Receipt, may_have_left: Bool = false }

pub data OldYard {
  max_stay: Int = 14_400,
  inside: Map<Text, Visit>,
  held: List<Held> = [],
  on_scale: Standing? = none,
  just_left: Receipt? = none,
  last_watched: Moment,
  pending_tickets: List<Text> = [],
  pending_settlements: List<Text> = [],
  next_visit: Int,
  next_ticket: Int = 1,
}

OldYard is Json

pub fn write(saved: OldYard) { write_file("yard/yard.json", json.encode(saved)) }

// The first release kept no record of outages. A is inside, and was weighed at each of those times
// ago: on arrival at 30,000 kg, and then at 12,000 kg.
pub fn first_release(job: Str, ages: [Duration], number: Int = 1) -> OldYard {
  now = Clock.now()
  weighings = [Weighing { stage: :arrival(job), kg: 30_000, at: now - ages[0] }]
    + ages[1..].map(age => Weighing { stage: :between, kg: 12_000, at: now - age })

  OldYard {
    inside: Map.of_pairs([("A", Visit { number, truck: "A", weighings })]),
    last_watched: now - ages[ages.size - 1],
    next_visit: number + 1,
  }
}

// This release forgot a weighing as soon as the scale was found empty. B is inside, and A's visit
// was settled while it stood on the scale.
pub fn forgetful_release() -> OldYard {
  now = Clock.now()
  weighings = [Weighing { stage: :arrival("collect"), kg: 10_000, at: now }]
  open = Visit { number: 1, truck: "B", weighings, first_outage: "not_yet" }
  weighing = Weighing { stage: :arrival("dump"), kg: 30_000, at: now }

  OldYard {
    inside: Map.of_pairs([("B", open)]),
    on_scale: Standing { receipt: Receipt { visit: 2, truck: "A", weighing, outcome: :in_yard } },
    last_watched: now,
    next_visit: 3,
  }
}

// No release before `correct` numbered its weighings. A is inside, C came for the wrong job and
// stayed that long, and B has just left with no arrival.
pub fn before_corrections(stay: Duration = 35m, is_first_release: Bool = false) -> OldYard {
  now = Clock.now()
  first_outage: Text? = if is_first_release { none } else { "not_yet" }
  a_in = Weighing { stage: :arrival("dump"), kg: 30_000, at: now - 50m }
  c_in = Weighing { stage: :arrival("dump"), kg: 10_000, at: now - 45m }
  c_out = Weighing { stage: :departure, kg: 25_000, at: c_in.at + stay }
  b_out = Weighing { stage: :departure, kg: 12_000, at: now - 1m }

  a = Visit { number: 1, truck: "A", weighings: [a_in], first_outage }
  c = Visit { number: 2, truck: "C", weighings: [c_in, c_out], first_outage }
  b = Visit { number: 3, truck: "B", weighings: [b_out], first_outage }
  OldYard {
    inside: Map.of_pairs([("A", a)]),
    held: [Held { visit: c, problem: :no_load("rubble") }, Held { visit: b, problem: :no_arrival }],
    just_left: Receipt { visit: 3, truck: "B", weighing: b_out, outcome: :held(:no_arrival) },
    last_watched: b_out.at,
    next_visit: 4,
  }
}
