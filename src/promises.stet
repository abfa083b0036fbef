// Proofs that the harms which the recorder exists to prevent can't happen, however long the story.
// Nothing calls these functions. Each plays a story on the real scale and yard, for any inputs.
import ./corrections { Change }
import ./readings { Reading }
import ./scale { Scale, Sight, Steady, Tolerance }
import ./visits { Mention, Place, Plate, Stage }
import ./yard { Corrected, Receipt, Weighed, Yard }

// A driver's request to be weighed, with the steady weight and the time at which it's answered.
pub data Attempt { truck: Plate, stage: Stage, steady: Steady, at: Moment }

fn weigh(edit state: Yard, attempt: Attempt, round_trip: Duration) -> Weighed {
  state.weigh(attempt.truck, attempt.stage, attempt.steady, attempt.at, round_trip)
}

// Anything that can happen to a yard.
pub type Event =
  | sight(Sight)
  | good_reading(at: Moment, ends_outage: Bool)
  | weighing(Attempt)
  | approval(visit: Int)
  | settlement(visit: Int, note: Text, at: Moment)
  | correction(Change, at: Moment)
  | start(at: Moment)
  | setback(Duration)

fn play(edit state: Yard, event: Event, round_trip: Duration) {
  match event {
    :sight(sight) => _ = state.watch(sight)
    :good_reading(at, ends_outage) => _ = state.note_watched(at, ends_outage, round_trip)
    :weighing(attempt) => _ = weigh(edit state, attempt, round_trip)
    :approval(visit) => _ = state.approve(visit)
    :settlement(visit, note, at) => _ = state.settle(visit, note, at)
    :correction(change, at) => _ = state.correct(change, at, round_trip) catch _ { return }
    :start(at) => state.note_start(at, round_trip)
    :setback(setback) => state.note_setback(setback)
  }
}

// The stories of the scale.

// A line from the indicator, and a request that's waiting as it arrives. That only becomes an
// Attempt if the line gives a steady weight.
pub data Line { reading: Reading?, heard: MonotonicTime, truck: Plate, stage: Stage, at: Moment }

// The recorder restarts with a truck on the scale. The indicator sends zeros for under five
// seconds, and then about that truck's weight, with any noise and silences. Whatever is asked, and
// by whom, nothing is recorded.
pub fn stand_through_restart(
  edit state: Yard,
  kg: Int,
  tolerance: Tolerance,
  round_trip: Duration,
  started: MonotonicTime,
  zeros: [MonotonicTime],
  lines: [Line],
) {
  proved require state.on_scale is some(standing)
    and standing.receipt.weighing.kg == kg
    and not standing.may_have_left
  proved require every heard in zeros { started <= heard and heard - started < 5s }
  proved require every line in lines {
    if line.reading is some(read) {
      read.kg >= 400 and (read.kg - kg).abs() <= 400 - tolerance.wobble
    }
  }

  claim identical(state, old state)

  var deck = Scale(tolerance)
  for heard in zeros {
    invariant deck.follows_gap and if deck.light_since is some(since) { started <= since }

    _ = state.watch(deck.observe(Reading { kg: 0 }, heard))
  }

  for line in lines {
    sight = deck.observe(line.reading, line.heard)
    _ = state.watch(sight)
    if sight is :steady(steady) {
      attempt = Attempt { truck: line.truck, stage: line.stage, steady, at: line.at }
      _ = weigh(edit state, attempt, round_trip)
    }
  }
}

spec fn Attempt.repeats(self, first: Attempt, round_trip: Duration) -> Bool {
  @truck == first.truck
    and @stage == first.stage
    and (@steady.kg - first.steady.kg).abs() <= 400
    and @at - first.at <= round_trip
    and first.at - @at <= round_trip
}

// A truck is weighed. Whatever follows, short of another weighing or 30 seconds of zeros, a repeat
// is told of that weighing, or that the zero is lost. Returns none if the first request isn't
// recorded.
pub fn repeat_after_zeros(
  edit state: Yard,
  first: Attempt,
  meanwhile: [Event],
  again: Attempt,
  round_trip: Duration,
) -> (Receipt, Weighed)? {
  proved require again.repeats(first, round_trip)
  proved require every event in meanwhile {
    event is not :sight(:long_empty)
      and if event is :weighing(other) { other.repeats(first, round_trip) }
  }

  claim if result is some((receipt, answer)) {
    if state.has_lost_zero {
      answer is :lost_zero
    } else {
      answer is :already_recorded(told) and told.as_first_told() == receipt
    }
  }

  weighed = weigh(edit state, first, round_trip)
  :recorded(receipt) = weighed else return none
  for event in meanwhile {
    invariant (state.on_scale?.receipt else state.just_left)?.as_first_told() == receipt

    play(edit state, event, round_trip)
  }

  (receipt, weigh(edit state, again, round_trip))
}

// The scale loses its zero. Whatever follows, nothing is weighed until it's found empty.
pub fn weigh_without_zero(edit state: Yard, afterward: [Event], round_trip: Duration) {
  proved require every event in afterward { event is not :sight(:empty | :long_empty) }

  claim state.has_lost_zero and state.next_weighing == old state.next_weighing

  _ = state.watch(:lost_zero)
  for event in afterward { play(edit state, event, round_trip) }
}

// The stories that follow one visit by its number, whichever plates it's given.

spec fn tickets(weighed: Weighed, visit: Int) -> Bool {
  weighed is :recorded(receipt)
    and receipt.outcome is :ticketed(ticket)
    and ticket.visit.number == visit
}

spec fn is_in_doubt_if_open(state: Yard, visit: Int) -> Bool {
  visit < state.next_visit and every _, open in state.inside {
    if open.number == visit { open.is_in_doubt }
  }
}

// Whatever follows, a visit in doubt gets no automatic ticket. The next three stories end here.
fn end_visit_in_doubt(
  edit state: Yard,
  visit: Int,
  events: [Event],
  attempt: Attempt,
  round_trip: Duration,
) -> Weighed {
  proved require is_in_doubt_if_open(state, visit)

  claim not tickets(result, visit)

  for event in events {
    invariant is_in_doubt_if_open(state, visit)

    play(edit state, event, round_trip)
  }

  weigh(edit state, attempt, round_trip)
}

// A truck leaves unweighed in one outage, and comes back unweighed in the same or a later one.
pub data Absence {
  left: Moment,
  first_outage_ended: Moment,
  meanwhile: List<Event>,
  last_outage_ended: Moment,
  afterward: List<Event>,
}

// A visit gets no automatic ticket after its truck's absence.
pub fn end_visit_after_absence(
  edit state: Yard,
  visit: Int,
  absence: Absence,
  attempt: Attempt,
  round_trip: Duration,
) -> Weighed {
  proved require visit < state.next_visit
  proved require state.outage_start() <= absence.left
  proved require absence.last_outage_ended - absence.left > round_trip
  proved require every event in absence.meanwhile { event is not :start(_) | :setback(_) }

  claim not tickets(result, visit)

  _ = state.note_watched(absence.first_outage_ended, true, round_trip)
  for event in absence.meanwhile {
    invariant visit < state.next_visit
    invariant every _, open in state.inside {
      if open.number == visit { open.could_have_left_by(absence.left) }
    }

    // Any truck may be weighed but this one, which is away.
    if event is :weighing(other) and state.inside.get(other.truck)?.number == visit { continue }
    play(edit state, event, round_trip)
  }

  _ = state.note_watched(absence.last_outage_ended, true, round_trip)
  end_visit_in_doubt(edit state, visit, absence.afterward, attempt, round_trip)
}

// Nor does any visit from before a start with a slow clock.
pub fn end_visit_after_slow_start(
  edit state: Yard,
  visit: Int,
  started: Moment,
  afterward: [Event],
  attempt: Attempt,
  round_trip: Duration,
) -> Weighed {
  proved require visit < state.next_visit
  proved require state.outage_start() - started >= 1s

  claim not tickets(result, visit)

  state.note_start(started, round_trip)
  end_visit_in_doubt(edit state, visit, afterward, attempt, round_trip)
}

// Nor does a first release's open visit that had time for a round trip, once its yard is opened.
pub fn end_visit_after_upgrade(
  edit state: Yard,
  visit: Int,
  started: Moment,
  afterward: [Event],
  attempt: Attempt,
  round_trip: Duration,
) -> Weighed {
  proved require visit < state.next_visit
  proved require every _, open in state.inside {
    if open.number == visit { open.may_hide_round_trip(round_trip) }
  }

  claim not tickets(result, visit)

  state.note_start(started, round_trip)
  end_visit_in_doubt(edit state, visit, afterward, attempt, round_trip)
}

// The stories that follow one plate. They say what those above don't: that the departure goes to
// the attendant, and that this holds for any visit that the plate has by then, even one that has
// begun since with no arrival. But a correction can give the plate to another truck's visit, so
// they let off a corrected one.

spec fn is_held_unless_corrected(receipt: Receipt) -> Bool {
  receipt.outcome is :held(_)
    or (receipt.outcome is :ticketed(ticket) and ticket.visit.audit is not none)
}

// Whatever else happens in the yard, a departure after an absence goes to the attendant, unless
// the truck has arrived since.
pub fn depart_after_absence(
  edit state: Yard,
  absence: Absence,
  departure: Attempt,
  round_trip: Duration,
) -> Weighed {
  proved require departure.stage is :departure
  proved require state.outage_start() <= absence.left
  proved require absence.last_outage_ended - absence.left > round_trip
  proved require every event in absence.meanwhile {
    if event is :weighing(other) { other.truck != departure.truck }
  }

  proved require every event in absence.meanwhile { event is not :start(_) | :setback(_) }
  proved require every event in absence.afterward {
    if event is :weighing(other) and other.stage is :arrival(_) { other.truck != departure.truck }
  }

  claim if result is :recorded(receipt) { is_held_unless_corrected(receipt) }

  _ = state.note_watched(absence.first_outage_ended, true, round_trip)
  for event in absence.meanwhile {
    invariant if state.inside.get(departure.truck) is some(visit) {
      visit.could_have_left_by(absence.left) or visit.audit is not none
    }

    play(edit state, event, round_trip)
  }

  _ = state.note_watched(absence.last_outage_ended, true, round_trip)
  for event in absence.afterward {
    invariant if state.inside.get(departure.truck) is some(visit) {
      visit.is_in_doubt or visit.weighings[0].stage is not :arrival(_) or visit.audit is not none
    }

    play(edit state, event, round_trip)
  }

  weigh(edit state, departure, round_trip)
}

// The recorder starts with its clock a second or more behind. Whatever then happens to the clock or
// in the yard, a departure goes to the attendant, unless the truck has arrived since.
pub fn depart_after_slow_start(
  edit state: Yard,
  started: Moment,
  afterward: [Event],
  departure: Attempt,
  round_trip: Duration,
) -> Weighed {
  proved require departure.stage is :departure
  proved require state.outage_start() - started >= 1s
  proved require every event in afterward {
    if event is :weighing(other) and other.stage is :arrival(_) { other.truck != departure.truck }
  }

  claim if result is :recorded(receipt) { is_held_unless_corrected(receipt) }

  state.note_start(started, round_trip)
  for event in afterward {
    invariant if state.inside.get(departure.truck) is some(visit) {
      visit.is_in_doubt or visit.weighings[0].stage is not :arrival(_) or visit.audit is not none
    }

    play(edit state, event, round_trip)
  }

  weigh(edit state, departure, round_trip)
}

// The stories that follow one weighing through corrections.

// A weighing's visit is in doubt. However it's then continued, ended, joined or corrected, no
// correction puts that weighing on a ticket.
pub fn correct_after_doubt(
  edit state: Yard,
  weighing: Place,
  afterward: [Event],
  change: Change,
  now: Moment,
  round_trip: Duration,
) -> Corrected {
  proved require weighing.number < state.next_weighing and state.doubts(weighing)

  claim if succeeds and result is :ticketed(ticket) { not ticket.visit.has_weighing(weighing) }

  for event in afterward {
    invariant weighing.number < state.next_weighing and state.doubts(weighing)

    play(edit state, event, round_trip)
  }

  state.correct(change, now, round_trip)
}

// Nor does one ticket a weighing of a first release's open visit that had time for a round trip.
pub fn correct_after_upgrade(
  edit state: Yard,
  weighing: Place,
  started: Moment,
  afterward: [Event],
  change: Change,
  now: Moment,
  round_trip: Duration,
) -> Corrected {
  proved require weighing.number < state.next_weighing
  proved require every held in state.held { not held.visit.has_weighing(weighing) }
  proved require every _, open in state.inside {
    if open.has_weighing(weighing) { open.may_hide_round_trip(round_trip) }
  }

  claim if succeeds and result is :ticketed(ticket) { not ticket.visit.has_weighing(weighing) }

  state.note_start(started, round_trip)
  correct_after_doubt(edit state, weighing, afterward, change, now, round_trip)
}

// A weighing's visit has been corrected. Whatever follows, a ticket or a settlement with that
// weighing still has what the visit was first recorded as, and the correction's note.
pub fn close_after_correction(
  edit state: Yard,
  mention: Mention,
  afterward: [Event],
  round_trip: Duration,
) {
  proved require mention.weighing.number < state.next_weighing and state.keeps(mention)

  claim state.keeps(mention)

  for event in afterward {
    invariant mention.weighing.number < state.next_weighing and state.keeps(mention)

    play(edit state, event, round_trip)
  }
}
