// All that the recorder has to remember, and the rules for changing it.
import json { Json }
import time
import ./corrections { Change, Part, Refusal }
import ./history { Trace }
import ./scale { Sight, Steady, Weight }
import ./visits { Correction, Load, Mention, Place, Plate, Problem, Stage, Visit, Weighing }

// A standing truck's weight can change by this many kilograms, as people climb in and out.
const same_truck_margin = 400

// How often the yard notes that the scale is being watched. An outage is taken to start at the last
// such note, or at the last weighing if that's later.
pub const heartbeat = 1m

// A clock that starts this far behind the saved yard can't tell how long the recorder was down.
const doubtful_lag = 1s

pub type Ticket {
  pub readonly number: Int,
  pub readonly visit: Visit,
  pub readonly loads: List<Load>,
}
  claim visits.is_complete(@visit.weighings)
  claim visits.are_differences(@loads, @visit.weighings)

pub Ticket is Json

// A visit that ended without a ticket, and is waiting for the attendant. `cut_short_by` is the
// number of the weighing that ended it by beginning another visit.
pub data Held { visit: Visit, problem: Problem, cut_short_by: Int? = none }

// A visit that the attendant has closed by hand.
pub data Settlement { visit: Visit, note: Text, at: Moment }

pub type Outcome = in_yard | ticketed(Ticket) | held(Problem)

// What the driver is told about a weighing. If the attendant then corrects its visit, only
// `corrected_to` changes.
pub data Receipt {
  visit: Int,
  truck: Plate,
  weighing: Weighing,
  outcome: Outcome,
  corrected_to: Plate? = none,
}

// The last truck that was weighed, until the scale is seen empty. `may_have_left` means that there
// was a gap in the readings, and a clearly different weight after it.
pub data Standing { receipt: Receipt, may_have_left: Bool = false }

pub type Weighed =
  | recorded(Receipt)
  | already_recorded(Receipt)
  | scale_not_cleared(Receipt)
  | lost_zero

// What a sight of the scale has shown about its zero, or the last truck that was weighed.
pub type News =
  | zero_lost
  | zero_back
  | truck_left(Plate)
  | truck_stayed(Plate)
  | weight_changed(Plate)

pub data Watched { needs_save: Bool = false, news: List<News> = [] }

// A corrected visit has its ticket, awaits approval, or is still open under a new plate.
pub type Corrected = ticketed(Ticket) | held(Held, List<Load>) | in_yard(Visit, old_plate: Plate)

pub type Yard {
  pub max_stay: time.Seconds,
  pub readonly inside: Map<Plate, Visit> = Map(),
  pub readonly held: List<Held> = [],
  traces: List<Trace> = [],
  pub readonly on_scale: Standing? = none,
  // The latest weighing, from when the scale is found empty until it has long been empty
  pub readonly just_left: Receipt? = none,
  pub readonly has_lost_zero: Bool = false,
  last_watched: Moment = Moment.epoch(),
  // These are final, but their files may not have been written yet.
  pub readonly pending_tickets: List<Ticket> = [],
  pub readonly pending_settlements: List<Settlement> = [],
  pub readonly next_visit: Int = 1,
  pub readonly next_ticket: Int = 1,
  pub readonly next_weighing: Int = 1,
}
  claim every truck, visit in @inside { visit.truck == truck }
  claim every ticket in @pending_tickets { ticket.number < @next_ticket }

  // So approval can't make up for a missing weighing.
  claim every held in @held {
    if held.problem.awaits_approval() { visits.can_be_ticketed(held.visit.weighings) }
  }

  // No number is given twice.
  claim every method {
    @next_visit >= old @next_visit
      and @next_ticket >= old @next_ticket
      and @next_weighing >= old @next_weighing
  }
  claim every method {
    every ticket in @pending_tickets {
      (old @pending_tickets).has(ticket) or ticket.number == old @next_ticket
    }
  }

  // No other method, now or later, can forget a standing truck or move the start of an outage.
  claim every method except [watch, weigh, correct] {
    @on_scale == old @on_scale and @just_left == old @just_left
  }
  claim every method except [note_watched, note_setback, note_start, weigh] {
    @last_watched == old @last_watched
  }

  // Nor can one add a weighing while the zero is lost, or end that without a sight of the scale.
  claim every method {
    if old @has_lost_zero { @next_weighing == old @next_weighing }
  }
  claim every method except [watch] { @has_lost_zero == old @has_lost_zero }

pub Yard is Json { is_saved = true }

pub fn Yard.new(max_stay: Duration) -> Yard { Yard { max_stay } }

// Whether the saved yard has all that matters. With no truck inside, an outage's length doesn't.
pub spec fn Yard.can_restart_from(self, saved: Yard) -> Bool {
  self == Yard { ..saved, last_watched: @last_watched }
    and (@last_watched == saved.last_watched or @inside.is_empty())
}

pub spec fn Yard.differs_only_in_pending(self, other: Yard) -> Bool {
  identical(@with_nothing_pending(), other.with_nothing_pending())
}

spec fn Yard.with_nothing_pending(self) -> Yard {
  Yard { ..self, pending_tickets: [], pending_settlements: [] }
}

fn Receipt.could_weigh(self, kg: Weight) -> Bool { (kg - @weighing.kg).abs() <= same_truck_margin }

fn Receipt.is_for(self, truck: Plate, stage: Stage) -> Bool {
  (@truck == truck or @corrected_to == truck) and @weighing.stage == stage
}

// Whether this is the plate that was typed, or the one that it has been corrected to.
spec fn Receipt.names(self, truck: Plate) -> Bool { truck == @truck or @corrected_to == truck }

pub spec fn Receipt.as_first_told(self) -> Receipt { Receipt { ..self, corrected_to: none } }

fn Receipt.note_correction(edit self, corrected: Visit) {
  if corrected.audit is some(audit) and audit.originals.any(original => original.number == @visit) {
    @corrected_to = corrected.truck
  }
}

fn mark_latest(edit on_scale: Standing?, edit just_left: Receipt?, corrected: Corrected) {
  visit = match corrected {
    :ticketed(Ticket { visit, .. }) | :held(Held { visit, .. }, _) | :in_yard(visit, _) => visit
  }

  if edit on_scale is some(standing) { standing.receipt.note_correction(visit) }
  if edit just_left is some(latest) { latest.note_correction(visit) }
}

// Whether the sight could be news to the yard. Most aren't, and then `watch` does nothing.
pub fn Yard.could_learn_from(self, sight: Sight) -> Bool {
  @on_scale is not none or @just_left is not none or @has_lost_zero or sight is :lost_zero
}

// Keeps track of the scale's zero, and of whether the last truck that was weighed is still on it.
pub fn Yard.watch(edit self, sight: Sight) -> Watched {
  claim result.needs_save == (self != old self)
  claim if not (old self).could_learn_from(sight) { result == Watched {} }

  claim identical(self, Yard {
    ..old self,
    on_scale: @on_scale,
    just_left: @just_left,
    has_lost_zero: @has_lost_zero,
  })

  claim @has_lost_zero
    == (sight is :lost_zero or (old @has_lost_zero and sight is not :empty | :long_empty))

  // Only an empty scale shows that the truck has left, and its weighing is kept until much later.
  claim @on_scale?.receipt
    == if sight is :empty | :long_empty { none } else { (old @on_scale)?.receipt }
  claim @just_left == match sight {
    :long_empty => none
    :empty => (old @on_scale)?.receipt else old @just_left
    else => old @just_left
  }

  // It may have left unseen only if another weight follows a gap in the readings.
  claim if @on_scale is some(standing) and standing.may_have_left and @on_scale != old @on_scale {
    sight is :steady(steady)
      and steady.follows_gap
      and (steady.kg - standing.receipt.weighing.kg).abs() > 400
  }

  var needs_save = false, news = List<News>()
  match sight {
    :light | :unsettled => {}
    :lost_zero => if not @has_lost_zero {
      (@has_lost_zero, needs_save) = (true, true)
      news.push(:zero_lost)
    }
    :empty | :long_empty => {
      if @has_lost_zero {
        (@has_lost_zero, needs_save) = (false, true)
        news.push(:zero_back)
      }

      if @on_scale.take() is some(standing) {
        (@just_left, needs_save) = (standing.receipt, true)
        news.push(:truck_left(standing.receipt.truck))
      }

      if sight is :long_empty and @just_left is not none { (@just_left, needs_save) = (none, true) }
    }
    :steady(steady) => if steady.follows_gap and edit @on_scale is some(standing) {
      may_have_left = not standing.receipt.could_weigh(steady.kg)
      needs_save = may_have_left != standing.may_have_left
      standing.may_have_left = may_have_left
      truck = standing.receipt.truck
      news.push(if may_have_left { :weight_changed(truck) } else { :truck_stayed(truck) })
    }
  }

  Watched { needs_save, news }
}

// When an outage that began now would be taken to start.
pub fn Yard.outage_start(self) -> Moment { @last_watched }

// Call this at each good reading, and at no other. `ends_outage` means that it's the first since a
// restart or a silence. Returns whether the yard should be saved.
pub fn Yard.note_watched(edit self, now: Moment, ends_outage: Bool, round_trip: Duration) -> Bool {
  // Every outage counts against every open visit, and nothing else does.
  claim if ends_outage or now - old @last_watched > heartbeat + scale.max_silence {
    every truck: Plate {
      @inside.get(truck)
        == (old @inside).get(truck)?.after_outage(old @last_watched, now, round_trip)
    }
  } else {
    identical(@inside, old @inside)
  }

  claim if now - old @last_watched > max(round_trip, heartbeat + scale.max_silence) {
    every _, visit in @inside { visit.is_in_doubt }
  }

  // The next outage will be taken to start less than a minute before this reading.
  claim now - @last_watched < 1m and (@last_watched == now or @last_watched == old @last_watched)

  // A restart has to find every change to a visit, and the time too if a truck is inside.
  claim result
    == (@inside != old @inside or (@last_watched != old @last_watched and not @inside.is_empty()))
  claim identical(self, Yard { ..old self, inside: @inside, last_watched: @last_watched })

  // A missed heartbeat shows an outage, whatever the caller says.
  unwatched = now - @last_watched
  var has_changed = false
  if ends_outage or unwatched > heartbeat + scale.max_silence {
    before = @inside
    for _, edit visit in @inside { visit = visit.after_outage(@last_watched, now, round_trip) }
    has_changed = @inside != before
  }

  // Saving after every outage could go on forever, since a slow save looks like a silence.
  if unwatched < heartbeat { return has_changed }

  @last_watched = now
  not @inside.is_empty()
}

// Call this when the clock has been set back. The times that outages are measured from go back with
// it, or an outage would seem that much shorter. Weighings keep the times that they were given.
pub fn Yard.note_setback(edit self, setback: Duration) {
  claim every truck: Plate {
    @inside.get(truck) == (old @inside).get(truck)?.after_setback(setback)
  }

  claim identical(self, Yard {
    ..old self,
    inside: @inside,
    last_watched: old @last_watched - setback,
  })

  @last_watched -= setback
  for _, edit visit in @inside { visit = visit.after_setback(setback) }
}

// Whether this is the saved yard as a recorder that started then should have it, apart from its
// `max_stay`. A second or more behind puts every open visit in doubt, and less puts only those of
// the first release that may hide a round trip. Later outages are timed by the clock as it now is.
pub spec fn Yard.carries_on_from(self, saved: Yard, started: Moment, round_trip: Duration) -> Bool {
  lag = saved.last_watched - started
  has_right_visits = every truck: Plate {
    if saved.inside.get(truck) is some(open) {
      moved = if lag > 0s { open.after_setback(lag) } else { open }
      is_in_doubt = open.is_in_doubt or lag >= 1s or open.may_hide_round_trip(round_trip)
      @inside.get(truck) == Visit { ..moved, is_in_doubt }
    } else {
      not @inside.has(truck)
    }
  }

  has_right_visits and identical(self, Yard {
    ..saved,
    max_stay: @max_stay,
    inside: @inside,
    last_watched: min(saved.last_watched, started),
  })
}

// Call this with the time at which the recorder started. A clock that's behind the yard has been
// set back by at least that much, and maybe by enough more to hide a round trip.
pub fn Yard.note_start(edit self, now: Moment, round_trip: Duration) {
  claim @carries_on_from(old self, now, round_trip) and @max_stay == old @max_stay

  // This comes first, since a setback or an outage leaves no sign of which release saved a visit.
  for _, edit visit in @inside {
    if visit.may_hide_round_trip(round_trip) { visit.is_in_doubt = true }
  }

  lag = @last_watched - now
  if lag > 0s { @note_setback(lag) }
  if lag >= doubtful_lag {
    for _, edit visit in @inside { visit.is_in_doubt = true }
  }
}

// The visit that a weighing belongs to, or none if it has to begin a new one.
spec fn Yard.visit_to_continue(self, truck: Plate, stage: Stage, now: Moment) -> Visit? {
  open = try @inside.get(truck)
  if stage is :arrival(_) or open.is_overdue(now, @max_stay) { none } else { open }
}

// Whether this is the visit that the receipt's weighing should leave its truck with.
spec fn Yard.gives_visit(self, receipt: Receipt, visit: Visit) -> Bool {
  weighing = receipt.weighing
  is_right = match @visit_to_continue(receipt.truck, weighing.stage, weighing.at) {
    some(open) => visit.continues(open, weighing)
    none => visit.number == @next_visit and visit.has_just_begun(weighing)
  }

  is_right and visit.number == receipt.visit and visit.truck == receipt.truck
}

// Whether the request is a repeat from a truck that may only have seemed to leave the scale.
spec fn Yard.is_late_repeat(
  self,
  truck: Plate,
  stage: Stage,
  kg: Weight,
  now: Moment,
  round_trip: Duration,
) -> Bool {
  @on_scale is none
    and @just_left is some(latest)
    and latest.names(truck)
    and stage == latest.weighing.stage
    and (kg - latest.weighing.kg).abs() <= 400
    and (now.micros() - latest.weighing.at.micros()).abs() <= round_trip.micros()
}

// Records the weighing, unless the zero is lost or the last truck could still be on the scale.
pub fn Yard.weigh(
  edit self,
  truck: Plate,
  stage: Stage,
  steady: Steady,
  now: Moment,
  round_trip: Duration,
) -> Weighed {
  claim if result is :recorded(receipt) {
    @on_scale == Standing { receipt }
      and @just_left is none
      and receipt.truck == truck
      and receipt.corrected_to is none
      and receipt.weighing == Weighing { stage, kg: steady.kg, at: now, number: old @next_weighing }
      and @next_weighing == old @next_weighing + 1
  } else {
    identical(self, old self)
  }

  claim (result is :lost_zero) == old @has_lost_zero

  // A truck that has stayed on the scale isn't recorded again, under any name.
  claim if old @on_scale is some(standing) and result is :recorded(_) {
    standing.may_have_left
      and (steady.kg - standing.receipt.weighing.kg).abs() > 400
      and (not standing.receipt.names(truck) or stage != standing.receipt.weighing.stage)
  }

  // Any other truck is, while the scale has its zero.
  claim if not old @has_lost_zero and old @on_scale is none {
    (result is :recorded(_)) != (old self).is_late_repeat(truck, stage, steady.kg, now, round_trip)
  }

  claim if not old @has_lost_zero
      and old @on_scale is some(standing)
      and standing.may_have_left
      and (steady.kg - standing.receipt.weighing.kg).abs() > 400
      and (not standing.receipt.names(truck) or stage != standing.receipt.weighing.stage) {
    result is :recorded(_)
  }

  // Only the same request, at about the same weight, is told that it was recorded before.
  claim if old @has_lost_zero {
    result is not :already_recorded(_)
  } else if old @on_scale is some(standing)
      and (steady.kg - standing.receipt.weighing.kg).abs() <= 400
      and standing.receipt.names(truck)
      and stage == standing.receipt.weighing.stage {
    result == :already_recorded(standing.receipt)
  } else if (old self).is_late_repeat(truck, stage, steady.kg, now, round_trip) {
    result is :already_recorded(receipt) and old @just_left == receipt
  } else {
    result is not :already_recorded(_)
  }

  // A ticket is for the visit that this truck had open, which it ends, and takes the next number.
  claim if result is :recorded(receipt) and receipt.outcome is :ticketed(ticket) {
    (old self).visit_to_continue(truck, stage, now) is some(open)
      and not open.is_in_doubt
      and ticket.visit.continues(open, receipt.weighing)
      and not @inside.has(truck)
      and ticket.number == old @next_ticket
      and @next_ticket == ticket.number + 1
      and @pending_tickets == old @pending_tickets + [ticket]
      and @held == old @held
  } else {
    @pending_tickets == old @pending_tickets and @next_ticket == old @next_ticket
  }

  // A visit with nothing wrong does get its ticket, and one that's only in doubt can be approved.
  claim if result is :recorded(receipt)
      and (old self).visit_to_continue(truck, stage, now) is some(open)
      and visits.can_be_ticketed(open.weighings + [receipt.weighing]) {
    if open.is_in_doubt {
      receipt.outcome is :held(:in_doubt)
    } else {
      receipt.outcome is :ticketed(_)
    }
  }

  // Any other departure goes to the attendant with all its weighings, and the driver is told why.
  claim if result is :recorded(receipt)
      and stage is :departure
      and receipt.outcome is not :ticketed(_) {
    @held.size > old @held.size
      and @held.last() is some(held)
      and receipt.outcome == :held(held.problem)
      and not @inside.has(truck)
      and (old self).gives_visit(receipt, held.visit)
  }

  // Any other weighing leaves the truck inside.
  claim if result is :recorded(receipt) and stage is not :departure {
    receipt.outcome is :in_yard
      and @inside.get(truck) is some(visit)
      and (old self).gives_visit(receipt, visit)
  }

  // The attendant gets a visit that's overdue or cut short by an arrival, and loses none.
  claim if result is :recorded(_)
      and (old @inside).get(truck) is some(open)
      and (old self).visit_to_continue(truck, stage, now) is none {
    @held.get(old @held.size)
        == Held { visit: open, problem: :no_departure, cut_short_by: old @next_weighing }
      and @held.size == old @held.size + if stage is :departure { 2 } else { 1 }
  } else {
    @held.size <= old @held.size + if stage is :departure { 1 } else { 0 }
  }

  claim @held.size >= old @held.size and @held[..old @held.size] == old @held

  claim every other: Plate {
    if other != truck { @inside.get(other) == (old @inside).get(other) }
  }

  claim @next_visit
    == old @next_visit
      + if result is :recorded(_) and (old self).visit_to_continue(truck, stage, now) is none {
        1
      } else {
        0
      }

  // The next outage can't be taken to start before this weighing, or in the future.
  claim if result is :recorded(_) { @last_watched == now }
  claim @max_stay == old @max_stay and @pending_settlements == old @pending_settlements

  if @has_lost_zero { return :lost_zero }

  if @on_scale is some(standing) {
    last = standing.receipt
    is_repeat = last.is_for(truck, stage)
    is_same_weight = last.could_weigh(steady.kg)
    if is_repeat and is_same_weight { return :already_recorded(last) }
    if is_repeat or is_same_weight or not standing.may_have_left { return :scale_not_cleared(last) }
  } else if @just_left is some(last) and (now - last.weighing.at).abs() <= round_trip {
    // The zeros may have come from an indicator that was starting with the truck still on it.
    if last.is_for(truck, stage) and last.could_weigh(steady.kg) { return :already_recorded(last) }
  }

  receipt = @record(truck, stage, steady, now)
  @on_scale = Standing { receipt }
  @just_left = none
  @last_watched = now
  :recorded(receipt)
}

// Adds a weighing to the truck's visit, and ends the visit if it's a departure.
fn Yard.record(edit self, truck: Plate, stage: Stage, steady: Steady, now: Moment) -> Receipt {
  proved require not @has_lost_zero

  weighing = Weighing { stage, kg: steady.kg, at: now, number: @next_weighing }
  @next_weighing += 1
  visit = @take_visit(truck, weighing)
  number = visit.number
  if stage is :departure {
    return Receipt { visit: number, truck, weighing, outcome: @end(visit) }
  }

  @inside[truck] = visit
  Receipt { visit: number, truck, weighing, outcome: :in_yard }
}

// Takes the truck off the yard list, and returns the visit that the weighing continues or begins.
fn Yard.take_visit(edit self, truck: Plate, weighing: Weighing) -> Visit {
  if @inside.swap_remove(truck) is some(open) {
    if weighing.stage is not :arrival(_) and not open.is_overdue(weighing.at, @max_stay) {
      return Visit { ..open, weighings: open.weighings + [weighing], first_outage: :not_yet }
    }

    @held.push(Held { visit: open, problem: :no_departure, cut_short_by: weighing.number })
  }

  @next_visit += 1
  Visit { number: @next_visit - 1, truck, weighings: [weighing], first_outage: :not_yet }
}

fn Yard.end(edit self, take visit: Visit) -> Outcome {
  loads = visit.loads() catch problem { return @hold(visit, problem) }
  if visit.is_in_doubt { return @hold(visit, :in_doubt) }

  :ticketed(@issue_ticket(visit, loads))
}

fn Yard.issue_ticket(edit self, take visit: Visit, take loads: List<Load>) -> Ticket {
  proved require visits.is_complete(visit.weighings)
  proved require visits.are_differences(loads, visit.weighings)

  @leave_traces(visit)
  ticket = Ticket { number: @next_ticket, visit, loads }
  @next_ticket += 1
  @pending_tickets.push(ticket)
  ticket
}

// Call this as a visit is ticketed or settled, once it's off the lists.
fn Yard.leave_traces(edit self, closed: Visit) {
  claim identical(self, Yard { ..old self, traces: @traces })

  places = @listed().flat_map(visit => visit.weighings.map(weighing => weighing.place()))
  @traces += history.traces_of(closed)
  history.prune(edit @traces, places)
}

fn Yard.hold(edit self, take visit: Visit, problem: Problem) -> Outcome {
  proved require if problem.awaits_approval() { visits.can_be_ticketed(visit.weighings) }

  @held.push(Held { visit, problem })
  :held(problem)
}

// The attendant vouches that a visit was one trip, and fully weighed. Returns none unless that's
// all that kept it from a ticket.
pub fn Yard.approve(edit self, number: Int) -> Ticket? {
  claim (result is not none) == any held in old @held {
    held.visit.number == number and held.problem.awaits_approval()
  }

  // The ticket is for the visit that leaves the attendant's list, and no other leaves it.
  claim if result is some(ticket) {
    any at, held in old @held {
      held.visit.number == number
        and held.problem.awaits_approval()
        and ticket.visit == Visit { ..held.visit, is_in_doubt: false }
        and @held == (old @held).without(at)
    }
  }

  // It takes the next number and becomes pending. Nothing else changes.
  claim if result is some(ticket) {
    ticket.number == old @next_ticket
      and @next_ticket == ticket.number + 1
      and @pending_tickets == old @pending_tickets + [ticket]
      and identical(self, Yard {
        ..old self,
        held: @held,
        traces: @traces,
        pending_tickets: @pending_tickets,
        next_ticket: @next_ticket,
      })
  } else {
    identical(self, old self)
  }

  at = try @held.find_where(held => held.visit.number == number and held.problem.awaits_approval())
  approved = Visit { ..@held.remove(at).visit, is_in_doubt: false }
  outcome = @end(approved)
  prove outcome is :ticketed(_)  // The claims above say nothing of a call that panics.
  :ticketed(ticket) = outcome else panic("only a complete visit awaits approval")
  ticket
}

// Call this once the ticket has been written out.
pub fn Yard.forget_ticket(edit self, written: Ticket) {
  claim @pending_tickets == (old @pending_tickets).filter(ticket => ticket != written)
  claim identical(self, Yard { ..old self, pending_tickets: @pending_tickets })

  @pending_tickets.retain(ticket => ticket != written)
}

// Every visit that's held or open.
pub fn Yard.listed(self) -> List<read Visit> {
  var all = List<read Visit>()
  for held in @held { all.push(held.visit) }
  for _, open in @inside { all.push(open) }
  all
}

// The trucks that are believed to be in the yard, in order of arrival.
pub fn Yard.still_inside(self, now: Moment) -> List<Visit> {
  claim every _, visit in @inside { result.has(visit) == not visit.is_overdue(now, @max_stay) }

  @inside.values()
    .filter(visit => not visit.is_overdue(now, @max_stay))
    .sorted_by(visit => visit.number)
}

fn Yard.is_still_inside(self, visit: Visit, now: Moment) -> Bool {
  @inside.get(visit.truck) == visit and not visit.is_overdue(now, @max_stay)
}

// An overdue visit stays open until its truck is weighed again, so that a clock that's wrong for a
// while after a power cut doesn't end them all.
pub fn Yard.for_attendant(self, now: Moment) -> List<Held> {
  claim every held in @held { result.has(held) }
  claim every _, visit in @inside {
    if visit.is_overdue(now, @max_stay) { result.has(Held { visit, problem: :no_departure }) }
  }

  overdue = @inside.values().filter(visit => visit.is_overdue(now, @max_stay))
  all = @held + overdue.map(visit => Held { visit, problem: :no_departure })
  all.sorted_by(held => held.visit.number)
}

// Whether the open and held visits are those from before, less this one.
spec fn Yard.has_lost_only(self, visit: Visit, before: Yard) -> Bool {
  was_held = @inside == before.inside
    and any at, held in before.held { held.visit == visit and @held == before.held.without(at) }
  was_open = @held == before.held
    and before.inside.get(visit.truck) == visit
    and every truck: Plate {
      @inside.get(truck) == if truck == visit.truck { none } else { before.inside.get(truck) }
    }

  was_held or was_open
}

// Closes a visit that's open or held. Returns false if there's no such visit.
pub fn Yard.settle(edit self, number: Int, note: Str, now: Moment) -> Bool {
  claim result
    == ((any held in old @held { held.visit.number == number })
      or (any _, open in old @inside { open.number == number }))

  // The visit that's filed is the one that was asked for, and every other stays where it was.
  claim if result {
    @pending_settlements.last() is some(settled)
      and settled.visit.number == number
      and settled.note == note
      and settled.at == now
      and @pending_settlements == old @pending_settlements + [settled]
      and @has_lost_only(settled.visit, old self)
      and identical(self, Yard {
        ..old self,
        inside: @inside,
        held: @held,
        traces: @traces,
        pending_settlements: @pending_settlements,
      })
  } else {
    identical(self, old self)
  }

  visit = @remove_visit(number) else return false
  @leave_traces(visit)
  @pending_settlements.push(Settlement { visit, note, at: now })
  true
}

fn Yard.remove_visit(edit self, number: Int) -> Visit? {
  if @held.find_where(held => held.visit.number == number) is some(at) {
    return @held.remove(at).visit
  }

  open = @inside.values()
  @inside.swap_remove((try open.first_where(visit => visit.number == number)).truck)
}

// Call this once the settlement has been written out.
pub fn Yard.forget_settlement(edit self, written: Settlement) {
  claim @pending_settlements
    == (old @pending_settlements).filter(settlement => settlement != written)
  claim identical(self, Yard { ..old self, pending_settlements: @pending_settlements })

  @pending_settlements.retain(settlement => settlement != written)
}

// Every visit that a correction could name.
spec fn Yard.all_parts(self) -> [Part] {
  held_parts = @held.map(held => Part {
    visit: held.visit,
    problem: held.problem,
    cut_short_by: held.cut_short_by,
  })

  held_parts + @inside.values().map(visit => Part { visit })
}

spec fn Yard.listed_as(self, numbers: [Int]) -> [Part] {
  @all_parts().filter(part => numbers.has(part.visit.number))
}

fn Yard.parts(self) -> List<Part> {
  claim result == @all_parts()

  held_parts = @held.map(held => Part {
    visit: held.visit,
    problem: held.problem,
    cut_short_by: held.cut_short_by,
  })

  held_parts + @inside.values().map(visit => Part { visit })
}

// Returns the visits with those numbers, or fails with a Refusal.
fn Yard.named(self, numbers: [Int]) -> List<Part> {
  claim if succeeds {
    result == @listed_as(numbers) and every number in numbers {
      any part in result { part.visit.number == number }
    }
  }

  parts = @parts()
  known = Set.of(parts.map(part => part.visit.number))
  var wanted = Set<Int>()
  for at, number in numbers {
    invariant every other: Int { wanted.has(other) == numbers[..at].has(other) }
    invariant every earlier in numbers[..at] { known.has(earlier) }

    if not known.has(number) { fail Refusal.not_listed(number) }
    if not wanted.add(number) { fail Refusal.named_twice(number) }
  }

  parts.filter(part => wanted.has(part.visit.number))
}

// When each truck was weighed on the visits that aren't named, whether they're listed or closed.
fn Yard.traces_except(self, named: [Int]) -> List<Trace> {
  others = @listed().filter(visit => not named.has(visit.number))
  @traces + others.flat_map(visit => history.traces_of(visit))
}

// Whether any open or held visit that has that weighing is in doubt.
pub spec fn Yard.doubts(self, weighing: Place) -> Bool {
  (every _, open in @inside {
    if open.has_weighing(weighing) { open.is_in_doubt }
  })
    and every held in @held {
      if held.visit.has_weighing(weighing) { held.visit.is_in_doubt }
    }
}

// Whether every visit keeps it, on the lists or as it's filed.
pub spec fn Yard.keeps(self, mention: Mention) -> Bool {
  (every _, open in @inside { open.keeps(mention) })
    and (every held in @held { held.visit.keeps(mention) })
    and (every ticket in @pending_tickets { ticket.visit.keeps(mention) })
    and every settled in @pending_settlements { settled.visit.keeps(mention) }
}

spec fn Corrected.visit(self) -> Visit {
  match self {
    :ticketed(ticket) => ticket.visit
    :held(held, _) => held.visit
    :in_yard(visit, _) => visit
  }
}

// Makes one finished visit out of those that the change names, or changes just the plate of a truck
// that's still in the yard. Otherwise it fails with a Refusal.
pub fn Yard.correct(edit self, change: Change, now: Moment, round_trip: Duration) -> Corrected {
  claim if fails { identical(self, old self) }

  // It has the weighings of the visits that were named, each of which was open or held.
  claim if succeeds {
    named = (old self).listed_as(change.visits)
    corrections.has_weighings_of(result.visit(), named.map(part => part.visit))
      and every number in change.visits {
        any part in named { part.visit.number == number }
      }
  }

  // It shows what each of those was first recorded as, their earlier notes and this one.
  claim if succeeds {
    every part in (old self).listed_as(change.visits) {
      result.visit().has_record_of(part.visit, Correction { at: now, note: change.note })
    }
  }

  claim every mention: Mention {
    if (old self).keeps(mention) { @keeps(mention) }
  }

  // A weighing that was in doubt still is, and isn't on the ticket.
  claim every place: Place {
    if (old self).doubts(place) {
      @doubts(place)
        and if succeeds and result is :ticketed(ticket) { not ticket.visit.has_weighing(place) }
    }
  }

  // It does one of its two jobs.
  claim if succeeds and result is :in_yard(visit, old_plate) {
    @follows_plate_fix(old self, change, now, visit, old_plate)
  }

  claim if succeeds and result is not :in_yard(_, _) {
    @follows_join(old self, change, round_trip, result)
  }

  // The latest weighing is remembered as it was first told.
  claim @on_scale?.receipt.as_first_told() == (old @on_scale)?.receipt.as_first_told()
    and @on_scale?.may_have_left == (old @on_scale)?.may_have_left
    and @just_left?.as_first_told() == (old @just_left)?.as_first_told()

  claim identical(self, Yard {
    ..old self,
    inside: @inside,
    held: @held,
    traces: @traces,
    on_scale: @on_scale,
    just_left: @just_left,
    pending_tickets: @pending_tickets,
    next_ticket: @next_ticket,
  })

  parts = @named(change.visits)
  corrected = if parts is [only]
      and change.truck is some(truck)
      and change.job is none
      and @is_still_inside(only.visit, now) {
    @fix_plate(only.visit, truck, Correction { at: now, note: change.note })
  } else {
    @join(parts, change, now, round_trip)
  }

  mark_latest(edit @on_scale, edit @just_left, corrected)
  corrected
}

// Whether this is the yard from before, once the change has fixed that visit's plate.
spec fn Yard.follows_plate_fix(
  self,
  before: Yard,
  change: Change,
  now: Moment,
  visit: Visit,
  old_plate: Plate,
) -> Bool {
  open = before.inside.get(old_plate) else return false

  // A visit stays open only if it was named alone, with no job, and its truck is still in the yard.
  may_stay_open = (every number in change.visits { number == open.number })
    and change.job is none
    and not open.is_overdue(now, @max_stay)

  // It moves to a plate that had no open visit, and only its record of corrections changes with it.
  has_moved = change.truck == visit.truck
    and not before.inside.has(visit.truck)
    and visit == Visit { ..open, truck: visit.truck, audit: visit.audit }
    and @inside.get(visit.truck) == visit
    and not @inside.has(old_plate)

  keeps_the_rest = @held == before.held
    and @pending_tickets == before.pending_tickets
    and @next_ticket == before.next_ticket
    and every other: Plate {
      if other != old_plate and other != visit.truck {
        @inside.get(other) == before.inside.get(other)
      }
    }

  may_stay_open and has_moved and keeps_the_rest
}

// Moves an open visit to another plate, or fails with a Refusal.
fn Yard.fix_plate(edit self, open: Visit, truck: Plate, correction: Correction) -> Corrected {
  @check_plate_is_free(open, truck, correction.at)
  visit = corrections.with_plate(open, truck, correction)
  _ = @inside.swap_remove(open.truck)
  @inside[truck] = visit
  :in_yard(visit, open.truck)
}

// Fails with a Refusal unless the open visit can go on under that plate.
fn Yard.check_plate_is_free(self, open: Visit, truck: Plate, now: Moment) {
  if truck == open.truck { fail Refusal.changes_nothing }
  if @inside.get(truck) is some(other) { fail Refusal.plate_in_use(truck, other.number) }

  // Its last weighing is yet to come, so any since its first would be in between.
  first = open.weighings[0].place()
  next = Place { number: @next_weighing, at: now }
  if history.has_between(@traces_except([open.number]), truck, first, next) {
    fail Refusal.weighed_since(truck)
  }
}

// Whether this is the yard from before, once the change has made that finished visit.
spec fn Yard.follows_join(
  self,
  before: Yard,
  change: Change,
  round_trip: Duration,
  corrected: Corrected,
) -> Bool {
  // The named visits leave the lists, and every other stays where it was.
  other_held = before.held.filter(held => not change.visits.has(held.visit.number))
  has_other_open = every truck: Plate {
    open = before.inside.get(truck)
    @inside.get(truck)
      == if open is some(visit) and change.visits.has(visit.number) { none } else { open }
  }

  // The finished visit gets the next ticket, or awaits approval.
  parts = before.listed_as(change.visits)
  can_skip_approval = corrections.can_skip_approval(parts, corrected.visit(), @max_stay, round_trip)
  has_right_outcome = match corrected {
    :ticketed(ticket) => can_skip_approval
      and @held == other_held
      and @pending_tickets == before.pending_tickets + [ticket]
      and ticket.number == before.next_ticket
      and @next_ticket == ticket.number + 1
    :held(held, _) => not can_skip_approval
      and @held == other_held + [held]
      and held.problem.awaits_approval()
      and @pending_tickets == before.pending_tickets
      and @next_ticket == before.next_ticket
    :in_yard(_, _) => false
  }

  // Fixing a typo doesn't wave a doubtful visit through.
  is_safe = if corrected is :ticketed(ticket) {
    last = ticket.visit.last_weighing()
    not ticket.visit.is_overdue(last.at, @max_stay)
      and every part in parts { corrections.is_beyond_doubt(part, last) }
  }

  has_other_open and has_right_outcome and is_safe
}

// Replaces the parts with one finished visit, or fails with a Refusal.
fn Yard.join(
  edit self,
  parts: [Part],
  change: Change,
  now: Moment,
  round_trip: Duration,
) -> Corrected {
  proved require parts == @listed_as(change.visits)

  (visit, loads) = corrections.join(parts.map(part => part.visit), change, now)
  @check_no_overlap(visit, change.visits)
  prove every place: Place {
    if @doubts(place) and visit.has_weighing(place) { visit.is_in_doubt }
  }

  prove every mention: Mention {
    if @keeps(mention) { visit.keeps(mention) }
  } by {
    prove if @keeps(mention) {
      every part in parts { part.visit.keeps(mention) }
    }

    prove if @keeps(mention) {
      every named in parts.map(part => part.visit) { named.keeps(mention) }
    }
  }

  @inside.retain((_, open) => not change.visits.has(open.number))
  @held.retain(held => not change.visits.has(held.visit.number))

  if corrections.reason_to_hold(parts, visit, @max_stay, round_trip) is some(problem) {
    held = Held { visit, problem }
    @held.push(held)
    return :held(held, loads)
  }

  :ticketed(@issue_ticket(visit, loads))
}

// Fails with a Refusal if a visit that isn't named has the truck somewhere else at the time.
fn Yard.check_no_overlap(self, joined: Visit, named: [Int]) {
  truck = joined.truck
  first = joined.weighings[0].place()
  last = joined.last_weighing().place()
  if @inside.get(truck) is some(open)
      and not named.has(open.number)
      and open.weighings[0].place() < first {
    fail Refusal.still_open(truck, open.number)
  }

  if history.has_between(@traces_except(named), truck, first, last) {
    fail Refusal.weighed_between(truck)
  }
}

// Whether the attendant has approved or settled the visit of the latest weighing. Until the next
// weighing, only a correction can also move it, and the receipt tells of that.
pub fn Yard.was_closed_by_hand(self, latest: Receipt) -> Bool {
  match latest.outcome {
    :in_yard => @inside.get(latest.truck)?.number != latest.visit
    :held(_) => not @held.any(held => held.visit.number == latest.visit)
    :ticketed(_) => false
  }
}
