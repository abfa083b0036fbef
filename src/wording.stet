// What drivers and the attendant read: the recorder's answers, its news of the scale, tickets,
// settlements and the list. Usage and the messages of failures stay with the code that gives them.
import unicode
import zone { Zone }
import ./corrections { Refusal }
import ./visits { Load, Problem, Stage, Visit }
import ./yard { Corrected, News, Receipt, Settlement, Ticket, Yard }

// Why a request for a weighing is refused.
pub const lost_zero = "the scale has lost its zero, so zero it with nothing on it"
pub const never_steady = "the weight didn't settle"
pub const silent_scale = "the scale isn't sending weights"
pub const empty_scale = "there's no truck on the scale"
pub const stale_request = "the truck may have moved since you asked, so ask again"

pub fn not_cleared(last: Receipt) -> Text {
  "the scale hasn't been empty since {last.truck} was weighed, so drive off and on again"
}

// Why the attendant can't close a visit.
pub fn not_listed(visit: Int) -> Text { "visit {visit} isn't on the yard list" }
pub fn not_awaiting_approval(visit: Int) -> Text { "visit {visit} isn't waiting for approval" }

fn kilograms(kg: Int) -> Text { "{kg.with_commas()} kg" }
fn local_time(at: Moment, local: Zone) -> Text { local.format("%Y-%m-%d %H:%M %Z", at) }

table stage_words(stage: Stage) -> Str {
  :arrival(:dump)    => "arrived to dump"
  :arrival(:collect) => "arrived to collect"
  :arrival(:both)    => "arrived to dump and collect"
  :between           => "weighed again"
  :departure         => "departed"
}

table problem_words(problem: Problem) -> Str {
  :no_arrival         => "not weighed on arrival"
  :no_middle_weighing => "not weighed between dumping and loading"
  :no_departure       => "not weighed on departure"
  :extra_weighing     => "weighed more often than its job needs"
  :no_load(:rubble)   => "no lighter after dumping"
  :no_load(:stone)    => "no heavier after loading"
  :in_doubt           => "may have left and come back during an outage"
  :may_be_two_trips   => "may be two trips"
  :may_lack_middle    => "may have missed its middle weighing"
}

fn loads_text(loads: [Load]) -> Text {
  loads.map(load => "{kilograms(load.kg)} of {load.cargo.name}").join(" and ")
}

pub fn ticket_summary(ticket: Ticket) -> Text {
  "Ticket {ticket.number}: {loads_text(ticket.loads)}."
}

pub fn settled_text(visit: Int) -> Text { "Visit {visit} is settled." }

pub fn corrected_text(corrected: Corrected) -> Text {
  match corrected {
    :ticketed(ticket) =>
      "Visit {ticket.visit.number}: {ticket.visit.truck} corrected. {ticket_summary(ticket)}"
    :held(held, loads) =>
      "Visit {held.visit.number}: {held.visit.truck} corrected to {loads_text(loads)}. "
        + "Needs approval: {problem_words(held.problem)}."
    :in_yard(visit, old_plate) =>
      "Visit {visit.number}: {old_plate} corrected to {visit.truck}. Still in the yard."
  }
}

pub fn preview_text(corrected: Corrected) -> Text { "Preview. {corrected_text(corrected)}" }

pub fn refusal_text(refusal: Refusal) -> Text {
  match refusal {
    :not_listed(visit) => not_listed(visit)
    :named_twice(visit) => "visit {visit} is named twice"
    :plates_differ => "the plates differ, so give the right one with --truck"
    :changes_nothing => "that would change nothing"
    :out_of_order => "the result would have a weighing before an arrival or after a departure"
    :no_ticket(problem) => "the result couldn't be ticketed: {problem_words(problem)}"
    :still_open(truck, visit) => "{truck}'s visit {visit} is still open from before these weighings"
    :weighed_between(truck) => "{truck} was weighed in between, on another visit"
    :plate_in_use(truck, visit) => "{truck}'s visit {visit} is still open"
    :weighed_since(truck) => "{truck} has been weighed on another visit since this one began"
  }
}

fn weighing_text(receipt: Receipt) -> Text {
  weighing = receipt.weighing
  event = "{receipt.truck} {stage_words(weighing.stage)} at {kilograms(weighing.kg)}"
  "Visit {receipt.visit}: {event}."
}

pub fn receipt_text(receipt: Receipt) -> Text {
  ending = match receipt.outcome {
    :in_yard => ""
    :ticketed(ticket) => " {ticket_summary(ticket)}"
    :held(problem) => " No ticket, see the attendant: {problem_words(problem)}."
  }

  weighing_text(receipt) + ending
}

pub fn repeat_text(receipt: Receipt, is_closed: Bool) -> Text {
  if receipt.corrected_to is not none {
    return "Already recorded. {weighing_text(receipt)} The attendant has corrected this visit."
  }

  if not is_closed { return "Already recorded. {receipt_text(receipt)}" }
  "Already recorded. {weighing_text(receipt)} The attendant has closed this visit."
}

pub fn news_text(news: News) -> Text {
  match news {
    :zero_lost => "the scale has lost its zero"
    :zero_back => "the scale has its zero again"
    :truck_left(truck) => "{truck} has left the scale"
    :truck_stayed(truck) => "{truck} is still on the scale"
    :weight_changed(truck) => "the weight on the scale has changed since {truck} was weighed"
  }
}

fn weighings_table(visit: Visit, local: Zone) -> Text {
  var rows = List<List<Text>>()
  for weighing in visit.weighings {
    rows.push([local_time(weighing.at, local), stage_words(weighing.stage), kilograms(weighing.kg)])
  }

  unicode.format_table(rows, [:left, :left, :right])
}

// This ends a corrected visit's ticket or settlement.
fn audit_text(visit: Visit, local: Zone) -> Text {
  audit = visit.audit else return ""
  var text = "\n"
  for original in audit.originals {
    arrival = if original.job is some(job) { ", and {stage_words(:arrival(job))}" } else { "" }
    text += "Visit {original.number} was recorded as {original.truck}{arrival}.\n"
  }

  for correction in audit.corrections {
    text += "Corrected by the attendant, {local_time(correction.at, local)}: {correction.note}\n"
  }

  text
}

pub fn ticket_text(ticket: Ticket, local: Zone) -> Text {
  var loads = List<List<Text>>()
  for load in ticket.loads {
    label = match load.cargo {
      :rubble => "Rubble dumped"
      :stone => "Stone collected"
    }

    loads.push([label, kilograms(load.kg)])
  }

  "Ticket {ticket.number}\nTruck {ticket.visit.truck}, visit {ticket.visit.number}\n\n"
    + "{weighings_table(ticket.visit, local)}\n{unicode.format_table(loads, [:left, :right])}"
    + audit_text(ticket.visit, local)
}

pub fn settlement_text(settlement: Settlement, local: Zone) -> Text {
  visit = settlement.visit
  "Settled by the attendant, {local_time(settlement.at, local)}\n"
    + "Truck {visit.truck}, visit {visit.number}\n\n"
    + "{weighings_table(visit, local)}\n{settlement.note}\n"
    + audit_text(visit, local)
}

fn list_entry(visit: Visit, remark: Str, local: Zone) -> Text {
  weighings = weighings_table(visit, local).lines().map(line => "    {line}\n").join("")
  "  Visit {visit.number}: {visit.truck}{remark}\n{weighings}"
}

pub fn yard_list(state: Yard, now: Moment, local: Zone) -> Text {
  inside = state.still_inside(now)
  var text = "Trucks still in the yard: {inside.size}\n"
  for visit in inside { text += list_entry(visit, "", local) }

  problems = state.for_attendant(now)
  text += "Visits for the attendant: {problems.size}\n"
  for held in problems {
    text += list_entry(held.visit, ", {problem_words(held.problem)}", local)
  }

  if state.on_scale is some(standing) {
    text += "Last seen on the scale: {standing.receipt.truck}\n"
  }

  for ticket in state.pending_tickets { text += "Ticket {ticket.number} is pending\n" }
  text
}
