// All that the recorder has to remember, and the rules for changing it.
import ./scale { Steady }
import ./visits { Load, Plate, Problem, Stage, Visit, Weighing }

pub type Ticket {
  pub readonly number: Int,
  pub readonly visit: Visit,
  pub readonly loads: List<Load>,
}
  claim visits.is_complete(@visit.weighings)
  claim visits.are_differences(@loads, @visit.weighings)

// A visit that ended without a ticket, and is waiting for the attendant.
pub data Held { visit: Visit, problem: Problem }

pub type Outcome = in_yard | ticketed(Ticket) | held(Problem)

// What the driver is told about a weighing.
pub data Receipt { visit: Int, truck: Plate, weighing: Weighing, outcome: Outcome }

pub type Yard {
  pub max_stay: Duration,
  pub readonly inside: Map<Plate, Visit> = Map(),
  pub readonly held: List<Held> = [],
  // Tickets that have their numbers, but may not have been written out yet.
  pub readonly pending_tickets: List<Ticket> = [],
  pub readonly next_visit: Int = 1,
  pub readonly next_ticket: Int = 1,
}
  claim every truck, visit in @inside { visit.truck == truck }
  claim every ticket in @pending_tickets { ticket.number < @next_ticket }

pub fn Yard.new(max_stay: Duration) -> Yard { Yard { max_stay } }

// Adds a weighing to the truck's visit, and ends the visit if it's a departure.
pub fn Yard.record(edit self, truck: Plate, stage: Stage, steady: Steady, now: Moment) -> Receipt {
  claim result.truck == truck and result.weighing == Weighing { stage, kg: steady.kg, at: now }

  // A ticket is for the visit that this truck had open, which it ends, and takes the next number.
  claim if result.outcome is :ticketed(ticket) {
    (old @inside).get(truck) is some(open)
      and not open.is_overdue(now, @max_stay)
      and ticket.visit.number == open.number
      and ticket.visit.truck == truck
      and ticket.visit.weighings == open.weighings + [result.weighing]
      and not @inside.has(truck)
      and ticket.number == old @next_ticket
      and @next_ticket == ticket.number + 1
      and @pending_tickets == old @pending_tickets + [ticket]
  } else {
    @pending_tickets == old @pending_tickets and @next_ticket == old @next_ticket
  }

  // An arrival always starts afresh, and a visit that it cuts short goes to the attendant.
  claim if stage is :arrival(_) {
    @inside.get(truck) is some(visit)
      and visit.weighings == [result.weighing]
      and if (old @inside).get(truck) is some(open) { @held.last()?.visit == open }
  }

  claim every other: Plate {
    if other != truck { @inside.get(other) == (old @inside).get(other) }
  }

  weighing = Weighing { stage, kg: steady.kg, at: now }
  visit = @take_visit(truck, weighing)
  number = visit.number
  if stage is :departure {
    return Receipt { visit: number, truck, weighing, outcome: @end(visit) }
  }

  @inside[truck] = visit
  Receipt { visit: number, truck, weighing, outcome: :in_yard }
}

// Takes the truck off the yard list, and returns the visit that the weighing continues or begins.
fn Yard.take_visit(edit self, truck: Plate, weighing: Weighing) -> Visit {
  if @inside.swap_remove(truck) is some(open) {
    if weighing.stage is not :arrival(_) and not open.is_overdue(weighing.at, @max_stay) {
      return Visit { ..open, weighings: open.weighings + [weighing] }
    }

    @held.push(Held { visit: open, problem: :no_departure })
  }

  @next_visit += 1
  Visit { number: @next_visit - 1, truck, weighings: [weighing] }
}

fn Yard.end(edit self, take visit: Visit) -> Outcome {
  loads = visit.loads() catch problem {
    @held.push(Held { visit, problem })
    return :held(problem)
  }

  ticket = Ticket { number: @next_ticket, visit, loads }
  @next_ticket += 1
  @pending_tickets.push(ticket)
  :ticketed(ticket)
}
