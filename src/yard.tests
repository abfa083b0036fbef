import ./helpers { steady }
import ./scale { Weight }

// A truck drives on, is weighed, and drives off.
fn Yard.cross(edit self, truck: Plate, stage: Stage, kg: Weight, after: Duration = 0s) -> Outcome {
  @record(truck, stage, steady(kg), Moment.epoch() + after).outcome
}

fn Yard.ticketed(self) -> List<(Int, Text, List<Int>)> {
  @pending_tickets.map(
    ticket => (ticket.number, "{ticket.visit.truck}", ticket.loads.map(load => load.kg))
  )
}

test "trucks that leave in another order keep their own weighings" {
  var yard = Yard(4h)
  expect yard.cross("A", :arrival(:both), 30_000) is :in_yard
  expect yard.cross("B", :arrival(:dump), 25_000) is :in_yard
  expect yard.cross("A", :between, 12_000) is :in_yard
  expect yard.cross("B", :departure, 10_000) is :ticketed(_)
  expect yard.cross("A", :departure, 28_000) is :ticketed(_)
  expect yard.ticketed() == [(1, "B", [15_000]), (2, "A", [18_000, 16_000])]
  expect yard.inside.is_empty() and yard.held.is_empty()
}

test "a truck that left unweighed is paired with its new arrival" {
  var yard = Yard(4h)
  _ = yard.cross("A", :arrival(:dump), 30_000)
  _ = yard.cross("A", :arrival(:dump), 25_000)
  _ = yard.cross("A", :departure, 12_000)
  expect yard.ticketed() == [(1, "A", [13_000])]
  expect yard.held is [held] and held.visit.number == 1 and held.problem is :no_departure
}

test "a truck that came in unweighed makes one visit for the attendant" {
  var yard = Yard(4h)
  _ = yard.cross("A", :between, 12_000)
  expect yard.cross("A", :departure, 28_000) is :held(:no_arrival)
  expect yard.held.size == 1 and yard.pending_tickets.is_empty()
}

test "yesterday's arrival isn't paired with today's departure" {
  var yard = Yard(4h)
  _ = yard.cross("A", :arrival(:dump), 30_000)
  expect yard.cross("A", :departure, 12_000, after: 24h) is :held(:no_arrival)
  expect yard.held.map(held => held.problem) == [:no_departure, :no_arrival]
}
