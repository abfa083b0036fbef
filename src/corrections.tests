import ./scale { Weight }
import ./visits { Stage }

// Each weighing is given with its number. The clock goes back a minute from each to the next.
fn visit(number: Int, truck: Plate, steps: [(Int, Stage, Weight)]) -> Visit {
  weighings = steps.map(((order, stage, kg)) => Weighing {
    stage,
    kg,
    at: Moment.epoch() - 1m * order,
    number: order,
  })

  Visit { number, truck, weighings, first_outage: :not_yet }
}

fn Visit.from_earlier_release(take self) -> Visit {
  Visit { ..self, weighings: @weighings.map(weighing => Weighing { ..weighing, number: none }) }
}

fn corrected(parts: [Visit], truck: Plate? = none, job: Job? = none) -> Visit {
  change = Change { visits: parts.map(part => part.number), note: "checked", truck, job }
  join(parts, change, Moment.epoch()).0
}

test "a joined visit has the lowest number, and its weighings as they were recorded" {
  ends = visit(1, "AB12", [(1, :arrival(:both), 30_000), (3, :departure, 28_000)])
  middle = visit(2, "AB21", [(2, :between, 12_000)])
  parts = each([ends, middle], [middle, ends])
  expect corrected(parts) fails :plates_differ

  joined = corrected(parts, "AB21")
  expect joined.number == 1 and joined.truck == "AB21"
  expect joined.weighings == [ends.weighings[0], middle.weighings[0], ends.weighings[1]]
}

test "each correction is kept, and what each visit was first recorded as" {
  arrived = visit(1, "A", [(1, :arrival(:collect), 30_000)])
  departed = visit(2, "B", [(2, :departure, 12_000)])
  twice = corrected([corrected([departed, arrived], "C", :dump)], "D")
  expect twice.job() == :dump
  expect twice.audit == Audit {
    originals: [
      Original { number: 1, truck: "A", job: :collect },
      Original { number: 2, truck: "B", job: none },
    ],
    corrections: List.filled(2, Correction { at: Moment.epoch(), note: "checked" }),
  }
}

test "a correction has to change something" {
  whole = visit(1, "A", [(1, :arrival(:dump), 30_000), (2, :departure, 12_000)])
  expect corrected([whole], each(none, "A"), each(none, Job.dump)) fails :changes_nothing
}

test "the result has to be a whole visit, in order, with loads that go the right way" {
  arrived = visit(1, "A", [(2, :arrival(:dump), 30_000)])
  expect corrected([arrived], "B") fails :no_ticket(:no_departure)
  expect corrected([visit(1, "A", [(1, :departure, 12_000)])], "B", :dump) fails :no_ticket(
    :no_arrival
  )
  expect corrected([arrived, visit(2, "A", [(1, :departure, 12_000)])]) fails :out_of_order
  expect corrected([arrived, visit(2, "A", [(3, :arrival(:dump), 12_000)])]) fails :out_of_order
  expect corrected([
    arrived,
    visit(2, "A", [(3, :departure, each(30_000, 30_001))]),
  ]) fails :no_ticket(:no_load(:rubble))
  expect corrected(
    [arrived, visit(2, "A", [(3, :departure, 12_000)])],
    job: :both,
  ) fails :no_ticket(:no_middle_weighing)
  expect corrected([
    arrived,
    visit(2, "A", [(3, :between, 12_000), (4, :departure, 20_000)]),
  ]) fails :no_ticket(:extra_weighing)
}

test "an earlier release's weighings are joined by their times, and before any later one" {
  arrived = visit(1, "A", [(1, :arrival(:dump), 30_000)]).from_earlier_release()
  departed = visit(2, "A", [(2, :departure, 12_000)])
  expect corrected([departed, arrived]).weighings == arrived.weighings + departed.weighings
  expect corrected([arrived, departed.from_earlier_release()]) fails :out_of_order

  whole =
    visit(1, "A", [(1, :arrival(:dump), 30_000), (2, :departure, 12_000)]).from_earlier_release()
  expect corrected([whole], "B").weighings == whole.weighings
}
