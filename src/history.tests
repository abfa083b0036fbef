type Truck = a | b

// A weighing that's still on the lists, or the trace of one that isn't.
type Mark = listed | closed(Truck)

fn Truck.plate(self) -> Plate {
  if self is :a { "A" } else { "B" }
}

test "pruning changes no answer about two weighings that are listed or yet to come" (
  marks: List<Mark>,
) {
  var all = List<Trace>(), listed = List<Place>()
  for index, mark in marks {
    place = Place { number: index + 1, at: Moment.epoch() }
    match mark {
      :listed => listed.insert(0, place)
      :closed(truck) => all.push(Trace { truck: truck.plate(), place })
    }
  }

  var kept = copy all
  prune(edit kept, listed)
  expect kept.size <= listed.size * Truck.all.size

  listed.push(Place { number: marks.size + 1, at: Moment.epoch() })
  for first in listed {
    for last in listed {
      for truck in Truck.all {
        expect has_between(kept, truck.plate(), first, last)
          == has_between(all, truck.plate(), first, last)
      }
    }
  }
}
