// When each truck was weighed on the visits that have been ticketed or settled. A correction has to
// know, and their files may have been archived.
import ./visits { Place, Plate, Visit }

pub data Trace { truck: Plate, place: Place }

pub fn traces_of(visit: Visit) -> List<Trace> {
  visit.weighings.map(weighing => Trace { truck: visit.truck, place: weighing.place() })
}

pub fn has_between(traces: [Trace], truck: Plate, first: Place, last: Place) -> Bool {
  traces.any(trace => trace.truck == truck and first < trace.place <= last)
}

// A correction only asks about the time between two weighings that are on the lists. So nothing
// from before the oldest matters, and one trace of a truck is enough from each to the next.
pub fn prune(edit traces: List<Trace>, take listed: List<Place>) {
  listed.sort()
  var seen = Set<(Plate, Int)>()
  traces.retain(trace => {
    earlier = listed.partition_point(place => place < trace.place)
    earlier > 0 and seen.add((trace.truck, earlier))
  })
}
