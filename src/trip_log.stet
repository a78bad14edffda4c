// Puts one trip together with all that's needed to tell which readings are its own.
import ./air { Reading }
import ./drill { Drill, Trip }

pub data TripLog {
  trip: Trip,
  // When the person came out of their trip before this one.
  last_out: Moment?,
  // All of the person's that count, on any trip, the oldest first.
  readings: [Reading],
}

// `by_name` is the inbox's readings, which are worked out once for all the trips.
pub fn TripLog.new(drill: Drill, index: Size, by_name: Map<Text, List<Reading>>) -> TripLog {
  trip = drill.trips[index]
  TripLog {
    trip,
    last_out: drill.last_out(trip.name, before: index),
    readings: readings_of(by_name, trip.name),
  }
}

pub fn readings_of(by_name: Map<Text, List<Reading>>, name: Str) -> [Reading] {
  if by_name.get(name) is some(found) { found } else { [] }
}
