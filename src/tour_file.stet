// Reads and writes tour.json, where stops and hotels go by name.
import json { Json }
import ./mistake { Mistake }
import ./tour {
  Hotel, Name, Nights, Stop, Tour, Town, has_distinct_ids, has_distinct_names, key_of,
}
import ./visits { Visit }

data TourEntry { name: Name, stops: List<StopEntry>, towns: List<TownEntry> }
data StopEntry { town: Name, nights: Nights, visits: List<Visit> = [] }
data TownEntry { name: Name, hotels: List<Name> }

TourEntry is Json { is_saved = true }

// Dates run from the year 0 to 9999.
const days_in_calendar = 3_652_425

pub fn read(source: [u8]) -> Tour {
  entry = json.decode_strict<TourEntry>(source) catch e { fail Mistake { message: "{e}" } }
  towns = towns_of(entry.towns)
  if entry.stops.is_empty() { fail Mistake { message: "the tour has no stops" } }

  var stops = List<Stop>()
  for stop in entry.stops {
    town = towns.find_where(listed => key_of(listed.name) == key_of(stop.town))
      else fail Mistake { message: "{stop.town} is a stop, but isn't among the towns" }
    if stop.nights > days_in_calendar {
      fail Mistake { message: "the stop in {stop.town} is longer than the calendar" }
    }

    stops.push(Stop { town, nights: stop.nights, visits: stop.visits })
  }

  Tour.new(entry.name, towns, stops)
}

// Gives each hotel an id of its own.
fn towns_of(entries: [TownEntry]) -> List<Town> {
  claim if succeeds { has_distinct_ids(result) and has_distinct_names(result) }

  if first_repeat(entries.map(entry => entry.name)) is some(name) {
    fail Mistake { message: "{name} is among the towns twice" }
  }

  var towns = List<Town>(), next_id = 0
  for done, entry in entries {
    invariant towns.size == done and every at, town in towns { town.name == entries[at].name }
    invariant next_id >= 0 and every town in towns, hotel in town.hotels { hotel.id < next_id }

    if entry.hotels.is_empty() { fail Mistake { message: "{entry.name} has no hotels" } }
    if first_repeat(entry.hotels) is some(name) {
      fail Mistake { message: "{entry.name} has the hotel {name} twice" }
    }

    hotels =
      List.filled_by(entry.hotels.size, at => Hotel { id: next_id + at, name: entry.hotels[at] })
    next_id += hotels.size
    towns.push(Town { name: entry.name, hotels })
  }

  towns
}

fn first_repeat(names: [Name]) -> Text? {
  claim if result is none {
    every a in 0..names.size, b in 0..names.size { a == b or key_of(names[a]) != key_of(names[b]) }
  }

  var seen = Set<Text?>()
  for done, name in names {
    invariant every at in 0..done { seen.has(key_of(names[at])) }
    invariant every a in 0..done, b in 0..done { a == b or key_of(names[a]) != key_of(names[b]) }

    key = key_of(name)
    if seen.has(key) { return name }
    seen.add(key)
  }

  none
}

pub fn write(tour: Tour) -> Text {
  entry = TourEntry {
    name: tour.name,
    stops: tour.stops.map(stop => StopEntry {
      town: tour.towns[stop.town].name,
      nights: stop.nights,
      visits: stop.visits,
    }),
    towns: tour.towns.map(town => TownEntry {
      name: town.name,
      hotels: town.hotels.map(hotel => hotel.name),
    }),
  }

  "{json.pretty(json.encode(entry))}\n"
}
