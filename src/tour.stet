// The tour as the planner arranges it: its stops in order, and each town's hotels by rank.
import unicode
import ./rooms { HotelId }
import ./visits { Visit }

pub type Name = Text where not it.is_blank(), "can't be blank"
pub type Nights = Size where it >= 1

// Names match whatever their case and spacing, since people type them in more than one file.
// The result is never none. Being optional lets a proof use it without showing that there's memory
// for it.
pub fn key_of(name: Str) -> Text? { unicode.name_key(unicode.words(name).join(" ")) }

pub data Hotel { id: HotelId, name: Name }

// The best hotel comes first. A tour that comes back to a town uses the same ranking both times.
pub data Town { name: Name, hotels: List<Hotel> } where not hotels.is_empty()

// `town` is a position in the tour's towns.
pub data Stop { town: Size, nights: Nights, visits: List<Visit> = [] }

// Whether each hotel has a number of its own. Two that shared one would share a block.
pub spec fn has_distinct_ids(towns: [Town]) -> Bool {
  every a in 0..towns.size, b in 0..towns.size {
    every i in 0..towns[a].hotels.size, j in 0..towns[b].hotels.size {
      if towns[a].hotels[i].id == towns[b].hotels[j].id { a == b and i == j }
    }
  }
}

// Whether a town's name and a hotel's can only mean one hotel.
pub spec fn has_distinct_names(towns: [Town]) -> Bool {
  every a in 0..towns.size, b in 0..towns.size {
    a == b or key_of(towns[a].name) != key_of(towns[b].name)
  }
    and every town in towns, i in 0..town.hotels.size, j in 0..town.hotels.size {
      i == j or key_of(town.hotels[i].name) != key_of(town.hotels[j].name)
    }
}

pub type Tour {
  pub readonly name: Name,
  pub readonly towns: List<Town>,
  pub readonly stops: List<Stop>,
}
  claim not @stops.is_empty() and every stop in @stops { stop.town < @towns.size }
  claim has_distinct_ids(@towns)
  claim has_distinct_names(@towns)

pub fn Tour.new(take name: Name, take towns: List<Town>, take stops: List<Stop>) -> Tour {
  require not stops.is_empty() and every stop in stops { stop.town < towns.size }
  proved require has_distinct_ids(towns) and has_distinct_names(towns)

  Tour { name, towns, stops }
}

pub fn Tour.town_at(self, stop: Size) -> read Town { @towns[@stops[stop].town] }

// A hotel's place is its town's position and then its rank. The lists have the hotels in that
// order.
pub type Place = (Size, Size)

pub fn Tour.places(self) -> Map<HotelId, Place> {
  var places = Map<HotelId, Place>()
  for at, town in @towns {
    for rank, hotel in town.hotels { places[hotel.id] = (at, rank) }
  }

  places
}

// The town's name and the hotel's.
pub fn Tour.names_at(self, place: Place) -> (Text, Text) {
  town = @towns[place.0]
  (town.name, town.hotels[place.1].name)
}

pub fn Tour.nights(self) -> Int { @stops.sum(stop => stop.nights) }

// Each stop takes its nights and its visits with it.
pub fn Tour.swap_stops(edit self, a: Size, b: Size) {
  require a < @stops.size and b < @stops.size
  claim @stops[a] == (old @stops)[b] and @stops[b] == (old @stops)[a]
  claim is_permutation(@stops, old @stops) and @towns == old @towns

  @stops.swap(a, b)
}

// Returns false, and changes nothing, if that would leave a stop without a night.
pub fn Tour.move_night(edit self, from: Size, to: Size) -> Bool {
  require from < @stops.size and to < @stops.size and from != to
  claim result == ((old @stops)[from].nights > 1)
  claim @stops.size == (old @stops).size and @towns == old @towns
  claim every at, stop in @stops {
    before = (old @stops)[at]
    moved = if result and at == from { -1 } else if result and at == to { 1 } else { 0 }
    stop.nights == before.nights + moved
      and stop.town == before.town
      and stop.visits == before.visits
  }

  // The tour stays as long as it was sold.
  claim @stops.sum(stop => stop.nights) == (old @stops).sum(stop => stop.nights)

  if @stops[from].nights == 1 { return false }
  @stops[from].nights -= 1
  @stops[to].nights += 1
  true
}

pub fn Tour.swap_hotels(edit self, town: Size, a: Size, b: Size) {
  require town < @towns.size and a < @towns[town].hotels.size and b < @towns[town].hotels.size
  claim @stops == old @stops and @towns.size == (old @towns).size
  claim every at, other in @towns { at == town or other == (old @towns)[at] }
  claim @towns[town].name == (old @towns)[town].name
  claim @towns[town].hotels[a] == (old @towns)[town].hotels[b]
  claim is_permutation(@towns[town].hotels, (old @towns)[town].hotels)

  @towns[town].hotels.swap(a, b)
}

// Each hotel is given by its town's position and its rank.
pub proof fn names_mean_one_hotel(tour: Tour, a: Size, i: Size, b: Size, j: Size) {
  require a < tour.towns.size and i < tour.towns[a].hotels.size
  require b < tour.towns.size and j < tour.towns[b].hotels.size
  claim (key_of(tour.towns[a].name) == key_of(tour.towns[b].name)
      and key_of(tour.towns[a].hotels[i].name) == key_of(tour.towns[b].hotels[j].name))
    == (a == b and i == j)
}
