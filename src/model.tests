// A slow model that follows the words of the spec and the notes, and shares none of the program's
// code. Days count from the end of April 2027, so Mondays are 3, 10, ….
import io
import ./app { Direction }
import ./fixtures { may }

// So few days and rooms that groups are always in each other's way.
pub type Day = Int where 1 <= it <= 14
pub type Few = Int where 1 <= it <= 4
pub type FewOrNone = Int where 0 <= it <= 4

pub table Inn | town: Str {
  aurora      | "Rome"
  borgo       | "Rome"
  corso       | "Rome"
  duomo       | "Pisa"
  elba        | "Pisa"
}

pub data Group { day: Day, rooms: Few }
pub data Block { inn: Inn, day: Day, nights: Day, rooms: Few }
pub data SoldOutNights { inn: Inn, day: Day, nights: Day }

// A `price` counts steps of 89.55.
pub data Offer { price: FewOrNone, release_days: FewOrNone }
pub data Deal { inn: Inn, from: Day, offer: Offer }

// Each inn has its `usual` offer from 8 May, and then the `others`.
pub data Deals { today: Day, usual: [Offer; 5], others: List<Deal> }

// Each inn has its `usual` rooms for three weeks, and then those of the `blocks`.
pub data Sheets {
  first: Group,
  others: List<Group>,
  usual: [FewOrNone; 5],
  blocks: List<Block>,
  deals: Deals? = none,
  sold_out: List<SoldOutNights>? = none,
}

// A second line for the same inn and date is left out.
fn Deals.lines(self) -> List<Deal> {
  var lines = Inn.all.map(inn => Deal { inn, from: 8, offer: @usual[Int(inn)] })
  for deal in @others {
    if not lines.any(line => (line.inn, line.from) == (deal.inn, deal.from)) { lines.push(deal) }
  }

  lines
}

fn Offer.cents(self) -> Int { @price * 8955 }

fn amount_of(cents: Int) -> Text { "{cents / 100}.{(cents % 100).zero_pad(2)}" }

pub fn Deals.terms_csv(self) -> Text {
  "town,hotel,from,price,release_days\n"
    + @lines()
      .map(line => {
        offer = line.offer
        "{line.inn.town},{line.inn.name},{may(line.from)},{amount_of(offer.cents())},{offer.release_days}\n"
      })
      .join("")
}

fn Deals.offer_on(self, inn: Inn, day: Int) -> Offer {
  lines = @lines().filter(line => line.inn == inn).sorted_by(line => line.from)
  var offer = lines[0].offer
  for line in lines {
    if line.from <= day { offer = line.offer }
  }

  offer
}

fn Sheets.is_late(self, inn: Inn, day: Int) -> Bool {
  @deals is some(deals) and deals.today > day - deals.offer_on(inn, day).release_days
}

pub fn Sheets.departures_csv(self) -> Text {
  "date,rooms\n" + ([@first] + @others).map(group => "{may(group.day)},{group.rooms}\n").join("")
}

pub fn Sheets.blocks_csv(self) -> Text {
  usual = Inn.all.map(inn => "{inn.town},{inn.name},{may(1)},21,{@usual[Int(inn)]}\n")
  more = @blocks.map(b => "{b.inn.town},{b.inn.name},{may(b.day)},{b.nights},{b.rooms}\n")
  "town,hotel,first_night,nights,rooms\n{usual.join("")}{more.join("")}"
}

pub fn Sheets.sold_out_csv(self) -> Text? {
  sold_out = try @sold_out
  lines = sold_out.map(s => "{s.inn.town},{s.inn.name},{may(s.day)},{s.nights}\n")
  "town,hotel,first_night,nights\n{lines.join("")}"
}

// Leaves just these sheets in the folder "trip".
pub fn Sheets.write(self) {
  io.save("trip/departures.csv", @departures_csv())
  io.save("trip/blocks.csv", @blocks_csv())
  for (name, sheet) in [("terms.csv", @deals?.terms_csv()), ("sold-out.csv", @sold_out_csv())] {
    if sheet is some(text) { io.save("trip/{name}", text) } else { io.remove("trip/{name}") }
  }
}

pub fn Sheets.is_sold_out(self, inn: Inn, day: Int) -> Bool {
  @sold_out is some(sold_out)
    and sold_out.any(s => s.inn == inn and s.day <= day < s.day + s.nights)
}

// All that the program can see of the sheets and the date.
pub fn Sheets.texts(self) -> List<Text> {
  [
    @departures_csv(),
    @blocks_csv(),
    @deals.map(deals => "{deals.today} {deals.terms_csv()}") else "",
    @sold_out_csv() else "",
  ]
}

// Rooms by inn, and then by day.
pub type Rooms = [[Int; 32]; 5]

const no_rooms: Rooms = [[0; 32]; 5]

pub fn Sheets.rooms(self) -> Rooms {
  var rooms = no_rooms
  for inn, count in @usual {
    for day in 1..=21 { rooms[inn][day] = count }
  }

  for block in @blocks {
    for day in block.day..block.day + block.nights { rooms[Int(block.inn)][day] += block.rooms }
  }

  rooms
}

pub type Move =
  | stop(at: Few, Direction)
  | night(at: Few, Direction)
  | hotel(at: Few, rank: Few, Direction)

pub data PlanStop { town: Text, nights: Int, has_tower: Bool = false }

pub data Plan {
  stops: List<PlanStop> = [
    PlanStop { town: "Rome", nights: 3 },
    PlanStop { town: "Pisa", nights: 1 },
    PlanStop { town: "Rome", nights: 1 },
    PlanStop { town: "Pisa", nights: 2, has_tower: true },
  ],
  ranked: Map<Text, List<Inn>> =
    Map.of_pairs([("Rome", [:aurora, :borgo, :corso]), ("Pisa", [:duomo, :elba])]),
}

pub fn Plan.tour_json(self) -> Text {
  tower = `{"name": "Tower", "day": 3, "closed_on": ["monday"]}`
  stops = @stops.map(stop => {
    visits = if stop.has_tower { tower } else { "" }
    "\{\"town\": \"{stop.town}\", \"nights\": {stop.nights}, \"visits\": [{visits}]}"
  })

  towns = @ranked.map((town, inns) => {
    names = inns.map(inn => "\"{inn.name}\"")
    "\{\"name\": \"{town}\", \"hotels\": [{names.join(", ")}]}"
  })

  "\{\"name\": \"Loop\", \"stops\": [{stops.join(", ")}], \"towns\": [{towns.join(", ")}]}"
}

fn step_of(direction: Direction) -> Int {
  if direction is :up { -1 } else { 1 }
}

// Returns false if the move can't be made.
pub fn Plan.apply(edit self, move: Move) -> Bool {
  match move {
    :stop(at, direction) => {
      to = at - 1 + step_of(direction)
      if not (0 <= to < 4) { return false }
      @stops.swap(at - 1, to)
    }
    :night(at, direction) => {
      to = at - 1 + step_of(direction)
      if not (0 <= to < 4) or @stops[at - 1].nights == 1 { return false }
      @stops[at - 1].nights -= 1
      @stops[to].nights += 1
    }
    :hotel(at, rank, direction) => {
      edit inns = @ranked[@stops[at - 1].town]
      from = (rank - 1) % inns.size
      to = from + step_of(direction)
      if not (0 <= to < inns.size) { return false }
      inns.swap(from, to)
    }
  }

  true
}

pub data Lodging { group: Group, town: Text, days: List<Int>, inn: Inn?, misses: Bool }

// Every stay, by departure.
pub fn Plan.lodgings(self, sheets: Sheets) -> List<Lodging> { @lodgings_in(sheets.rooms(), sheets) }

fn Plan.lodgings_in(self, rooms: Rooms, sheets: Sheets) -> List<Lodging> {
  var free = copy rooms, lodgings = List<Lodging>()
  for start in 1..=14 {
    for group in ([sheets.first] + sheets.others).filter(listed => listed.day == start) {
      var arrival = start
      for stop in @stops {
        days = List.filled_by(stop.nights, at => arrival + at)
        inn = @ranked[stop.town]
          .filter(candidate => days.all(day => free[Int(candidate)][day] >= group.rooms))
          .first()
        if inn is some(chosen) {
          for day in days { free[Int(chosen)][day] -= group.rooms }
        }

        misses = stop.has_tower and (stop.nights < 2 or (arrival + 2) % 7 == 3)
        lodgings.push(Lodging { group, town: stop.town, days, inn, misses })
        arrival += stop.nights
      }
    }
  }

  lodgings
}

// Who sleeps where once each group that's short has asked the inn that lacks fewest, again and
// again until none is short. A sold-out night is only asked for when there's nothing else to ask.
pub fn Plan.lodgings_if_granted(self, sheets: Sheets) -> List<Lodging> {
  var rooms = sheets.rooms()
  loop {
    lodgings = @lodgings_in(rooms, sheets)
    if lodgings.all(lodging => lodging.inn is not none) { return lodgings }

    more = @rooms_after_asking(rooms, lodgings, sheets, false)
    rooms = if more != rooms { more } else { @rooms_after_asking(rooms, lodgings, sheets, true) }
  }
}

// A group that passes over every inn asks nothing, unless it `insists`.
fn Plan.rooms_after_asking(
  self,
  before: Rooms,
  lodgings: [Lodging],
  sheets: Sheets,
  insists: Bool,
) -> Rooms {
  var rooms = copy before, free = copy before
  for lodging in lodgings {
    needed = lodging.group.rooms
    var inns = @ranked[lodging.town].filter(
      inn => not lodging.days.any(
        day => sheets.is_sold_out(inn, day) and free[Int(inn)][day] < needed
      )
    )
    if inns.is_empty() and insists { inns = @ranked[lodging.town] }

    by_cost = inns.sorted_by(inn => lodging.days.sum(day => max(needed - free[Int(inn)][day], 0)))
    asked = Int(by_cost.first() else continue)
    for day in lodging.days {
      rooms[asked][day] += max(needed - free[asked][day], 0)
      free[asked][day] = max(free[asked][day] - needed, 0)
    }
  }

  rooms
}

pub fn rooms_used(lodgings: [Lodging]) -> Rooms {
  var used = no_rooms
  for lodging in lodgings {
    inn = lodging.inn else continue
    for day in lodging.days { used[Int(inn)][day] += lodging.group.rooms }
  }

  used
}

// The towns and days that are held: those of a stay that has no inn, then those of any stay that
// includes one of them, and so on.
fn held_days(lodgings: [Lodging]) -> Set<(Text, Int)> {
  var held = Set<(Text, Int)>()
  loop {
    before = held.size
    for stay in lodgings {
      if stay.inn is none or stay.days.any(day => held.has((stay.town, day))) {
        for day in stay.days { held.add((stay.town, day)) }
      }
    }

    if held.size == before { return held }
  }
}

// The room-nights in the blocks on held days that no group has now, and that aren't late.
pub fn Plan.held_room_nights(self, sheets: Sheets) -> Int {
  rooms = sheets.rooms()
  now = rooms_used(@lodgings(sheets))
  var total = 0
  for (town, day) in held_days(@lodgings(sheets)) {
    total += @ranked[town]
      .filter(inn => not sheets.is_late(inn, day))
      .sum(inn => rooms[Int(inn)][day] - now[Int(inn)][day])
  }

  total
}

// The late room-nights in the blocks that no group has now.
pub fn Plan.wasted_room_nights(self, sheets: Sheets) -> Int {
  rooms = sheets.rooms()
  now = rooms_used(@lodgings(sheets))
  var total = 0
  for at, inn in Inn.all {
    for day in 1..=31 {
      if sheets.is_late(inn, day) { total += rooms[at][day] - now[at][day] }
    }
  }

  total
}

// In cents: every room that a group would have if the request were granted, and every other late
// room in the blocks.
pub fn Plan.cost(self, sheets: Sheets) -> Int? {
  deals = try sheets.deals
  var cents = 0, others = sheets.rooms()
  for stay in @lodgings_if_granted(sheets) {
    inn = stay.inn else panic("everyone has an inn")
    for day in stay.days {
      cents += stay.group.rooms * deals.offer_on(inn, day).cents()
      others[Int(inn)][day] -= stay.group.rooms
    }
  }

  for at, inn in Inn.all {
    for day in 1..=31 {
      if others[at][day] > 0 and sheets.is_late(inn, day) {
        cents += others[at][day] * deals.offer_on(inn, day).cents()
      }
    }
  }

  cents
}

// The rooms in the blocks that can still go back, and whether they're held.
fn Plan.spare_rooms(self, sheets: Sheets) -> Map<(Inn, Int), (Int, Text)> {
  rooms = sheets.rooms()
  now = rooms_used(@lodgings(sheets))
  held = held_days(@lodgings(sheets))
  var spare = Map<(Inn, Int), (Int, Text)>()
  for at, inn in Inn.all {
    for day in 1..=31 {
      if rooms[at][day] == now[at][day] or sheets.is_late(inn, day) { continue }
      status = if held.has((Text(inn.town), day)) { "held" } else { "give back" }
      spare[(inn, day)] = (rooms[at][day] - now[at][day], Text(status))
    }
  }

  spare
}

// The lines of deadlines.csv, or none if there are no terms.
pub fn Plan.deadlines(self, sheets: Sheets) -> List<Text>? {
  deals = try sheets.deals
  spare = @spare_rooms(sheets)
  var lines = List<(Int, Text)>()
  for inn in @ranked["Rome"] + @ranked["Pisa"] {
    days = List.filled_by(31, at => at + 1)
    for alike in days.chunks_by(day => (copy spare.get((inn, day)), deals.offer_on(inn, day))) {
      (rooms, status) = spare.get((inn, alike[0])) else continue
      offer = deals.offer_on(inn, alike[0])
      deadline = alike[0] - offer.release_days
      value = amount_of(alike.size * rooms * offer.cents())
      run = "{inn.town},{inn.name},{may(alike[0])},{alike.size},{rooms}"
      lines.push((deadline, "{may(deadline)},{run},{value},{status}"))
    }
  }

  lines.sorted_by(line => line.0).map(line => line.1)
}

// Each has an item such as "Rome aurora 2027-05-03 2" for each night that has rooms, sorted.
pub data Lists { request: List<Text> = [], give_back: List<Text> = [] }

pub fn Plan.lists(self, sheets: Sheets) -> Lists {
  rooms = sheets.rooms()
  now = rooms_used(@lodgings(sheets))
  granted = rooms_used(@lodgings_if_granted(sheets))
  held = held_days(@lodgings(sheets))
  var lists = Lists {}
  for at, inn in Inn.all {
    for day in 1..=31 {
      missing = granted[at][day] - rooms[at][day]
      spare = rooms[at][day] - max(now[at][day], granted[at][day])
      if missing > 0 {
        lists.request.push("{inn.town} {inn.name} {may(day)} {missing}")
      }

      if spare > 0 and not held.has((Text(inn.town), day)) and not sheets.is_late(inn, day) {
        lists.give_back.push("{inn.town} {inn.name} {may(day)} {spare}")
      }
    }
  }

  Lists { request: lists.request.sorted(), give_back: lists.give_back.sorted() }
}

// Reads the text of the two lists, as a hotel would.
pub fn Lists.read(request: Str, give_back: Str) -> Lists {
  Lists { request: nights_in(request), give_back: nights_in(give_back) }
}

fn nights_in(list: Str) -> List<Text> {
  var nights = List<Text>()
  for line in list.lines()[1..] {
    [town, inn, date, count, rooms] = line.split(',').list() else panic("a line has five cells")
    first = date.trim_prefix("2027-05-").to_int() else panic("it's in May")
    for at in 0..(count.to_int() else panic("that's a number")) {
      nights.push("{town} {inn} {may(first + at)} {rooms}")
    }
  }

  nights.sorted()
}

// How many of the request's room-nights are at an inn and on a day that `counts`.
fn Lists.requested(self, counts: fn(Inn, Int) -> Bool) -> Int {
  @request.sum(night => {
    [_, name, date, rooms] = night.split(' ').list() else panic("a night has four words")
    inn = Inn.from_name(name) else panic("that's an inn")
    day = date.trim_prefix("2027-05-").to_int() else panic("it's in May")
    if counts(inn, day) { rooms.to_int() else panic("that's a number") } else { 0 }
  })
}

pub fn Lists.past_room_nights(self, sheets: Sheets) -> Int {
  @requested((_, day) => sheets.deals is some(deals) and day < deals.today)
}

pub fn Lists.sold_out_room_nights(self, sheets: Sheets) -> Int {
  @requested((inn, day) => sheets.is_sold_out(inn, day))
}
