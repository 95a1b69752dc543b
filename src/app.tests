// Compares the program with the model, from the text of its files to the text of its lists.
import clock { FakeClock }
import io
import system { FakeDisk, FakeEnv }
import time { Date }
import ./fixtures { may, negated }
import ./folder { DatedTerms }
import ./model { Block, Deals, Group, Lists, Move, Offer, Plan, Sheets, SoldOutNights }
import ./rooms { RoomCounts }
import ./saved_lists { write_deadlines, write_rooms }
import ./storage

with Fs, Disk, FileInfo, FileControl = FakeDisk.new(),
  Clock = FakeClock.new(),
  Env = FakeEnv { vars: Map.of_pairs([("TZ", "UTC")]), arguments: [] }

fn App.apply(edit self, move: Move) {
  (:stop(at, _) | :night(at, _) | :hotel(at, _, _)) = move
  @go_to(Cell { departure: 0, stop: at - 1 })
  match move {
    :stop(_, direction) => @move_stop(direction)
    :night(_, direction) => @move_night(direction)
    :hotel(_, rank, direction) => {
      @pick_next_hotel(rank - 1 - @hotel)
      @move_hotel(direction)
    }
  }
}

fn App.stays(self) -> List<Text> {
  report = @trial.report
  var lines = List<Text>()
  for departure in 0..@trial.season.departures.size {
    for stop in 0..4 {
      cell = Cell { departure, stop }
      booking = report.booking(cell)
      inn = if booking.rank is some(rank) {
        @trial.tour.town_at(stop).hotels[rank].name[..]
      } else {
        "none"
      }

      short = report.problems.has(Problem { cell, trouble: :no_hotel })
      misses = report.problems.has(Problem { cell, trouble: :missed_visit(0) })
      lines.push(
        "{Date.from_day_number(booking.stay.check_in)} {inn} short={short} misses={misses}"
      )
    }
  }

  lines
}

fn stays_of(plan: Plan, sheets: Sheets) -> List<Text> {
  plan.lodgings(sheets).map(stay => {
    "{may(stay.days[0])} {stay.inn?.name else "none"} short={stay.inn is none} misses={stay.misses}"
  })
}

fn App.list_of(self, counts: RoomCounts) -> Text {
  write_rooms(counts, @trial.tour, @blocks_header)
}

fn App.lists(self) -> Lists {
  outlook = @trial.report.outlook
  Lists.read(@list_of(outlook.request), @list_of(outlook.give_back))
}

fn App.cost(self) -> Int? { @trial.report.totals().cost.map(cost => Int(cost.cents)) }

fn App.deadlines(self) -> List<Text>? {
  lines = try @trial.report.deadlines
  write_deadlines(lines, @trial.tour, @blocks_header).lines()[1..].map(line => Text(line))
}

fn open(sheets: Sheets) -> App {
  App.new(folder.parse(Sources {
    tour: Plan {}.tour_json().into_bytes(),
    departures: sheets.departures_csv().into_bytes(),
    blocks: sheets.blocks_csv().into_bytes(),
    terms: sheets.deals.map(deals => {
      DatedTerms { text: deals.terms_csv().into_bytes(), today: may(deals.today) }
    }),
    sold_out: sheets.sold_out_csv().map(text => copy text.bytes),
  }))
}

test "every stay and both lists agree with the model after each move" (
  sheets: Sheets,
  moves: List<Move>,
) {
  var app = open(sheets), plan = Plan {}
  expect app.stays() == stays_of(plan, sheets) and app.lists() == plan.lists(sheets)
  for move in moves {
    app.apply(move)
    _ = plan.apply(move)
    expect app.stays() == stays_of(plan, sheets) and app.lists() == plan.lists(sheets)
  }
}

test "rooms are requested in just the towns where a group is short" (sheets: Sheets) {
  request = open(sheets).lists().request
  lodgings = Plan {}.lodgings(sheets)
  for town in ["Rome", "Pisa"] {
    expect request.any(night => night.starts_with(town))
      == lodgings.any(stay => stay.town == town and stay.inn is none)
  }
}

// The season once these lines have been added to blocks.csv.
fn App.with_lines(self, lines: [Text]) -> App {
  sources = Sources { ..@sources, blocks: concat([@sources.blocks, lines.join("\n")]) }
  App.new(folder.parse_for(@trial.tour, sources))
}

test "the lists, as they're written, do what they promise" (sheets: Sheets, moves: List<Move>) {
  var app = open(sheets)
  for move in moves { app.apply(move) }

  outlook = app.trial.report.outlook
  added = app.list_of(outlook.request).lines()[1..].map(line => Text(line))
  removed = app.list_of(outlook.give_back).lines()[1..].map(line => negated(line))

  expect app.with_lines(removed).stays() == app.stays()
  expect app.with_lines(added).trial.report.totals().short_stays == 0
  expect app.with_lines(added + removed).trial.report.totals().short_stays == 0
}

// Some of the rooms of each night in one of the model's `Lists`, as lines for blocks.csv. The
// `shares` say how many, and are used again if they run out.
fn part_of(nights: [Text], shares: [u8; 16]) -> List<Text> {
  List.filled_by(nights.size, at => {
    [town, inn, date, listed] = nights[at].split(' ').list() else panic("a night has four words")
    rooms = listed.to_int() else panic("that's a number")
    "{town},{inn},{date},1,{Int(shares[at % 16]) % (rooms + 1)}"
  })
}

test "giving back changes no group's hotel, whichever part of the request is granted" (
  sheets: Sheets,
  moves: List<Move>,
  granted_shares: [u8; 16],
  returned_shares: [u8; 16],
) {
  var app = open(sheets)
  for move in moves { app.apply(move) }

  lists = app.lists()
  granted = part_of(lists.request, granted_shares)
  all_listed = app.list_of(app.trial.report.outlook.give_back).lines()[1..].map(line => Text(line))
  for returned in [all_listed, part_of(lists.give_back, returned_shares)] {
    expect app.with_lines(granted + returned.map(line => negated(line))).stays()
      == app.with_lines(granted).stays()
  }
}

test "the deadlines agree with the model, and every room is counted once" (
  drawn: Sheets,
  deals: Deals,
  moves: List<Move>,
) {
  sheets = Sheets { ..drawn, deals }
  var app = open(sheets), plan = Plan {}
  for move in moves {
    app.apply(move)
    _ = plan.apply(move)
  }

  expect app.deadlines() == plan.deadlines(sheets)

  outlook = app.trial.report.outlook
  parts = [outlook.now.used, outlook.give_back, outlook.held, outlook.wasted]
  for hotel in 0..5 {
    for night in may(1).day_number()..=may(31).day_number() {
      expect parts.sum(part => part.at(hotel, night)) == app.trial.season.blocks.at(hotel, night)
    }
  }
}

test "entering the request, or giving back any listed rooms, doesn't change the cost" (
  drawn: Sheets,
  deals: Deals,
  moves: List<Move>,
  shares: [u8; 16],
) {
  sheets = Sheets { ..drawn, deals }
  var app = open(sheets), plan = Plan {}
  for move in moves {
    app.apply(move)
    _ = plan.apply(move)
  }

  added = app.list_of(app.trial.report.outlook.request).lines()[1..].map(line => Text(line))
  removed = part_of(app.lists().give_back, shares).map(line => negated(line))
  for lines in [[], added, removed, added + removed] {
    expect app.with_lines(lines).cost() == plan.cost(sheets)
  }
}

test "sold-out nights change the request as the model says, and nothing about today's rooms" (
  sheets: Sheets,
  sold_out: List<SoldOutNights>,
) {
  with_sold_out = Sheets { ..sheets, sold_out }
  (app, without) = (open(with_sold_out), open(Sheets { ..sheets, sold_out: none }))
  expect app.lists() == Plan {}.lists(with_sold_out)
  expect app.stays() == without.stays() and app.deadlines() == without.deadlines()

  (a, b) = (app.trial.report.outlook, without.trial.report.outlook)
  expect a.give_back.has_same_rooms(b.give_back)
  expect a.held.has_same_rooms(b.held) and a.wasted.has_same_rooms(b.wasted)
}

// What a planner can do in the program, and to its files while it runs.
type Action =
  | move(Move)
  | undo
  | redo
  | save
  | reread(may_discard: Bool)
  | restart
  | edit_tour(Move)
  | add_block(Block)
  | add_group(Group)
  | drop_group
  | set_deals(Deals?)
  | set_sold_out(List<SoldOutNights>?)

// The model of the folder. `edits` counts those that were made to tour.json by hand.
data Files {
  plan: Plan = Plan {},
  edits: Int = 0,
  sheets: Sheets,
  lists: Lists? = none,
  deadlines: List<Text>? = none,
}

// Whether the lists in the folder, if there are any, are the ones that its other files call for.
fn Files.has_right_lists(self) -> Bool {
  (@lists is none or @lists == @plan.lists(@sheets))
    and (@deadlines is none or @deadlines?.sorted() == @plan.deadlines(@sheets)?.sorted())
}

// The model of the program. `seen` has the files as it last read or saved them.
data Desk { plan: Plan, to_undo: List<Plan> = [], to_redo: List<Plan> = [], seen: Files }

fn Desk.new(files: Files) -> Desk { Desk { plan: files.plan, seen: files } }

fn Desk.act(edit self, action: Action, edit files: Files) {
  match action {
    :move(move) => {
      before = @plan
      if @plan.apply(move) {
        @to_undo.push(before)
        @to_redo.clear()
      }
    }
    :undo => if @to_undo.pop() is some(plan) { @to_redo.push(replace(edit @plan, plan)) }
    :redo => if @to_redo.pop() is some(plan) { @to_undo.push(replace(edit @plan, plan)) }
    :save => if files.edits == @seen.edits and files.sheets.texts() == @seen.sheets.texts() {
      files.plan = @plan
      files.lists = @plan.lists(files.sheets)
      files.deadlines = @plan.deadlines(files.sheets)
      @seen = files
    }
    :reread(may_discard) => if files.edits == @seen.edits {
      @seen = files
    } else if may_discard or @plan == @seen.plan {
      self = Desk.new(files)
    }
    :restart => self = Desk.new(files)
    :edit_tour(move) => {
      _ = files.plan.apply(move)
      files.edits += 1
    }
    :add_block(block) => files.sheets.blocks.push(block)
    :add_group(group) => files.sheets.others.push(group)
    :drop_group => _ = files.sheets.others.pop()
    :set_deals(deals) => files.sheets.deals = deals
    :set_sold_out(sold_out) => files.sheets.sold_out = sold_out
  }
}

// The spaces make each edit differ from the last, even if the arrangement is the same.
fn write_tour(files: Files) {
  io.save("trip/tour.json", files.plan.tour_json() + " ".repeat(files.edits))
}

// Here today comes from the clock.
fn write_sheets_and_clock(sheets: Sheets) {
  sheets.write()
  if sheets.deals is some(deals) { Clock.ms = may(deals.today).start_of_day().ms() }
}

// `files` has what the planner's edit leaves in them.
fn App.act(edit self, action: Action, files: Files) {
  match action {
    :move(move) => @apply(move)
    :undo => @undo()
    :redo => @redo()
    :save => _ = storage.save(edit self, "trip")
    :reread(may_discard) => storage.reread(edit self, "trip", may_discard)
    :restart => self = storage.open("trip")
    :edit_tour(_) => write_tour(files)
    :add_block(_) | :add_group(_) | :drop_group | :set_deals(_) | :set_sold_out(_) =>
      write_sheets_and_clock(files.sheets)
  }
}

// The stops, each with its nights, its visits and its town's ranking.
fn arrangement_of(tour: Tour) -> List<Text> {
  tour.stops.map(stop => {
    town = tour.towns[stop.town]
    "{town.name} {stop.nights} {stop.visits.size} {town.hotels.map(hotel => hotel.name).join(" ")}"
  })
}

fn Plan.arrangement(self) -> List<Text> {
  @stops.map(stop => {
    inns = @ranked[stop.town].map(inn => inn.name).join(" ")
    "{stop.town} {stop.nights} {if stop.has_tower { 1 } else { 0 }} {inns}"
  })
}

fn saved_lists() -> Lists? {
  if not Fs.files.has("trip/request.csv") and not Fs.files.has("trip/give-back.csv") { return none }
  Lists.read(io.read_text("trip/request.csv"), io.read_text("trip/give-back.csv"))
}

fn saved_deadlines() -> List<Text>? {
  if not Fs.files.has("trip/deadlines.csv") { return none }
  io.read_text("trip/deadlines.csv").lines()[1..].map(line => Text(line))
}

fn check_session(sheets: Sheets, actions: [Action]) {
  var files = Files { sheets }
  io.make_folders("trip")
  write_tour(files)
  write_sheets_and_clock(files.sheets)

  var app = storage.open("trip"), desk = Desk.new(files)
  for action in actions {
    desk.act(action, edit files)
    app.act(action, files)

    expect arrangement_of(app.trial.tour) == desk.plan.arrangement()
    expect app.stays() == stays_of(desk.plan, desk.seen.sheets)
    expect app.lists() == desk.plan.lists(desk.seen.sheets)
    expect app.trial.report.outlook.held.room_nights()
      == desk.plan.held_room_nights(desk.seen.sheets)
    expect app.trial.report.outlook.wasted.room_nights()
      == desk.plan.wasted_room_nights(desk.seen.sheets)
    expect app.cost() == desk.plan.cost(desk.seen.sheets)
    expect app.has_unsaved_changes()
      == (desk.plan != desk.seen.plan or not desk.seen.has_right_lists())
    expect (app.undo_steps.size, app.redo_steps.size) == (desk.to_undo.size, desk.to_redo.size)
    expect app.cursor.departure < app.trial.season.departures.size
    expect app.hotel < app.trial.tour.town_at(app.cursor.stop).hotels.size

    on_disk = folder.parse(folder.read_sources("trip")).tour
    expect arrangement_of(on_disk) == files.plan.arrangement() and saved_lists() == files.lists
    expect saved_deadlines() == files.deadlines
  }
}

test "the program and its files agree with the model through undo, saving and edits" (
  sheets: Sheets,
  actions: List<Action>,
) {
  set_time_limit(120s)
  check_session(sheets, actions)
}

// Drawn actions seldom go this deep. A saved ranking gives the hotels other numbers when it's read.
test "a ranking can be saved, read again, undone and redone in any order" {
  sheets = Sheets {
    first: Group { day: 1, rooms: 3 },
    others: [Group { day: 2, rooms: 2 }],
    usual: [1, 3, 2, 4, 2],
    blocks: [],
  }

  steps: List<Action> = [
    :move(:hotel(1, 1, :down)),
    :undo,
    :redo,
    :save,
    :reread(false),
    :add_block(Block { inn: :aurora, day: 1, nights: 9, rooms: 2 }),
  ]
  check_session(sheets, [steps[0], each(steps), each(steps), each(steps), :save, :restart])
}

test "saved lists count as unsaved whenever an edit to any file has left them behind" {
  sheets = Sheets {
    first: Group { day: 1, rooms: 3 },
    others: [],
    usual: [3, 3, 0, 2, 0],
    blocks: [],
  }

  steps: List<Action> = [
    :add_group(Group { day: 9, rooms: 2 }),
    :drop_group,
    :add_block(Block { inn: :duomo, day: 1, nights: 9, rooms: 1 }),
    :edit_tour(:night(1, :down)),
    :move(:hotel(1, 1, :down)),
  ]
  read = each(Action.reread(false), Action.reread(true), Action.restart)
  check_session(sheets, [:save, each(steps), each(steps), read, :undo, :save])
}

test "saved deadlines count as unsaved whenever new terms or a new day has left them behind" {
  offer = Offer { price: 1, release_days: 2 }
  deals = Deals { today: 1, usual: [offer; 5], others: [] }
  sheets = Sheets {
    first: Group { day: 1, rooms: 3 },
    others: [],
    usual: [3, 3, 0, 2, 0],
    blocks: [],
    deals: each(none, some(deals)),
  }

  steps: List<Action> = [
    :set_deals(none),
    :set_deals(Deals { ..deals, today: 2 }),
    :set_deals(Deals { ..deals, usual: [Offer { ..offer, price: 2 }; 5] }),
    :set_deals(Deals { ..deals, today: 2, usual: [Offer { ..offer, release_days: 1 }; 5] }),
    :move(:hotel(1, 1, :down)),
  ]
  read = each(Action.reread(false), Action.restart)
  check_session(sheets, [:save, each(steps), :save, each(steps), read, :undo, :save])
}
