import system { FakeDisk, FakeLog }
import ./helpers { steady }

with Fs, Disk, FileInfo, FileControl = FakeDisk.new(), Log = FakeLog.new()

fn open() -> Store { Store.open("yard", Zone.new_utc()) }
fn restart() -> Yard { open().recover(4h, Clock.now(), 30m) }

fn open_new() -> Store {
  init("yard", 4h)
  open()
}

// Saves a truck's first two weighings, and makes its last without saving it.
fn almost_ticketed(store: Store) -> Yard {
  var state = store.recover(4h, Clock.now(), 30m)
  _ = state.weigh("AB12", :arrival(:both), steady(30_000), Moment.epoch(), 30m)
  _ = state.watch(:empty)
  _ = state.weigh("AB12", :between, steady(12_000), Moment.epoch() + 10m, 30m)
  _ = state.watch(:empty)
  store.commit(edit state)
  _ = state.weigh("AB12", :departure, steady(21_500), Moment.epoch() + 25m, 30m)
  state
}

test "an entry's path is its name inside the folder" {
  entry = each(Entry.all)
  expect entry.path("yard").display() == "yard/{entry.name}"
}

test "a ticket shows its weighings and loads, and the yard reads back" {
  store = open_new()
  var state = almost_ticketed(store)
  store.commit(edit state)
  expect load("yard") == state
  expect io.read_text("yard/tickets/000001.txt") == """
    Ticket 1
    Truck AB12, visit 1

    1970-01-01 00:00 UTC  arrived to dump and collect  30,000 kg
    1970-01-01 00:10 UTC  weighed again                12,000 kg
    1970-01-01 00:25 UTC  departed                     21,500 kg

    Rubble dumped    18,000 kg
    Stone collected   9,500 kg

    """
}

test "whenever the power fails, the truck is either still inside or has one ticket" {
  store = open_new()
  var state = almost_ticketed(store)
  changes = each(0..=30)
  Disk.power_loss_after = changes
  var is_confirmed = true
  store.commit(edit state) catch _ { is_confirmed = false }
  if changes == 30 { expect is_confirmed }  // So no step was left out.

  Disk.restart(each(0..4))
  recovered = restart()
  has_ticket = io.exists("yard/tickets/000001.txt")
  expect has_ticket != recovered.inside.has("AB12") and not io.exists("yard/tickets/000002.txt")
  expect has_ticket or not is_confirmed
  if has_ticket {
    expect io.read_text("yard/tickets/000001.txt").ends_with("9,500 kg\n")
  }
}

// This has each name that the code spells another way, and the trace of a settled visit.
const saved_names = `{"max_stay":14400,"inside":{},"held":[{"visit":{"number":1,"truck":"A",`
  + `"weighings":[{"stage":{"arrival":"dump"},"kg":30000,"at":"1970-01-01T00:00:00.000Z",`
  + `"number":1},{"stage":"departure","kg":12000,"at":"1970-01-01T00:00:00.000Z","number":3}],`
  + `"spans_outage":true,"first_outage":"unknown"},"problem":"long_outage"}],"traces":[{"truck":`
  + `"B","place":[2,"1970-01-01T00:00:00.000Z"]}],"has_lost_zero":false,"last_watched":`
  + `"1970-01-01T00:00:00.000Z","pending_tickets":[],"pending_settlements":[],"next_visit":3,`
  + `"next_ticket":1,"next_weighing":4}`

test "yard.json keeps its names and its form, whatever the code calls them" {
  Fs.files["yard/yard.json"] = copy saved_names.bytes
  state = load("yard")
  expect state.held is [held]
    and held.problem is :in_doubt
    and held.visit.is_in_doubt
    and held.visit.first_outage is :from_first_release
  expect json.encode(state) == saved_names
}

test "a damaged yard is left as it is" {
  Fs.files["yard/yard.json"] = copy "\{".bytes
  expect restart() fails e and "{e}".contains("damaged")
  expect io.read_text("yard/yard.json") == "\{"
}

test "a saved ticket whose loads don't match its weighings is refused" {
  saved = json.encode(almost_ticketed(open_new()))
  wrong = each(`"kg":9400`, `"kg":9500},{"cargo":"stone","kg":1`)
  io.save("yard/yard.json", saved.replace(`"kg":9500`, wrong))
  expect load("yard") fails e and "{e}".contains("damaged")
}

test "a saved visit that waits for approval with a weighing missing is refused" {
  var state = open_new().recover(4h, Clock.now(), 30m)
  _ = state.weigh("AB12", :departure, steady(12_000), Moment.epoch(), 30m)
  io.save("yard/yard.json", json.encode(state).replace("no_arrival", "long_outage"))
  expect load("yard") fails e and "{e}".contains("damaged")
}

test "ticket numbers don't start again if the yard is lost" {
  Fs.files["yard/tickets/000001.txt"] = []
  expect restart() fails e and "{e}".contains("older than ticket 1")
}

test "a lost yard is noticed even if its first tickets have been filed elsewhere" {
  Fs.files["yard/tickets/000002.txt"] = []
  expect restart() fails e and "{e}".contains("older than ticket 2")
}

test "a lost yard is noticed even if it only has settlements" {
  Fs.files["yard/settled/visit-000003.txt"] = []
  expect restart() fails e and "{e}".contains("older than the settlement of visit 3")
}

test "a file that's numbered 0 stops init, though no yard can have written it" {
  Fs.files["yard/{each("tickets/000000.txt", "settled/visit-000000.txt")}"] = []
  expect restart() fails NoYard {}
  expect init("yard", 4h) fails e and "{e}".contains("already tickets or settlements")
}

test "other files among the tickets don't stop the recorder" {
  Fs.files["yard/tickets/{each("2027.txt", "000001.txt.bak", "notes.txt")}"] = []
  expect open_new().recover(4h, Clock.now(), 30m).next_ticket == 1
}

test "only one recorder can use a folder" {
  _first = open_new()
  expect open() fails e and "{e}".contains("another recorder")
}

test "links that stay inside the folder are followed, and kept" {
  init("yard", 4h)
  io.rename("yard/yard.json", "yard/saved.json")
  io.make_folders("yard/2027")
  file_details.make_symlink("saved.json", "yard/yard.json")
  file_details.make_symlink("2027", "yard/tickets")

  store = open()
  var state = almost_ticketed(store)
  store.commit(edit state)
  expect io.read_text("yard/saved.json") == json.encode(state) + "\n"
  expect io.exists("yard/2027/000001.txt")
}

test "a folder that's replaced before it's read is left alone, and so is the old one" {
  store = open_new()
  io.rename("yard", "old")
  init("yard", 1h)
  before = Fs.files
  expect store.recover(2h, Clock.now(), 30m) fails e
    and "{e}".contains("moved, removed or replaced")
  expect Fs.files == before
}

// The files of the tickets and settlements, and what each says.
fn papers() -> List<(Text, List<u8>)> {
  Fs.files.filter_map((name, text) => if name.ends_with(".txt") { (name, text) } else { none })
}

type Chore = arrive | ticket | settle | archive_first | back_up

test "an old yard is refused exactly when the folder has a paper that it doesn't know of" (
  chores: List<Chore>,
) {
  store = open_new()
  now = Moment.epoch()
  var state = store.recover(4h, Clock.now(), 30m), backup: List<u8>? = none, known = papers()
  for chore in chores {
    if chore is :arrive | :ticket {
      _ = state.weigh("AB12", :arrival(:dump), steady(30_000), now, 30m)
      _ = state.watch(:empty)
    }

    match chore {
      :arrive => {}
      :ticket => _ = state.weigh("AB12", :departure, steady(12_000), now, 30m)
      :settle =>
        _ = state.settle(state.for_attendant(now + 5h).first()?.visit.number else 0, "paid", now)
      :archive_first => if papers().min() is some((name, _)) { io.remove(system.any_path(name)) }
      :back_up => (backup, known) = (io.read("yard/yard.json"), papers())
    }

    _ = state.watch(:long_empty)
    store.commit(edit state)
  }

  expect store.recover(4h, Clock.now(), 30m) == state

  if backup is some(saved) { io.save("yard/yard.json", saved) } else { io.remove("yard/yard.json") }
  before = papers()
  _ = take store
  if not before.all(paper => known.has(paper)) {
    expect restart() fails e and "{e}".contains("missing or older")
  } else if backup is none {
    expect restart() fails NoYard {}
  } else {
    _ = restart()
  }

  expect papers() == before
}
