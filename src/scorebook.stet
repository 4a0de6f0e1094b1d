// A walk's entries, and the plot that each one counts for. Other modules decide what should become
// of an entry, and this one only lets them do what the rules allow.
import json { Json }
import ./mark { Mark }
import ./route { Route, Slip, Stop }

// How the scorer knew that they were at the plot that was named.
pub type Basis = counted | scanned | stake_missing
pub Basis is Json

// What the scorer entered when the plot at `named` was named. An entry's id is its position.
pub data Entry { named: Stop, basis: Basis, marks: List<Mark> }

// The stake that the scorer found at the plot where they had just made an entry.
pub data Scan { entry: Size, found: Stop }

pub data Move { to: Stop, slip: Slip, scan: Size }

// An entry is `superseded` if its plot already had one, and `set_aside` if its plot isn't known.
pub type Fate = pending | kept | moved(Move) | superseded | set_aside

// What came of sending a plot back. If it's `unreachable`, the old entry stands.
pub type SecondLook = awaited | replaced | unreachable
pub SecondLook is Json

// A plot's second looks. `latest` is none if it was never sent back.
pub data Looks { latest: SecondLook? = none, finished: Int = 0 }

pub type Scorebook {
  pub readonly route: Route,
  pub readonly entries: List<Entry> = [],
  pub readonly fates: List<Fate> = [],         // By entry.
  pub readonly replaced_by: List<Size?> = [],  // By entry, the later one that took its place.
  pub readonly scans: List<Scan> = [],
  pub readonly accepted: List<Size?>,  // By stop, the entry that counts for it.
  pub readonly looks: List<Looks>,     // By stop.
}
  claim @fates.size == @entries.size and @accepted.size == @route.size()
  claim @replaced_by.size == @entries.size and @looks.size == @route.size()

  // No entry is moved without a scan that confirms its slip.
  claim every id in 0..@fates.size {
    if @fates[id] is :moved(move) { is_confirmed(@route, @entries, @scans, id, move) }
  }

  // An entry counts only for the plot that was named, or else for the one that it was moved to. So
  // it never counts for two.
  claim every stop in 0..@accepted.size {
    if @accepted[stop] is some(id) {
      id < @entries.size and counts_for(@entries[id], @fates[id], stop) and @replaced_by[id] is none
    }
  }

  // An entry that was kept or moved does count for that plot, until it's replaced.
  claim every id in 0..@fates.size {
    @replaced_by[id] is not none or match @fates[id] {
      :kept => @accepted.get(@entries[id].named) == some(id)
      :moved(move) => @accepted.get(move.to) == some(id)
      :pending | :superseded | :set_aside => true
    }
  }

  // What replaced an entry was a rating of the same plot, which the scorer had been sent to find.
  claim every id in 0..@fates.size {
    if @replaced_by[id] is some(new) {
      new < @entries.size
        and @entries[new].basis is not :counted
        and @fates[new] is :kept
        and counts_for(@entries[id], @fates[id], @entries[new].named)
    }
  }

  // Only a plot that has an accepted entry is sent back.
  claim every stop in 0..@looks.size { @looks[stop].latest is none or @accepted[stop] is not none }

  // Entries and scans are only ever added. An entry's fate, once it has one, is final. So is a
  // plot's accepted entry, except at a second look.
  claim every method { continues(old self, self) }

// The first scan since the entry was made found the scorer at the wrong plot, and the same slip
// that leads to that plot leads to the one that the entry is moved to.
spec fn is_confirmed(route: Route, entries: [Entry], scans: [Scan], id: Int, move: Move) -> Bool {
  scan = scans.get(move.scan) else return false
  0 <= id <= scan.entry < entries.size
    and (move.scan == 0 or scans[move.scan - 1].entry < id)
    and scan.found != entries[scan.entry].named
    and route.leads_to(entries[scan.entry].named, move.slip, scan.found)
    and route.leads_to(entries[id].named, move.slip, move.to)
}

spec fn counts_for(entry: Entry, fate: Fate, stop: Int) -> Bool {
  match fate {
    :kept => entry.named == stop
    :moved(move) => move.to == stop
    :pending | :superseded | :set_aside => false
  }
}

spec fn continues(before: Scorebook, after: Scorebook) -> Bool {
  before.route == after.route
    and before.entries.size <= after.entries.size
    and after.entries[..before.entries.size] == before.entries
    and before.scans.size <= after.scans.size
    and after.scans[..before.scans.size] == before.scans
    and before.fates.size <= after.fates.size
    and (every id, fate in before.fates { fate is :pending or after.fates[id] == fate })
    and (every id, new in before.replaced_by {
      new is none or after.replaced_by.get(id) == some(new)
    })
    and before.accepted.size == after.accepted.size
    and every stop in 0..before.accepted.size {
      before.accepted[stop] is none
        or after.accepted[stop] == before.accepted[stop]
        or is_replaced(before, after, stop)
    }
}

// The plot was awaiting a second look and no longer is, and its old entry points to the new one.
spec fn is_replaced(before: Scorebook, after: Scorebook, stop: Int) -> Bool {
  before.looks[stop].latest is some(:awaited)
    and after.looks[stop].latest is some(:replaced)
    and before.accepted[stop] is some(id)
    and after.accepted[stop] is some(new)
    and after.replaced_by[id] == new
}

pub fn Scorebook.new(take route: Route) -> Scorebook {
  accepted: List<Size?> = List.filled(route.size(), none)
  looks = List.filled(route.size(), Looks {})
  Scorebook { route, accepted, looks }
}

// Adds a pending entry, and returns its id.
pub fn Scorebook.add_entry(edit self, take entry: Entry) -> Size {
  claim @entries == old @entries + [old entry] and result == @entries.size - 1

  @entries.push(entry)
  @fates.push(:pending)
  @replaced_by.push(none)
  @entries.size - 1
}

// Records a scan of the stake where the latest entry was made.
pub fn Scorebook.add_scan(edit self, found: Stop) {
  require @entries.size > 0

  @scans.push(Scan { entry: @entries.size - 1, found })
}

pub fn Scorebook.is_open(self, stop: Stop) -> Bool { @accepted[stop] is none }

pub fn Scorebook.pending(self) -> List<Size> {
  claim every id in result { id < @fates.size and @fates[id] is :pending }
  claim every id, fate in @fates {
    if fate is :pending { result.has(id) }
  }

  var ids = List<Size>()
  for id, fate in @fates {
    if fate is :pending { ids.push(id) }
  }

  ids
}

// The plots that were named for the pending entries, in the entries' order.
pub fn Scorebook.pending_stops(self) -> List<Stop> { @pending().map(id => @entries[id].named) }

// Accepts a pending entry for the plot that was named, if that's still open.
pub fn Scorebook.keep(edit self, id: Size) {
  require id < @fates.size and @fates[id] is :pending
  claim if (old self).is_open(@entries[id].named) { @accepted[@entries[id].named] == id }

  stop = @entries[id].named
  if @is_open(stop) {
    @fates[id] = :kept
    @accepted[stop] = id
  } else {
    @fates[id] = :superseded
  }
}

// Returns where the slip would take an entry, or none unless the latest scan confirms that.
pub fn Scorebook.confirmed_move(self, id: Size, slip: Slip) -> Move? {
  claim if result is some(move) { is_confirmed(@route, @entries, @scans, id, move) }

  scan = try @scans.last()
  latest = @scans.size - 1
  if id > scan.entry or (latest > 0 and id <= @scans[latest - 1].entry) { return none }
  expected = @entries[scan.entry].named
  if scan.found == expected or @route.slipped(expected, slip) != scan.found { return none }
  Move { to: try @route.slipped(@entries[id].named, slip), slip, scan: latest }
}

// Accepts a pending entry for the plot that the slip leads to, if that's still open.
pub fn Scorebook.move(edit self, id: Size, slip: Slip) {
  require id < @fates.size and @fates[id] is :pending

  move = @confirmed_move(id, slip) else panic("a move needs a scan that confirms it")
  if @is_open(move.to) {
    @fates[id] = :moved(move)
    @accepted[move.to] = id
  } else {
    @fates[id] = :superseded
  }
}

// Leaves a pending entry in the book, where it counts for no plot.
pub fn Scorebook.set_aside(edit self, id: Size) {
  require id < @fates.size and @fates[id] is :pending

  @fates[id] = :set_aside
}

pub fn Scorebook.awaits_look(self, stop: Stop) -> Bool { @looks[stop].latest is some(:awaited) }

pub fn Scorebook.first_awaiting_look(self) -> Stop? {
  @looks.find_where(looks => looks.latest is some(:awaited))
}

// Each plot keeps its accepted entry until its second look.
pub fn Scorebook.send_back(edit self, stops: [Stop]) {
  require every stop in stops { stop < @accepted.size and @accepted[stop] is not none }
  claim are_sent_back(stops, old @looks, @looks)

  for stop in stops { @looks[stop].latest = :awaited }
}

spec fn are_sent_back(stops: [Stop], before: [Looks], after: [Looks]) -> Bool {
  after.size == before.size and every stop, was in before {
    after[stop].finished == was.finished
      and after[stop].latest == if stops.has(stop) { :awaited } else { was.latest }
  }
}

// Accepts a pending entry in place of its plot's old one, unless the plot couldn't be reached.
pub fn Scorebook.finish_look(edit self, id: Size) {
  require id < @fates.size and @fates[id] is :pending
  require @entries[id].basis is not :counted and @awaits_look(@entries[id].named)

  stop = @entries[id].named
  @looks[stop].finished += 1
  if @entries[id].marks.all(marked => marked is :reason(:unreachable)) {
    @fates[id] = :superseded
    @looks[stop].latest = :unreachable
  } else {
    earlier = @accepted[stop] else panic("a plot that was sent back has an entry")
    @replaced_by[earlier] = id
    @fates[id] = :kept
    @accepted[stop] = id
    @looks[stop].latest = :replaced
  }
}

pub fn Scorebook.accepted_entry(self, stop: Stop) -> read Entry? { @entries[try @accepted[stop]] }
