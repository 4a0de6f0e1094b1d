// A walk's entries, and the plot that each one counts for. Other modules decide what should become
// of an entry, and this one only lets them do what the rules allow.
import json { Json }
import ./mark { Mark }
import ./route { Route, Slip, Stop }

// How the scorer knew that they were at the plot that was named.
pub type Basis = counted | scanned | stake_missing
pub Basis is Json

// What the scorer entered when the plot at `named` was named. An entry's id is its position.
pub data Entry { named: Stop, basis: Basis, marks: List<Mark> }

// The stake that the scorer found at the plot where they had just made an entry.
pub data Scan { entry: Size, found: Stop }

pub data Move { to: Stop, slip: Slip, scan: Size }

// An entry is `superseded` if its plot already had one, and `set_aside` if its plot isn't known.
pub type Fate = pending | kept | moved(Move) | superseded | set_aside

pub type Scorebook {
  pub readonly route: Route,
  pub readonly entries: List<Entry> = [],
  pub readonly fates: List<Fate> = [],  // By entry.
  pub readonly scans: List<Scan> = [],
  pub readonly accepted: List<Size?>,  // By stop, the entry that counts for it.
}
  claim @fates.size == @entries.size and @accepted.size == @route.size()

  // No entry is moved without a scan that confirms its slip.
  claim every id in 0..@fates.size {
    if @fates[id] is :moved(move) { is_confirmed(@route, @entries, @scans, id, move) }
  }

  // An entry counts only for the plot that was named, or else for the one that it was moved to. So
  // it never counts for two.
  claim every stop in 0..@accepted.size {
    if @accepted[stop] is some(id) {
      id < @entries.size and counts_for(@entries[id], @fates[id], stop)
    }
  }

  // An entry that was kept or moved does count for that plot.
  claim every id in 0..@fates.size {
    match @fates[id] {
      :kept => @accepted.get(@entries[id].named) == some(id)
      :moved(move) => @accepted.get(move.to) == some(id)
      :pending | :superseded | :set_aside => true
    }
  }

  // Entries and scans are only ever added. An entry's fate, once it has one, and a plot's accepted
  // entry are final.
  claim every method { continues(old self, self) }

// The first scan since the entry was made found the scorer at the wrong plot, and the same slip
// that leads to that plot leads to the one that the entry is moved to.
spec fn is_confirmed(route: Route, entries: [Entry], scans: [Scan], id: Int, move: Move) -> Bool {
  scan = scans.get(move.scan) else return false
  0 <= id <= scan.entry < entries.size
    and (move.scan == 0 or scans[move.scan - 1].entry < id)
    and scan.found != entries[scan.entry].named
    and route.leads_to(entries[scan.entry].named, move.slip, scan.found)
    and route.leads_to(entries[id].named, move.slip, move.to)
}

spec fn counts_for(entry: Entry, fate: Fate, stop: Int) -> Bool {
  match fate {
    :kept => entry.named == stop
    :moved(move) => move.to == stop
    :pending | :superseded | :set_aside => false
  }
}

spec fn continues(before: Scorebook, after: Scorebook) -> Bool {
  before.route == after.route
    and before.entries.size <= after.entries.size
    and after.entries[..before.entries.size] == before.entries
    and before.scans.size <= after.scans.size
    and after.scans[..before.scans.size] == before.scans
    and before.fates.size <= after.fates.size
    and (every id, fate in before.fates { fate is :pending or after.fates[id] == fate })
    and before.accepted.size == after.accepted.size
    and every stop in 0..before.accepted.size {
      before.accepted[stop] is none or after.accepted[stop] == before.accepted[stop]
    }
}

pub fn Scorebook.new(take route: Route) -> Scorebook {
  accepted: List<Size?> = List.filled(route.size(), none)
  Scorebook { route, accepted }
}

// Adds a pending entry, and returns its id.
pub fn Scorebook.add_entry(edit self, take entry: Entry) -> Size {
  claim @entries == old @entries + [old entry] and result == @entries.size - 1

  @entries.push(entry)
  @fates.push(:pending)
  @entries.size - 1
}

// Records a scan of the stake where the latest entry was made.
pub fn Scorebook.add_scan(edit self, found: Stop) {
  require @entries.size > 0

  @scans.push(Scan { entry: @entries.size - 1, found })
}

pub fn Scorebook.is_open(self, stop: Stop) -> Bool { @accepted[stop] is none }

pub fn Scorebook.pending(self) -> List<Size> {
  claim every id in result { id < @fates.size and @fates[id] is :pending }
  claim every id, fate in @fates {
    if fate is :pending { result.has(id) }
  }

  var ids = List<Size>()
  for id, fate in @fates {
    if fate is :pending { ids.push(id) }
  }

  ids
}

// Accepts a pending entry for the plot that was named, if that's still open.
pub fn Scorebook.keep(edit self, id: Size) {
  require id < @fates.size and @fates[id] is :pending
  claim if (old self).is_open(@entries[id].named) { @accepted[@entries[id].named] == id }

  stop = @entries[id].named
  if @is_open(stop) {
    @fates[id] = :kept
    @accepted[stop] = id
  } else {
    @fates[id] = :superseded
  }
}

// Returns where the slip would take an entry, or none unless the latest scan confirms that.
pub fn Scorebook.confirmed_move(self, id: Size, slip: Slip) -> Move? {
  claim if result is some(move) { is_confirmed(@route, @entries, @scans, id, move) }

  scan = try @scans.last()
  latest = @scans.size - 1
  if id > scan.entry or (latest > 0 and id <= @scans[latest - 1].entry) { return none }
  expected = @entries[scan.entry].named
  if scan.found == expected or @route.slipped(expected, slip) != scan.found { return none }
  Move { to: try @route.slipped(@entries[id].named, slip), slip, scan: latest }
}

// Accepts a pending entry for the plot that the slip leads to, if that's still open.
pub fn Scorebook.move(edit self, id: Size, slip: Slip) {
  require id < @fates.size and @fates[id] is :pending

  move = @confirmed_move(id, slip) else panic("a move needs a scan that confirms it")
  if @is_open(move.to) {
    @fates[id] = :moved(move)
    @accepted[move.to] = id
  } else {
    @fates[id] = :superseded
  }
}

// Leaves a pending entry in the book, where it counts for no plot.
pub fn Scorebook.set_aside(edit self, id: Size) {
  require id < @fates.size and @fates[id] is :pending

  @fates[id] = :set_aside
}

pub fn Scorebook.accepted_entry(self, stop: Stop) -> read Entry? { @entries[try @accepted[stop]] }
