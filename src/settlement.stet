// What a check or a handover decides of each pending entry, and how that's entered in the book.
import ./route { Slip }
import ./scorebook { Fate, Scorebook }

pub data Moved { slip: Slip, entries: List<Size> }

pub data Settlement { kept: List<Size> = [], moved: Moved? = none, set_aside: List<Size> = [] }

pub fn carry_out(settlement: Settlement, edit book: Scorebook) {
  claim is_carried_out(settlement, book.fates)
  claim only_settles(settlement, old book, book)

  for done, id in settlement.kept {
    invariant are_kept(settlement.kept[..done], book.fates)

    book.keep(id)
  }

  if settlement.moved is some(moved) {
    for done, id in moved.entries {
      invariant only_settles(settlement, old book, book) and are_kept(settlement.kept, book.fates)
      invariant are_moved(moved.entries[..done], moved.slip, book.fates)

      book.move(id, moved.slip)
    }
  }

  spec placed = book.fates
  for id in settlement.set_aside {
    invariant every other, fate in placed { fate is :pending or book.fates[other] == fate }

    book.set_aside(id)
  }
}

pub spec fn decides(settlement: Settlement, id: Int) -> Bool {
  (any each in settlement.kept { each == id })
    or (any each in settlement.set_aside { each == id })
    or (settlement.moved is some(run) and any each in run.entries { each == id })
}

pub spec fn is_carried_out(settlement: Settlement, fates: [Fate]) -> Bool {
  are_kept(settlement.kept, fates)
    and (if settlement.moved is some(run) { are_moved(run.entries, run.slip, fates) } else { true })
    and are_set_aside(settlement.set_aside, fates)
}

spec fn are_kept(ids: [Size], fates: [Fate]) -> Bool {
  every id in ids { fates.get(id) is some(:kept | :superseded) }
}

spec fn are_moved(ids: [Size], slip: Slip, fates: [Fate]) -> Bool {
  every id in ids {
    fates.get(id) is some(fate)
      and (fate is :superseded or (fate is :moved(move) and move.slip == slip))
  }
}

spec fn are_set_aside(ids: [Size], fates: [Fate]) -> Bool {
  every id in ids { fates.get(id) is some(:set_aside) }
}

// Nothing has changed but the fates of pending entries that the settlement names.
spec fn only_settles(settlement: Settlement, before: Scorebook, after: Scorebook) -> Bool {
  after.route == before.route
    and after.entries == before.entries
    and after.scans == before.scans
    and every id, fate in before.fates {
      after.fates.get(id) == fate or (fate is :pending and decides(settlement, id))
    }
}
