// Who may see what. Handlers look inside stored rows only through these functions.
import error
import server/http { SignedIn }
import server/private_rows { Private, Reader }
import ./state { State }
import ./trial { Trial }

// Someone who is looking at their own trials.
pub check Breeder { reader: Reader }

pub fn breeder(caller: SignedIn<Text>) -> Breeder {
  claim result.reader.owner == caller.id

  Breeder { reader: private_rows.read_as(caller.id) }
}

pub fn Breeder.id(self) -> Str { @reader.owner }

// Returns none if the row is another breeder's.
pub fn Breeder.open<T>(self, stored: Private<T>) -> read T? {
  claim if result is not none { stored.owner == @reader.owner }

  stored.read(@reader)
}

// Another breeder's trial gets 404, as if it didn't exist.
pub fn Breeder.trial(self, state: State, id: Str) -> Trial {
  stored = error.found(state.trials.get((@id(), id)))
  error.found(@open(stored))
}

pub fn Breeder.require_trial(self, state: State, id: Str) {
  if not state.trials.has((@id(), id)) { fail error.not_found() }
}
