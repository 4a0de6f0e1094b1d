// Takes a breeder's request to send plots back, and decides which of them that newly applies to.
import error
import ./progress { Progress }
import ./route { Route, Stop }
import ./trial { Trial, invalid }

const max_looks_per_plot = 3

// Returns the listed plots that don't await a second look yet, in the order of the route.
pub fn to_send_back(trial: Trial, so_far: Progress, codes: [Text]) -> List<Stop> {
  claim if succeeds {
    every at in 1..result.size { result[at - 1] < result[at] }
  }

  claim if succeeds {
    every stop: Int {
      (any each in result { each == stop })
        == (is_listed(trial, so_far.book.route, codes, stop)
          and so_far.book.looks[stop].latest is not some(:awaited))
    }
  }

  // A closed walk stays closed, and no plot is sent back without an entry, or a fourth time.
  claim if succeeds {
    not so_far.is_closed and every stop in result {
      so_far.book.accepted[stop] is not none and so_far.book.looks[stop].finished < 3
    }
  }

  book = so_far.book
  listed = stops_of(trial, book.route, codes)
  if so_far.is_closed {
    fail error.conflict("the walk was closed", code: "walk_over")
  }

  if listed.any(stop => book.is_open(stop)) {
    fail error.conflict("a listed plot has no accepted entry yet", code: "not_accepted")
  }

  if listed.any(stop => book.looks[stop].finished >= max_looks_per_plot) {
    fail error.conflict(
      "a listed plot has had {max_looks_per_plot} second looks already",
      code: "too_often",
    )
  }

  listed.filter(stop => not book.awaits_look(stop))
}

// Returns each listed plot once, in the order of the route, or fails with a 400.
fn stops_of(trial: Trial, path: Route, codes: [Text]) -> List<Stop> {
  claim if succeeds {
    every at in 1..result.size { result[at - 1] < result[at] }
  }

  claim if succeeds {
    every stop: Int {
      (any each in result { each == stop }) == is_listed(trial, path, codes, stop)
    }
  }

  if codes.is_empty() { fail invalid("plots", "must have a plot") }

  by_stop = path.spots.map(spot => Text(trial.plot_at(spot).code))
  known = Set.of(by_stop)
  if codes.find_where(code => not known.has(code)) is some(at) {
    fail invalid("plots[{at}]", "isn't one of this trial's")
  }

  wanted = Set.of(codes)
  var stops = List<Stop>()
  for stop, code in by_stop {
    if wanted.has(code) { stops.push(stop) }
  }

  stops
}

spec fn is_listed(trial: Trial, path: Route, codes: [Text], stop: Int) -> Bool {
  path.spots.get(stop) is some(spot) and any code in codes { trial.has_code(spot, code) }
}
