// Compares the candidates, and chooses one.
import ./batch { Batch, Forecast }
import ./candidates { Kind }
import ./exact { Exact }
import ./forecast { forecast_for }
import ./layout { Layout }

pub data Request {
  batch: Batch,
  portions: Int,      // how many tests each sample has material for
  max_missed: Exact,  // the most carriers that an acceptable layout may be expected to miss
}

pub data Rated { layout: Layout, forecast: Forecast }

pub data Plan {
  finalists: List<Rated>,  // the best of each kind that has any candidates
  chosen: Rated?,          // none if no candidate is acceptable
}

pub fn Request.candidates(self, kind: Kind) -> List<Layout> {
  candidates.candidates(kind, @batch, @portions)
}

pub fn Request.rate(self, layout: Layout) -> Rated {
  Rated { layout, forecast: forecast_for(layout, @batch) }
}

pub fn Request.accepts(self, rated: Rated) -> Bool { rated.forecast.missed.is_at_most(@max_missed) }

pub fn make(request: Request) -> Plan {
  finalists = Kind.all.filter_map(kind => best_of(request.candidates(kind), request))
  best = best_of(finalists.map(finalist => finalist.layout), request)
  chosen = if best is some(rated) and request.accepts(rated) { best } else { none }
  Plan { finalists, chosen }
}

// The cheapest acceptable layout, or else the one that comes closest to being acceptable. Only the
// best so far is kept, since an exact forecast can have thousands of digits.
fn best_of(layouts: [Layout], request: Request) -> Rated? {
  var best: Rated? = none
  for layout in layouts {
    rated = request.rate(layout)
    if best is some(leader) and not beats(rated, leader, request) { continue }
    best = rated
  }

  best
}

fn beats(rival: Rated, leader: Rated, request: Request) -> Bool {
  (ours, theirs) = (rival.forecast, leader.forecast)
  match (request.accepts(rival), request.accepts(leader)) {
    (true, true) => is_lower(ours.tests, theirs.tests, ours.missed, theirs.missed)
    (true, false) => true
    (false, true) => false
    (false, false) => is_lower(ours.missed, theirs.missed, ours.tests, theirs.tests)
  }
}

// Whether `a` is below `b`, with the second pair to break a tie.
fn is_lower(a: Exact, b: Exact, tie_a: Exact, tie_b: Exact) -> Bool {
  a.is_at_most(b) and not (b.is_at_most(a) and tie_b.is_at_most(tie_a))
}
