// Compares the candidates, and chooses one.
import ./batch { Batch, Forecast }
import ./candidates { Kind, is_candidate, kind_of }
import ./exact { Exact, at_most }
import ./forecast { forecast_for }
import ./layout { Layout }
import ./sheet { Step }
import ./sheet_rules

pub data Request {
  batch: Batch,
  portions: Int,      // how many tests each sample has material for
  max_missed: Exact,  // the most carriers that an acceptable layout may be expected to miss
}

pub data Rated { layout: Layout, forecast: Forecast }

pub data Plan {
  finalists: List<Rated>,  // the best of each kind that has any candidates
  chosen: Rated?,          // none if no candidate is acceptable
  steps: List<Step>,       // the chosen layout's sheet
}

pub spec fn Request.allows(self, layout: Layout) -> Bool { is_candidate(layout, @batch, @portions) }

pub fn Request.candidates(self, kind: Kind) -> List<Layout> {
  candidates.candidates(kind, @batch, @portions)
}

pub fn Request.rate(self, layout: Layout) -> Rated {
  claim result.layout == layout and is_rated_for(result, self)

  Rated { layout, forecast: forecast_for(layout, @batch) }
}

pub fn Request.accepts(self, rated: Rated) -> Bool { rated.forecast.missed.is_at_most(@max_missed) }

// If the rival meets the limit on misses, then so does the leader, and with no more tests.
pub spec fn is_no_worse(leader: Forecast, rival: Forecast, max_missed: Exact) -> Bool {
  not at_most(rival.missed, max_missed)
    or (at_most(leader.missed, max_missed) and at_most(leader.tests, rival.tests))
}

// The leader is no worse than any of these layouts.
pub spec fn leads(leader: Forecast, layouts: [Layout], request: Request) -> Bool {
  every layout in layouts {
    if forecast_for(layout, request.batch) returns rival {
      is_no_worse(leader, rival, request.max_missed)
    }
  }
}

// The figures are the layout's own.
pub spec fn is_rated_for(rated: Rated, request: Request) -> Bool {
  forecast_for(rated.layout, request.batch) returns _
    and identical(forecast_for(rated.layout, request.batch), rated.forecast)
}

pub fn make(request: Request) -> Plan {
  // The choice is a candidate. It comes with its own figures, meets the limit on misses, and has
  // measured pool sizes.
  claim if result.chosen is some(chosen) {
    request.allows(chosen.layout)
      and is_rated_for(chosen, request)
      and at_most(chosen.forecast.missed, request.max_missed)
      and chosen.layout.fits(request.batch.assay.largest_pool())
  }

  // If any candidate meets the limit, there's a choice, and it has no more expected tests.
  claim every layout: Layout {
    if request.allows(layout) and forecast_for(layout, request.batch) returns rival {
      if at_most(rival.missed, request.max_missed) {
        result.chosen is some(chosen) and at_most(chosen.forecast.tests, rival.tests)
      }
    }
  }

  // No sample is left off the sheet, and none runs out of material.
  claim if result.chosen is not none {
    sheet_rules.starts(result.steps, 1, request.batch.samples + 1)
      and sheet_rules.covers(result.steps, 1, request.batch.samples + 1, request.portions)
  }

  // The steps are the chosen layout's own, and there are none without a choice.
  claim if result.chosen is some(chosen) {
    sheet_rules.carry_out(result.steps, chosen.layout, request.batch.samples)
  } else {
    result.steps.is_empty()
  }

  // No step waits on a pool that isn't there, isn't tested before it, or lacks one of its samples.
  claim sheet_rules.can_be_followed(result.steps)

  // No pool is tested unless a later step depends on it.
  claim sheet_rules.pools_are_followed_up(result.steps)

  // A name means just one pool, or the rows and columns of just one grid.
  claim sheet_rules.names_differ(result.steps) and sheet_rules.grids_are_apart(result.steps)

  // No pool on the sheet is larger than the error rates go.
  claim sheet_rules.pools_fit(result.steps, request.batch.assay.largest_pool())

  // Division is the only arithmetic that rounds, and nothing that's compared goes through it.
  claim Exact.divided_by never called

  finalists = finalists_for(request)
  best = winner_among(finalists, request)
  prove every layout: Layout {
    if request.allows(layout) and forecast_for(layout, request.batch) returns rival {
      best is some(winner) and is_no_worse(winner.forecast, rival, request.max_missed)
    }
  } by {
    if request.allows(layout) { candidate_has_finalist(layout, finalists, request) }
  }

  if best is some(rated) and request.accepts(rated) {
    Plan { finalists, chosen: rated, steps: sheet.steps_for(rated.layout, request.batch.samples) }
  } else {
    Plan { finalists, chosen: none, steps: [] }
  }
}

fn finalists_for(request: Request) -> List<Rated> {
  claim every finalist in result { is_usable(finalist, request) }
  claim every kind: Kind { is_represented(kind, result, request) }

  var finalists = List<Rated>()
  for at, kind in Kind.all {
    invariant every earlier in Kind.all[..at] { is_represented(earlier, finalists, request) }

    if best_of_kind(kind, request) is some(best) { finalists.push(best) }
  }

  finalists
}

fn best_of_kind(kind: Kind, request: Request) -> Rated? {
  claim if result is some(best) {
    is_usable(best, request) and leads_kind(best.forecast, kind, request)
  } else {
    has_no_candidates(kind, request)
  }

  best_of(request.candidates(kind), request)
}

fn winner_among(finalists: [Rated], request: Request) -> Rated? {
  proved require every finalist in finalists { is_usable(finalist, request) }
  claim (result is none) == finalists.is_empty()
  claim if result is some(winner) { is_usable(winner, request) }
  claim if result is some(winner) {
    every finalist in finalists {
      is_no_worse(winner.forecast, finalist.forecast, request.max_missed)
    }
  }

  layouts = finalists.map(finalist => finalist.layout)
  best_of(layouts, request)
}

spec fn is_usable(rated: Rated, request: Request) -> Bool {
  request.allows(rated.layout)
    and is_rated_for(rated, request)
    and rated.layout.portions() <= request.portions
    and rated.layout.fits(request.batch.assay.largest_pool())
}

// The leader is no worse than any candidate of this kind.
spec fn leads_kind(leader: Forecast, kind: Kind, request: Request) -> Bool {
  opaque
  every layout: Layout {
    if kind_of(layout) == kind
        and request.allows(layout)
        and forecast_for(layout, request.batch) returns rival {
      is_no_worse(leader, rival, request.max_missed)
    }
  }
}

spec fn has_no_candidates(kind: Kind, request: Request) -> Bool {
  opaque
  every layout: Layout { not (kind_of(layout) == kind and request.allows(layout)) }
}

// If this kind has any candidates, one of the finalists is no worse than all of them.
spec fn is_represented(kind: Kind, finalists: [Rated], request: Request) -> Bool {
  has_no_candidates(kind, request)
    or any finalist in finalists { leads_kind(finalist.forecast, kind, request) }
}

proof fn candidate_has_finalist(layout: Layout, finalists: [Rated], request: Request) {
  require request.allows(layout), is_represented(kind_of(layout), finalists, request)
  claim if forecast_for(layout, request.batch) returns rival {
    any finalist in finalists { is_no_worse(finalist.forecast, rival, request.max_missed) }
  }
}

// The cheapest acceptable layout, or else the one that comes closest to being acceptable. Only the
// best so far is kept, since an exact forecast can have thousands of digits.
fn best_of(layouts: [Layout], request: Request) -> Rated? {
  claim (result is none) == layouts.is_empty()
  claim if result is some(best) { layouts.has(best.layout) and is_rated_for(best, request) }
  claim if result is some(best) { leads(best.forecast, layouts, request) }

  var best: Rated? = none
  for at, layout in layouts {
    invariant (best is none) == (at == 0)

    invariant if best is some(leader) { leads(leader.forecast, layouts[..at], request) }

    rated = request.rate(layout)
    if best is some(leader) {
      if not beats(rated, leader, request) { continue }
    }

    proof leads_one_more(rated.forecast, layouts, at, rated, request)
    best = rated
  }

  best
}

proof fn leads_one_more(
  leader: Forecast,
  layouts: [Layout],
  at: Int,
  next: Rated,
  request: Request,
) {
  require 0 <= at < layouts.size, next.layout == layouts[at], is_rated_for(next, request)
  require leads(leader, layouts[..at], request)
  require is_no_worse(leader, next.forecast, request.max_missed)
  claim leads(leader, layouts[..at + 1], request)
}

fn beats(rival: Rated, leader: Rated, request: Request) -> Bool {
  claim if result {
    is_no_worse(rival.forecast, leader.forecast, request.max_missed)
  } else {
    is_no_worse(leader.forecast, rival.forecast, request.max_missed)
  }

  (ours, theirs) = (rival.forecast, leader.forecast)
  match (request.accepts(rival), request.accepts(leader)) {
    (true, true) => is_lower(ours.tests, theirs.tests, ours.missed, theirs.missed)
    (true, false) => true
    (false, true) => false
    (false, false) => is_lower(ours.missed, theirs.missed, ours.tests, theirs.tests)
  }
}

// Whether `a` is below `b`, with the second pair to break a tie.
fn is_lower(a: Exact, b: Exact, tie_a: Exact, tie_b: Exact) -> Bool {
  a.is_at_most(b) and not (b.is_at_most(a) and tie_b.is_at_most(tie_a))
}
