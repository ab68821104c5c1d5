// Turns the options into a request for a plan, with whole portions and a single limit on misses.
import ./assay { Assay }
import ./batch { Batch, is_within_share }
import ./command_line { Options }
import ./exact { Exact, at_most }
import ./material
import ./plan { Request }

// Whether this many expected misses meet every limit on the command line.
spec fn meets_limits(missed: Exact, options: Options) -> Bool {
  (if options.max_missed is some(most) { at_most(missed, most) })
    and if options.max_miss_rate is some(rate) {
      is_within_share(missed, rate.value, options.frequency.value, options.samples)
    }
}

// The request is for the batch, the material and the limits on the command line. Its own limit
// lets through all that those do, and nothing else.
pub spec fn is_as_asked(request: Request, options: Options) -> Bool {
  request.batch.samples == options.samples
    and request.batch.frequency == options.frequency
    and request.portions * options.portion.units <= options.material.units
    and options.material.units < (request.portions + 1) * options.portion.units
    and every missed: Exact {
      at_most(missed, request.max_missed) == meets_limits(missed, options)
    }
}

// The stricter of the limits that were given, as an expected number of carriers.
fn max_missed(options: Options, batch: Batch) -> Exact {
  proved require batch.samples == options.samples, batch.frequency == options.frequency
  claim every missed: Exact { at_most(missed, result) == meets_limits(missed, options) }

  by_rate = options.max_miss_rate.map(rate => batch.share_of_carriers(rate.value))
  match (by_rate, options.max_missed) {
    (some(a), some(b)) => if a.is_at_most(b) { a } else { b }
    (some(only), none) | (none, some(only)) => only
    (none, none) => panic("Options requires a limit")
  }
}

pub fn request_for(options: Options, take assay: Assay) -> Request {
  claim is_as_asked(result, options) and result.batch.assay == old assay

  // A layout that misses a larger share of the carriers than was allowed never gets through.
  claim every share: Exact {
    if options.max_miss_rate is some(rate)
        and result.batch.share_of_carriers(share) returns missed {
      if at_most(missed, result.max_missed) { at_most(share, rate.value) }
    }
  }

  batch = Batch { samples: options.samples, frequency: options.frequency, assay }
  portions = material.portions_in(options.material, options.portion)
  Request { batch, portions, max_missed: max_missed(options, batch) }
}
