import ./assay { Count }
import ./batch { Batch }
import ./probability { Probability }

pub fn probability(text: Str) -> Probability {
  Probability.read(text) else panic("that's a probability")
}

// `rows` has the pool size, the false negative rate and the false positive rate on each line.
pub fn batch_of(samples: Count, frequency: Str, rows: Str) -> Batch {
  rates = assay.parse("pool_size,false_negative,false_positive\n{rows}") catch e { panic("{e}") }
  Batch { samples, frequency: probability(frequency), assay: rates }
}
