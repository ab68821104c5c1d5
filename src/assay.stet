// The test's error rates at each pool size, which is how dilution comes into the figures.
import csv
import ./csv_lines
import ./probability { Probability }

// A number of samples.
pub type Count = Int where 1 <= it <= Size.max_items(), "must be a whole number from 1 up"

// The rates for pools of this size, and for smaller ones down to the row before.
pub data Rates {
  pool_size: Count,
  false_negative: Probability,  // the chance that a pool with a carrier tests negative
  false_positive: Probability,  // the chance that a pool with no carrier tests positive
}

Rates is csv.Csv

pub type Assay { pub readonly rows: List<Rates> } where rows.size > 0
  // The rows are in order of pool size, and no size has two.
  claim every j in 0..@rows.size {
    every i in 0..j { @rows[i].pool_size < @rows[j].pool_size }
  }

pub type Problem = no_rows | duplicate_size(Count)

pub Problem is Shown {
  fn text(self) -> Text {
    match self {
      :no_rows => "there are no error rates in it"
      :duplicate_size(size) => "pool size {size} is listed twice"
    }
  }
}

// Reads CSV that has a column for each field of Rates. The rows may be in any order.
pub fn parse(text: Str) -> Assay {
  var rows = List<Rates>()
  csv_lines.each_row<Rates>(text, row => rows.push(row))
  from_rows(rows)
}

fn from_rows(take rows: List<Rates>) -> Assay {
  // No row is lost, changed or made up.
  claim if succeeds { is_permutation(result.rows, old rows) }

  rows.sort_by(row => row.pool_size)
  if rows.is_empty() { fail Problem.no_rows }
  for i in 1..rows.size {
    if rows[i - 1].pool_size == rows[i].pool_size { fail Problem.duplicate_size(rows[i].pool_size) }
  }

  Assay { rows }
}

pub fn Assay.largest_pool(self) -> Count {
  claim any row in @rows { row.pool_size == result }
  claim every row in @rows { row.pool_size <= result }

  @rows[@rows.size - 1].pool_size
}

// A size that wasn't measured takes the rates of the next larger one.
pub fn Assay.rates_at(self, pool_size: Count) -> read Rates {
  require pool_size <= @largest_pool()
  claim @rows.has(result) and result.pool_size >= pool_size
  claim every row in @rows {
    if row.pool_size >= pool_size { result.pool_size <= row.pool_size }
  }

  @rows[@rows.partition_point(row => row.pool_size < pool_size)]
}
