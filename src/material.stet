// How far each sample's material goes.
import decimal { Unbounded }

// An amount of material, in whatever unit the technician uses.
pub type Units = Decimal(6)
pub type Amount = Units where it > 0, "must be more than 0"

pub type OutOfRange = above | below

// Returns none if the text isn't a number, or is within the range of Units.
pub fn out_of_range(text: Str) -> OutOfRange? {
  number = try Unbounded.read(text)
  if number.compare(Unbounded.of(Units.units(Int.max_value()))) > 0 { return :above }
  if number.compare(Unbounded.of(Units.units(Int.min_value()))) < 0 { return :below }
  none
}

// How many whole portions there are in the material.
pub fn portions_in(material: Amount, portion: Amount) -> Int {
  claim result * portion.units <= material.units < (result + 1) * portion.units

  material.units / portion.units
}

expect portions_in(0.3, 0.1) == 3
expect portions_in(119.999, 40) == 2
expect portions_in(1, 2) == 0
