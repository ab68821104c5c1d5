// Why no two pools get the same name. Pools that are made side by side share a stem, such as "P2.",
// and have different numbers after it. All that's made from one of them keeps its number.
part of sheet

// What the names of the pools that wait on this trigger begin with.
spec fn stem_for(trigger: Trigger) -> [u8] {
  if trigger is :positive(parent) { parent.bytes + ['.'] } else { ['P'] }
}

// The number between the stem and the next point, or the end.
spec fn number_after(stem: [u8], name: [u8]) -> Int {
  opaque
  rest = name[min(stem.size, name.size)..]
  value_of_digits(rest[..rest.find_where(byte => byte == '.') else rest.size], 10)
}

proof fn number_is_kept(stem: [u8], number: Int) {
  require number >= 0
  claim number_after(stem, stem + decimal(number)) == number
  claim every name: List<u8> {
    if (stem + decimal(number) + ['.']).is_prefix_of(name) { number_after(stem, name) == number }
  }
}

// Each pool's name begins with the stem.
spec fn are_named_from(steps: [Step], stem: [u8]) -> Bool {
  every step in steps {
    if step.action is :mix(tube) { stem.is_prefix_of(tube) }
  }
}

// No name that begins with the stem goes on with this number or a higher one.
spec fn are_numbered_below(steps: [Step], stem: [u8], limit: Int) -> Bool {
  every step in steps {
    if step.action is :mix(tube) and stem.is_prefix_of(tube) { number_after(stem, tube) < limit }
  }
}

// The names differ, and any that's made from the stem and the `next` number will too.
spec fn are_named_apart(steps: [Step], stem: [u8], next: Int) -> Bool {
  next >= 1
    and names_differ(steps)
    and are_named_from(steps, stem)
    and are_numbered_below(steps, stem, next)
}

// The same for whole grids. Nor will a grid's rule read the rows and columns of the `next` one.
spec fn are_grids_named_apart(steps: [Step], next: Int) -> Bool {
  next >= 1
    and names_differ(steps)
    and grids_are_apart(steps)
    and are_numbered_below(steps, "G", next)
    and every step in steps {
      if step.trigger is :pointed_to(grid) {
        "G".bytes.is_prefix_of(grid) and every name: List<u8> {
          if (grid.bytes + ['.']).is_prefix_of(name) { number_after("G", name) < next }
        }
      }
    }
}

spec fn is_named_as_grid(steps: [Step], grid: [u8]) -> Bool {
  names_differ(steps)
    and grids_are_apart(steps)
    and are_named_from(steps, grid + ['.'])
    and every step in steps {
      if step.trigger is :pointed_to(named) { named.bytes == grid }
    }
}
