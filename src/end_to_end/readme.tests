// The example in README.md.
import server/scenarios { write_file }
import ../main { nested_26, output_of, with_tool }

const readme: [u8] = embed "../../README.md"
const round_1: [u8] = embed "../../examples/round-1.csv"
const finished: [u8] = embed "../../examples/finished.csv"

fn is_shown(output: Str) -> Bool {
  readme.contains("\n\n    {output.replace("\n", "\n    ")}\n\n")
}

test "the README's example prints what it shows" with scenarios {
  with_tool(() => {
    sections = output_of(nested_26).split_text("\n\n").map(section => copy section)
    for start in ["Layout", "Round 1"] {
      expect sections.any(section => section.starts_with(start) and is_shown(section))
    }

    write_file("round-1.csv", round_1)
    write_file("finished.csv", finished)
    expect is_shown(output_of("{nested_26} --worklist"))
    expect is_shown(output_of("{nested_26} --results round-1.csv"))
    expect is_shown(output_of("{nested_26} --results round-1.csv --worklist"))
    expect is_shown(output_of("{nested_26} --results finished.csv"))
  })
}
