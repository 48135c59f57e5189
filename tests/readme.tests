// Keeps README.md's examples the same as the copies that are tested.

const readme: [u8] = embed "../README.md"
const first_example: [u8] = embed "first_example.tests"
const nesting: [u8] = embed "nesting.tests"
const outside: [u8] = embed "outside.tests"
const reload: [u8] = embed "reload.tests"

// Returns what follows `start` at the beginning of a line, up to the end of the next function.
fn example_in(file: [u8], start: Str) -> Text? {
  (try file.utf8_lossy().cut_text("\n{start}").1).cut_text("\n}\n").0
}

test "README.md shows each example just as it's tested" {
  (tested, start) = each(
    (first_example, "fn main("),
    (nesting, "fn detailed_events("),
    (outside, "fn debug_customer("),
    (reload, "data UnwantedOverride "),
  )

  expect example_in(readme, start) is some(shown) and example_in(tested, start) == shown
}
