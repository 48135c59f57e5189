// What the tests share with the scripts in test/, which can't import a .tests file.
import verbosity { DirectiveId, Filter }

// This is 12:00 UTC on 2027-01-06.
pub const noon = Moment.from_seconds(1_799_236_800)

// Adds the directives of a text, and returns their ids.
pub fn add_text(edit filter: Filter, text: Str, now: Moment = noon) -> List<DirectiveId> {
  verbosity.parse(text, now).map(directive => filter.add(directive))
}

// Returns a Filter whose default is info, with directives that were added at noon.
pub fn filter_of(text: Str) -> Filter {
  var filter = Filter.new(:info)
  _ = add_text(edit filter, text)
  filter
}
