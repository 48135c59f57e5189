// What the tests share with the scripts in test/, which can't import a .tests file.
import verbosity { Classification, DirectiveId, Filter, Revision, Site }

// This is 12:00 UTC on 2027-01-06.
pub const noon = Moment.from_seconds(1_799_236_800)

// Adds the directives of a text, and returns their ids.
pub fn add_text(edit filter: Filter, text: Str, now: Moment = noon) -> List<DirectiveId> {
  verbosity.parse(text, now).map(directive => filter.add(directive))
}

// Returns a Filter whose default is info, with directives that were added at noon.
pub fn filter_of(text: Str) -> Filter {
  var filter = Filter.new(:info)
  _ = add_text(edit filter, text)
  filter
}

// Returns a line for each number from 1 to `count`, with that number in place of each #.
pub fn numbered(line: Str, count: Size) -> Text {
  List.filled_by(count, index => line.replace("#", "{index + 1}")).join("\n")
}

pub const site_count = 10_000

// Returns a Filter with these directives, and that many debug sites under db.
pub fn with_db_sites(text: Str) -> Filter {
  var filter = filter_of(text)
  for index in 0..site_count {
    _ = filter.register(Site { component: "db.part{index}", level: :debug })
  }

  filter
}

// Whether all of those sites are listed, with this classification.
pub fn lists_every_site(filter: Filter, since: Revision, expected: Classification) -> Bool {
  filter.sites_to_reconsider(since).sites.count(id => filter.classification(id) == expected)
    == site_count
}
