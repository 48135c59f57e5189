// What the tests share with the scripts in test/, which can't import a .tests file.

// This is 12:00 UTC on 2027-01-06.
pub const noon = Moment.from_seconds(1_799_236_800)
