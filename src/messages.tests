// The long messages that several tests expect, written out apart from the code that gives them.

pub const how_to_write_a_year = "a year is one whole number, such as 335, or -44 for 44 BC, "
  + "or a range of them from first to last, such as 330..335 or -50..-20"

pub const no_point_in_a_year = "{how_to_write_a_year}, and has no decimal point"

pub const how_to_write_a_comment =
  "put a space on each side of a `#` that begins a comment, or quotes around a value that has one"

pub fn no_range_of(detail: Str) -> Text {
  "only `year` takes a range, so compare `{detail}` with each end, using `>=` and `<=`, "
    + "or put quotes around the value if it's text"
}
