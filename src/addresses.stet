// Reads the houses that a coordinator has typed, or pasted from a spreadsheet.
import calls
import unicode
import ../share/invisible { looks_empty }
import ./house { Location, Remark }
import ./new_names { NewAddress }
import ./spelling

// Each line is an address, which may be followed by a tab or a semicolon and then directions.
pub fn read_lines(text: Str) -> List<Location> {
  claim if succeeds {
    every location in result { not looks_empty(location.address) }
  }

  var locations = List<Location>()
  for index, line in text.lines() {
    if looks_empty(line) { continue }
    (first, rest) = split_row(line)
      else fail calls.invalid("Line {index + 1} has an unclosed quote. Put each house on one line.")
    address = NewAddress.of(unicode.trim(first))
      else fail calls.invalid("Line {index + 1} needs an address of up to 100 characters.")
    directions = Remark.of(unicode.trim(rest))
      else fail calls.invalid("Keep the directions on line {index + 1} to 300 characters.")
    locations.push(Location { address, directions })
  }

  if locations.is_empty() { fail calls.invalid("Enter at least one address.") }
  locations
}

// Returns a line's first cell, and then the others with the separators between them. Returns none
// if a cell runs on past the line, since the rest of it would pass for another house.
fn split_row(line: Str) -> (Text, Text)? {
  separator = if try has_tab_between_cells(line) { '\t' } else { ';' }
  (first, after_first) = try cut_cell(line, c => c == separator)
  var others = "", rest = after_first
  while not rest.is_empty() {
    (cell, after) = try cut_cell(rest[1..], c => c == separator)
    others.add("{separator}{cell}")
    rest = after
  }

  (first, others.strip_prefix("{separator}") else "")
}

fn has_tab_between_cells(line: Str) -> Bool? {
  var rest = line
  loop {
    (_, after) = try cut_cell(rest, c => c is ';' | '\t')
    rest = after.strip_prefix(";") else return not after.is_empty()
  }
}

// Returns the first cell, and the rest from its separator on. A spreadsheet puts quotes around a
// cell that has a separator or a line break, and doubles those inside it.
fn cut_cell(text: Str, is_separator: fn(Char) -> Bool) -> (Text, Str)? {
  (bare, after_bare) = unicode.split_prefix_where(text, c => not is_separator(c))
  if not unicode.trim(bare).starts_with(`"`) { return (bare, after_bare) }

  (indent, opened) = text.cut('"')
  (inside, closed) = try cut_at_closing_quote(opened else panic("it starts with a quote"))
  (tail, rest) = unicode.split_prefix_where(closed, c => not is_separator(c))
  if unicode.trim(tail).is_empty() { return (indent + inside + tail, rest) }

  // It isn't wholly in quotes, so they're part of its text, and have to close before a tab.
  if inside.has('\t') { none } else { (bare, after_bare) }
}

// Returns what's before the first quote that isn't doubled, with the others made single, and what's
// after it.
fn cut_at_closing_quote(text: Str) -> (Text, Str)? {
  var inside = "", rest = text
  loop {
    (part, some(after)) = rest.cut('"') else return none
    inside.add(part)
    rest = after.strip_prefix(`"`) else return (inside, after)
    inside.push('"')
  }
}

// A house that was in a poll twice could be drawn from twice, or be its own reserve. The `others`
// aren't compared with each other, so a repeat that's already saved doesn't block every change.
pub fn check_distinct(added: [Location], others: [Location] = []) {
  var seen = Set.of(others.map(it => spelling.key(it.address)))
  for location in added {
    if not seen.add(spelling.key(location.address)) {
      fail calls.invalid("“{location.address}” would be in this poll twice, so nothing was saved.")
    }
  }
}
