// Reads the houses that a coordinator has typed, or pasted from a spreadsheet.
import calls
import unicode
import ./house { Address, Location, Remark }
import ./spelling

// Each line is an address, which may be followed by a tab or a semicolon and then directions.
pub fn read_lines(text: Str) -> List<Location> {
  var locations = List<Location>()
  for index, line in text.lines() {
    if unicode.trim(line).is_empty() { continue }
    if line.split('\t').list().any(cell => runs_on(cell)) {
      fail calls.invalid("Line {index + 1} has an unclosed quote. Put each house on one line.")
    }

    (first, rest) = line.cut(if line.has('\t') { '\t' } else { ';' })
    address = Address.of(unicode.trim(first))
      else fail calls.invalid("Line {index + 1} needs an address of up to 100 characters.")
    directions = Remark.of(unicode.trim(rest else ""))
      else fail calls.invalid("Keep the directions on line {index + 1} to 300 characters.")
    locations.push(Location { address, directions })
  }

  if locations.is_empty() { fail calls.invalid("Enter at least one address.") }
  locations
}

// A spreadsheet puts quotes around a cell that has a line break, and doubles those inside it. The
// rest of that cell would pass for another house.
fn runs_on(cell: Str) -> Bool {
  cell.strip_prefix(`"`) is some(inside) and not inside.replace(`""`, "").has('"')
}

// A house that was in a poll twice could be drawn from twice, or be its own reserve. The `others`
// aren't compared with each other, so a repeat that's already saved doesn't block every change.
pub fn check_distinct(added: [Location], others: [Location] = []) {
  var seen = Set.of(others.map(it => spelling.key(it.address)))
  for location in added {
    if not seen.add(spelling.key(location.address)) {
      fail calls.invalid("“{location.address}” would be in this poll twice, so nothing was saved.")
    }
  }
}
