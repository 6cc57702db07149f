// The words that the server and the page both use.

pub table Stage | label: Str {
  planning      | "Being set up"
  fieldwork     | "In the field"
  closed        | "Closed"
}

pub const closed_to_reserves = "This poll is closed. Reopen it to add reserves."

pub table DayPart | label: Str {
  morning         | "Morning"
  afternoon       | "Afternoon"
  evening         | "Evening"
}

pub table Outcome | label: Str {
  completed       | "Completed"
  refused         | "Refused"
  nobody          | "Nobody available"
  appointment     | "Appointment made"
}

pub table Standing | label: Str {
  completed        | "Completed"
  appointment      | "Appointment"
  revisit          | "To revisit"
  unvisited        | "Not visited"
  refused          | "Refused"
  unreached        | "Never reached"
  waiting          | "In reserve"
}

pub fn Standing.takes_visits(self) -> Bool { self is :unvisited | :revisit | :appointment }
pub fn Standing.is_given_up(self) -> Bool { self is :refused | :unreached }
