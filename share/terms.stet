// The words that the server and the page both use.

pub table Stage | label: Str {
  planning      | "Being set up"
  fieldwork     | "In the field"
  closed        | "Closed"
}
