// A spreadsheet of the houses in play, for whoever analyzes the poll. It has each house's number of
// adults, which weighting needs. It leaves out names and notes, since files get passed around.
import csv
import server/backend { Staff, User }
import ./access { Door }
import ./poll { Poll }
import ./state { State }

const headings: List<Text> = [
  "Code", "Address", "Standing", "Adults", "Visits", "Failed attempts", "Replaced by",
]

export query sheet(staff: Staff, db: State, poll_id: Text) -> Text {
  pass = access.pass_for(db, User.of_staff(staff), poll_id)
  var writer = csv.Writer.for_people(',', [:words, :words])
  writer.write_row(headings)
  for door in access.doors(db, pass) { writer.write_row(cells(pass.poll, door)) }
  writer.take_text()
}

fn cells(saved: Poll, door: Door) -> List<Text> {
  [
    door.code,
    door.house.location.address,
    saved.standing_of(door.house).label,
    door.listing.map(it => "{it.draw.adults.size}") else "",
    "{door.house.visits.size}",
    "{door.house.attempts_made().size}",
    saved.reserve_code_for(door.id) else "",
  ]
}
