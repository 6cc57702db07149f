// Listing a house's adults, which draws the one to interview.
import calls
import unicode
import server/backend { After, Tx, User }
import server/private_rows { Private }
import ./access
import ./account
import ./listing { AdultName, Adults, Draw, Listing }
import ./state { State }

// Being second isn't an error, since she still needs to go on with the resident who was drawn.
pub type DrawReply = drawn | already_listed(by: Text)

// A transaction can't ask for a random number, so the draw comes first. If it isn't saved, nobody
// ever sees it.
export mutation list_adults(
  _: User,
  poll_id: Text,
  house_id: Text,
  names: List<Text>,
) -> After<NewDraw, DrawReply> {
  After(NewDraw { poll_id, house_id, draw: listing.draw_from(read_adults(names)) })
}

data NewDraw { poll_id: Text, house_id: Text, draw: Draw }

NewDraw is backend.Change {
  fn save(self, user: User, edit db: State, edit tx: Tx) -> DrawReply {
    pass = access.pass_for(db, user, @poll_id)
    door = access.door(db, pass, @house_id)
    if door.listing is some(first) { return :already_listed(account.name_of(db, first.lister_id)) }
    if access.work_refusal(pass.poll, door.house) is some(reason) { fail calls.invalid(reason) }

    listed = Listing { draw: @draw, lister_id: user.id, listed_at: tx.now }
    db.listings.insert((@poll_id, @house_id), Private(@poll_id, listed))
    :drawn
  }
}

// Someone who was listed twice would have twice the chance, so names have to differ.
fn read_adults(typed: [Text]) -> Adults {
  var names = List<AdultName>(), seen = Set<Text>()
  for line in typed {
    trimmed = unicode.trim(line)
    if trimmed.is_empty() { continue }
    name = AdultName.of(trimmed) else fail calls.invalid("Keep each name to 80 characters.")
    if not seen.add(unicode.name_key(name)) {
      fail calls.invalid(
        "“{name}” is listed twice. If they're two people, add an age or a nickname."
      )
    }

    names.push(name)
  }

  if names.is_empty() { fail calls.invalid("List at least one adult.") }
  Adults.of(names) else fail calls.invalid("List no more than 50 adults.")
}
