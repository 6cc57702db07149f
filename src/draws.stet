// Listing a house's adults, which draws the one to interview.
import calls
import unicode
import server/backend { After, Tx, User }
import server/private_rows { Private }
import ../share/invisible { looks_empty }
import ./access
import ./account
import ./listing { AdultName, Adults, Draw, Listing }
import ./spelling
import ./state { State }

// Being second isn't an error, since she still needs to go on with the resident who was drawn.
pub type DrawReply = drawn | already_listed(by: Text)

// A transaction can't ask for a random number, so the draw comes first. If it isn't saved, nobody
// ever sees it.
export mutation list_adults(
  _: User,
  poll_id: Text,
  house_id: Text,
  names: List<Text>,
) -> After<NewDraw, DrawReply> {
  // What goes on to be saved is the only draw that's made, from the list that was sent.
  claim listing.draw_from.calls.size <= 1
  claim if succeeds {
    last listing.draw_from(adults) returned draw
      and adults == read_adults(names)
      and result.value == NewDraw { poll_id, house_id, draw }
  }

  After(NewDraw { poll_id, house_id, draw: listing.draw_from(read_adults(names)) })
}

pub data NewDraw { poll_id: Text, house_id: Text, draw: Draw }

pub NewDraw is backend.Change {
  fn save(self, user: User, edit db: State, edit tx: Tx) -> DrawReply {
    spec key = (@poll_id, @house_id)
    spec made = Listing { draw: @draw, lister_id: user.id, listed_at: (old tx).now }
    claim if succeeds and result is :drawn {
      db.listings.row(key)?.read(private_rows.read_as(@poll_id)) == some(made)
        and db.listings.differs_only_at(old db.listings, key)
    } else {
      identical(db, old db)
    }

    // A good list is never turned down, and it's drawn from unless another came first.
    claim if access.may_work_at(old db, user, key) {
      succeeds and (result is :drawn) == ((old db).listings.row(key) is none)
    }

    pass = access.pass_for(db, user, @poll_id)
    door = access.door(db, pass, @house_id)
    if door.listing is some(first) { return :already_listed(account.name_of(db, first.lister_id)) }
    if access.work_refusal(pass.poll, door.house) is some(reason) { fail calls.invalid(reason) }

    listed = Listing { draw: @draw, lister_id: user.id, listed_at: tx.now }
    db.listings.insert((@poll_id, @house_id), Private(@poll_id, listed))
    :drawn
  }
}

// Someone who was listed twice would have twice the chance, so names have to differ.
fn read_adults(typed: [Text]) -> Adults {
  // Everyone who was typed is in the draw, and only once.
  claim if succeeds { result == names_in(typed) and are_distinct(result) }

  var names = List<AdultName>(), seen = Set<Text>()
  for done, line in typed {
    invariant names == names_in(typed[..done]) and are_distinct(names)
    invariant every name in names { seen.has(spelling.key(name)) }

    trimmed = unicode.trim(line)
    if looks_empty(trimmed) { continue }
    name = AdultName.of(trimmed) else fail calls.invalid("Keep each name to 80 characters.")
    if not seen.add(spelling.key(name)) {
      fail calls.invalid(
        "“{name}” is listed twice. If they're two people, add an age or a nickname."
      )
    }

    names.push(name)
  }

  if names.is_empty() { fail calls.invalid("List at least one adult.") }
  Adults.of(names) else fail calls.invalid("List no more than 50 adults.")
}

spec fn names_in(typed: [Text]) -> [Text] {
  typed.map(line => Text(unicode.trim(line))).filter(name => not looks_empty(name))
}

spec fn are_distinct(names: [AdultName]) -> Bool {
  every i, name in names {
    every j in 0..i { spelling.key(names[j]) != spelling.key(name) }
  }
}
