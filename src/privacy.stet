// Proofs that a reply doesn't depend on what its caller may not know, even if it's a refusal. Each
// makes a call, changes a secret, and makes the call again. Nothing runs this code.
//
// There's one for each call about polls that an interviewer may make, so add one for a new call.
import calls { Seen }
import server/backend { Now, Tx, User }
import server/private_rows { Private }
import ./access { Pass }
import ./doors
import ./draws { NewDraw }
import ./house { House, Location }
import ./listing { Listing }
import ./poll { Poll }
import ./polls
import ./roles { Role }
import ./state { HouseKey, State }
import ./visit_rows { VisitRow }
import ./visits { Report }

// What a house might have had instead.
pub type Secret = residents(HouseKey, Private<Listing>) | location(HouseKey, Location)

// Residents are hidden from anyone outside their poll's team, and a location while its house waits
// in reserve. This changes nothing that the user may know.
fn with_other(db: State, user: User, secret: Secret) -> State {
  var other = copy db
  match secret {
    :residents(key, listed) => {
      is_outsider =
        user.role < Role.coordinator.rank() and db.polls.get(key.0)?.team.has(user.id) != true
      if is_outsider { other.listings.put(key, listed) }
    }
    :location(key, location) => {
      if db.polls.get(key.0)?.is_in_play(key.1) == false and db.houses.get(key) is some(home) {
        other.houses.put(key, House { ..home, location })
      }
    }
  }

  other
}

type Answer<T, E> = replied(T) | refused(E)

fn answer_of<T, E>(db: State, call: fn(edit State) -> T fails E) -> Answer<T, E> {
  var draft = copy db

  // allow(lost-edit): Only the reply is compared.
  :replied(call(edit draft) catch refusal { return :refused(refusal) })
}

fn agree<T, E>(db: State, other: State, call: fn(edit State) -> T fails E) -> ProofOnly<Bool> {
  (one, another) = (answer_of(db, call), answer_of(other, call))
  proof_only(identical(one, another))
}

pub fn all_polls(user: User, db: State, secret: Secret) -> ProofOnly<Bool> fails nothing {
  claim result

  agree(db, with_other(db, user, secret), it => polls.list(user, it))
}

pub fn one_poll(user: User, db: State, secret: Secret, poll_id: Text) -> ProofOnly<Bool>
    fails nothing {
  claim result

  agree(db, with_other(db, user, secret), it => polls.one(user, it, poll_id))
}

pub fn round(user: User, db: State, secret: Secret, now: Now, poll_id: Text) -> ProofOnly<Bool>
    fails nothing {
  claim result

  agree(db, with_other(db, user, secret), it => doors.round(user, it, now, poll_id))
}

pub fn one_house(user: User, db: State, secret: Secret, now: Now, key: HouseKey) -> ProofOnly<Bool>
    fails nothing {
  claim result

  other = with_other(db, user, secret)
  proof same_doors(user, db, secret, other, key.0)
  agree(db, other, it => doors.one(user, it, now, key.0, key.1))
}

pub fn list_adults(
  user: User,
  db: State,
  secret: Secret,
  tx: Tx,
  change: NewDraw,
) -> ProofOnly<Bool> fails nothing {
  claim result

  agree(db, with_other(db, user, secret), it => {
    var own_tx = copy tx

    // allow(lost-edit): Only the reply is compared.
    change.save(user, edit it, edit own_tx)
  })
}

pub fn take_back(
  user: User,
  db: State,
  secret: Secret,
  key: HouseKey,
  seen: Seen<List<VisitRow>>,
) -> ProofOnly<Bool> fails nothing {
  claim result

  other = with_other(db, user, secret)
  proof same_doors(user, db, secret, other, key.0)
  agree(db, other, it => visits.take_back(user, edit it, key.0, key.1, seen))
}

pub fn record(
  user: User,
  db: State,
  secret: Secret,
  tx: Tx,
  key: HouseKey,
  seen: Seen<List<VisitRow>>,
  report: Report,
  may_give_up: Bool,
) -> ProofOnly<Bool> fails nothing {
  claim result

  // Whoever gives a house up is told where its reserve is.
  if may_give_up
      and secret is :location(hidden, _)
      and db.polls.get(key.0) is some(saved)
      and saved.reserves.get(saved.given_up.size) == hidden.1 {
    return proof_only(true)
  }

  other = with_other(db, user, secret)
  proof same_doors(user, db, secret, other, key.0)
  agree(db, other, it => {
    var own_tx = copy tx

    // allow(lost-edit): Only the reply is compared.
    visits.record(user, edit it, edit own_tx, key.0, key.1, seen, report, may_give_up)
  })
}

// Whatever the user can look up is the same in both.
proof fn same_doors(user: User, db: State, secret: Secret, other: State, poll_id: Text) {
  require identical(other, with_other(db, user, secret))

  claim if access.pass_for(db, user, poll_id) returns pass {
    every id: Text {
      if access.door(db, pass, id) returns door {
        access.door(other, pass, id) returns same and identical(door, same)
      }
    }
  }

  claim every saved: Poll, home: House {
    visit_rows.history(db, saved, home) == visit_rows.history(other, saved, home)
  }
}
