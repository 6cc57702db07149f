// A new or changed name or address needs something in it that can be seen. The saved types can't
// ask for that, since an earlier release may have saved one with nothing, and its data has to open.
import calls { CallError }
import json { Json }
import ../share/invisible { looks_empty }
import ./house { Address }
import ./poll { PollName }
import ./state { UserName }

// These come in a record that's also saved, so the call tests them, and fails with `as_if_blank`.
pub type NewAddress = Address where not looks_empty(it)
pub type NewPollName = PollName where not looks_empty(it)

// This is a call's parameter, so a form tests it too. A `where` can't borrow `UserName`'s message.
pub type NewUserName = UserName where not looks_empty(it), "Enter a name of up to 100 characters."

// Returns the refusal that a blank field of this saved type gets, so that its message is written
// only there.
pub fn as_if_blank<Saved: Json + Owned>(field: Str) -> CallError {
  _ = json.decode<Saved>(`""`) catch blank { return calls.invalid("{blank.reason}", field: field) }
  panic("no name or address may be blank")
}
