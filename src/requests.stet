// What several modules' routes share: inputs, and questions about the caller.
import error
import server/http { SignedIn }
import server/saved_state { Tx }
import ./area { Area }
import ./state { coordinator_role, State }

pub type PageSize = Int where 1 <= it <= 200
pub data PageQuery { from: Text = "", limit: PageSize = 50 }
pub PageQuery is http.Query

// Why a report was withdrawn, or a ruling was made.
pub type Reason = Text where 1 <= it.char_count() <= 500, "must be 1 to 500 characters"

pub fn not_your_area() -> error.Error {
  error.forbidden("that isn't one of your areas", code: "not_your_area")
}

pub fn check_may_read(state: State, caller: SignedIn<Text>, area: Area) {
  if caller.role < coordinator_role and state.source_for(caller.id, area) is none {
    fail not_your_area()
  }
}

// Accounts are never renamed or removed, so a name is enough to say who did something.
pub fn author(tx: Tx) -> Text {
  tx.members.get(tx.user_id)?.name else panic("the caller has no account")
}
