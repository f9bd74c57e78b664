// The stored data, and the rules that every change to it follows.
import server/saved_state { Tx }
import server/store
import ./names { Name }

// From an hour to a year.
pub type Hours = Int where 1 <= it <= 8_784

pub data Flood { name: Name, stale_after_hours: Hours }

pub type State { pub floods: store.Table<Text, Flood> = store.Table() }
pub State is store.Tables

pub const database = saved_state.Database<State>.new()

// The least role of a member who may see totals and set things up.
pub const coordinator_role = 1

pub State is saved_state.Stored {
  keeps_members = true

  fn rules(before: State, after: State, edit tx: Tx) {
    // A new table won't compile until it's listed here.
    State { floods } = after

    is_coordinator = tx.role >= coordinator_role
    set_up_by_coordinator = floods.all_changes(before.floods, (_, _, _) => is_coordinator)
    tx.guard_rule("only coordinators set things up", set_up_by_coordinator)
  }
}
