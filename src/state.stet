// The stored data, and the rules that every change to it has to follow.
import server/saved_state { Tx }
import server/store
import ./catalog { Item }

const max_items = 2_000

pub type State { pub items: store.Table<Text, Item> = store.Table() }  // by code
pub State is store.Tables

pub const database = saved_state.Database<State>.new()

pub State is saved_state.Stored {
  // A rule with a message is one that a request may break, which gets 409 and that text.
  fn rules(_before: State, after: State, edit tx: Tx) {
    // A new table won't compile until it's listed here.
    State { items } = after

    tx.guard_rule(
      "items are within quota",
      items.size() <= max_items,
      message: "There are too many items.",
    )
  }
}
