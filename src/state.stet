// The stored data, and the rules that every change to it has to follow.
import server/private_rows { Private }
import server/saved_state { Tx }
import server/store

pub type Name = Text
  where not it.is_blank() and it.char_count() <= 120, "must have 1 to 120 characters"

pub data Utility { name: Name, founder: Text }

pub data UtilityIndexes { founder: store.Index<Text> }

pub UtilityIndexes is store.Indexes<Text, Private<Utility>> {
  fn add_keys(edit self, _id: Text, stored: Private<Utility>) {
    @founder.add(stored.read_for_index(@founder).founder)
  }
}

// Every row is private to its utility, whose id begins the row's key.
pub type State {
  pub utilities: store.Table<Text, Private<Utility>, store.InMemory, UtilityIndexes> =
    store.Table(),
}

pub State is store.Tables

pub const database = saved_state.Database<State>.new()

pub State is saved_state.Stored {
  keeps_members = true

  fn rules(before: State, after: State, edit tx: Tx) {
    // A new table won't compile until it's listed here.
    State { utilities } = after

    tx.guard_rule(
      "a utility stays as it was founded",
      utilities.all_old_rows(before.utilities, _ => false),
    )
    tx.guard_rule(
      "a member founds at most 20 utilities",
      utilities.count_by(it => it.founder, tx.user_id) <= 20,
      message: "You can found at most 20 utilities.",
    )
  }
}
