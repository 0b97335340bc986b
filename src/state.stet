// The stored data, and the rules that every change to it has to pass.
import server/saved_state { Tx }
import server/store
import ./name { Label }

pub data Person { full_name: Label }

pub type State { pub people: store.Table<Text, Person> = store.Table() }
pub State is store.Tables

pub const database = saved_state.Database<State>.new()

pub State is saved_state.Stored {
  fn rules(_before: State, after: State, edit _tx: Tx) {
    // A new table won't compile until it's listed here.
    State { people: _ } = after
  }
}
