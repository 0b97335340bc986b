// The stored data, and the rules that every change to it has to pass.
import server/saved_state { Tx }
import server/store
import ./cart { Load }
import ./name { Label, Name }
import ./plant { Plant }

pub data Person { full_name: Label }

pub type State {
  pub plant: Plant = Plant {},
  pub people: store.Table<Name, Person> = store.Table(),  // by name
  pub carts: store.Table<Name, Load> = store.Table(),     // by name
}

pub State is store.Tables

pub const database = saved_state.Database<State>.new()

pub State is saved_state.Stored {
  fn rules(_before: State, after: State, edit _tx: Tx) {
    // A new table won't compile until it's listed here.
    State { plant: _, people: _, carts: _ } = after
  }
}
