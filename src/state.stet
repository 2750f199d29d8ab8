// The stored data, and the rules that every change to it has to pass.
import server/saved_state { Tx }
import server/store
import ./minutes { Minute }
import ./names { Name, Slug }

// A kind of payment, as the public knows it. Nothing is reported of it before `tracked_from`.
pub data PaymentType { name: Name, tracked_from: Minute }

pub type State { pub payment_types: store.Table<Text, PaymentType> = store.Table() }

pub State is store.Tables

pub const database = saved_state.Database<State>.new()

pub State is saved_state.Stored {
  keeps_members = true

  fn rules(before: State, after: State, edit tx: Tx) {
    // A new table won't compile until it's listed here.
    State { payment_types } = after

    tx.guard_rule(
      "there are at most 100 payment types",
      payment_types.size() <= 100,
      message: "There are too many payment types.",
    )
  }
}
