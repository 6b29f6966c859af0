// The stored data, and the rules that every change to it has to follow.
import server/saved_state { Tx }
import server/store
import ./picture { Picture, PictureIndexes }
import ./round { Round, Slot, SlotKey }
import ./taxonomy { Taxon }

pub type State {
  pub taxa: store.Table<Text, Taxon> = store.Table(),
  pub pictures: store.Table<Text, Picture, store.InMemory, PictureIndexes> = store.Table(),
  pub rounds: store.Table<Int, Round> = store.Table(),  // numbered from 1
  pub slots: store.Table<SlotKey, Slot> = store.Table(),
}

pub State is store.Tables

// The only round that may not have closed yet, or 0 if there are none.
pub fn State.latest_round(self) -> Int { @rounds.size() }

pub const database = saved_state.Database<State>.new()

pub State is saved_state.Stored {
  keeps_members = true

  // This runs after every change. If a rule is broken, nothing is saved.
  fn rules(before: State, after: State, edit tx: Tx) {
    State { taxa, pictures: _, rounds: _, slots: _ } = after

    // Otherwise "settled as deer" could come to mean something else.
    taxa_stay = taxa.all_changes(before.taxa, (_, was, now) => {
      was is none or (now?.kind == was?.kind and now?.parent == was?.parent)
    })

    tx.guard_rule("a taxon is never moved or removed", taxa_stay)
  }
}
