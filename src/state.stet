// The stored data, and the rules that every change to it has to follow.
import server/saved_state { Tx }
import server/store
import ./picture { Picture, PictureIndexes }
import ./taxonomy { Taxon }

pub type State {
  pub taxa: store.Table<Text, Taxon> = store.Table(),
  pub pictures: store.Table<Text, Picture, store.InMemory, PictureIndexes> = store.Table(),
}

pub State is store.Tables

pub const database = saved_state.Database<State>.new()

pub State is saved_state.Stored {
  keeps_members = true

  // This runs after every change. If a rule is broken, nothing is saved.
  fn rules(before: State, after: State, edit tx: Tx) {
    State { taxa, pictures: _ } = after

    // Otherwise "settled as deer" could come to mean something else.
    taxa_stay = taxa.all_changes(before.taxa, (_, was, now) => {
      was is none or (now?.kind == was?.kind and now?.parent == was?.parent)
    })

    tx.guard_rule("a taxon is never moved or removed", taxa_stay)
  }
}
