// The stored data, and the list of checks that every change to it has to pass. The checks
// themselves are in src/rules.stet.
part rules

import server/members { Members }
import server/saved_state { Tx }
import server/store
import ./access { Role }
import ./answers { Answers }
import ./picture { Picture, PictureIndexes }
import ./round { QueueKey, Round, Rounds, Slot, SlotKey, Slots }
import ./taxonomy { Taxon }
import ./verdict { Settlement }

pub type State {
  pub taxa: store.Table<Text, Taxon> = store.Table(),
  pub pictures: store.Table<Text, Picture, store.InMemory, PictureIndexes> = store.Table(),
  pub rounds: Rounds = store.Table(),  // numbered from 1
  pub slots: Slots = store.Table(),
  pub hands: store.Table<Text, SlotKey> = store.Table(),  // what each volunteer has yet to answer
  pub answers: Answers = Answers.new(),

  // Volunteers' records. The key is the volunteer, the species shown and the species that they
  // said.
  pub tallies: store.Table<(Text, Text, Text), Size> = store.Table(),

  // How far each volunteer's search of the queue has got. There's nothing for them before it.
  pub bookmarks: store.Table<Text, QueueKey> = store.Table(),
}

pub State is store.Tables

// The only round that may not have closed yet, or 0 if there are none.
pub fn State.latest_round(self) -> Int { @rounds.size() }

pub fn State.all_taxa(self) -> Map<Text, Taxon> {
  claim every id: Text { result.get(id) == @taxa.row(id) }

  @taxa.all().to_map()
}

pub fn State.rare_species(self) -> Set<Text> {
  claim every id: Text { result.has(id) == (@taxa.row(id)?.is_rare == true) }

  var rare = Set<Text>()
  for row in @taxa.all() {
    invariant every id: Text {
      rare.has(id) == (@taxa.row(id)?.is_rare == true and not _rest.rows_left().has(id))
    }

    if row.value().is_rare { rare.add(row.key()) }
  }

  rare
}

// These follow a reference from another row. Nothing that's referred to is ever removed.
pub fn State.picture(self, id: Str) -> Picture { @pictures.get(id) else panic("a picture is gone") }
pub fn State.round(self, number: Int) -> Round { @rounds.get(number) else panic("a round is gone") }
pub fn State.slot(self, key: SlotKey) -> Slot { @slots.get(key) else panic("a slot is gone") }

pub const database = saved_state.Database<State>.new()

pub State is saved_state.Stored {
  keeps_members = true

  // This runs after every change. If a check fails, nothing is saved. Those with a `proved require`
  // are also proved, for every route and job, which only works from this function itself.
  fn rules(before: State, after: State, edit tx: Tx) {
    // ## Answers

    kept_answers =
      tx.keeps_rule("an answer is never changed or removed", answers_stay(before, after))
    proved require kept_answers

    own_answers = tx.keeps_rule(
      "a volunteer answers for themselves, in an open round",
      answers_are_own(before, after, tx),
    )
    proved require own_answers

    by_volunteer =
      tx.keeps_rule("only a volunteer answers", only_volunteers_answer(before, after, tx))
    proved require by_volunteer

    in_its_slot = tx.keeps_rule(
      "an answer is about the picture in its slot",
      answers_match_slots(before, after),
    )
    proved require in_its_slot

    // ## Rounds

    never_reopened = tx.keeps_rule("a round never reopens", rounds_never_reopen(before, after))
    proved require never_reopened

    one_outcome =
      tx.keeps_rule("a picture's outcome in a round is final", outcomes_are_final(before, after))
    proved require one_outcome

    stays_as_opened = tx.keeps_rule(
      "a round keeps its pictures and its policy",
      rounds_stay_as_opened(before, after),
    )
    proved require stays_as_opened

    tx.guard_rule(
      "a round closes only once every picture has an outcome",
      none_is_left_out(before, after),
    )

    // ## Results

    kept_taxa = tx.keeps_rule("a taxon is never moved or removed", taxa_stay(before, after))
    proved require kept_taxa

    sure_enough = tx.keeps_rule(
      "only closing settles a picture, and never below the threshold",
      results_are_sure_enough(before, after),
    )
    proved require sure_enough

    tx.guard_rule(
      "suspended members never make up a settled picture's answers",
      results_have_witnesses(before, after, tx),
    )

    // ## Reports of rare species

    reports_noted =
      tx.keeps_rule("an outcome comes with the picture's reports", reports_are_noted(before, after))
    proved require reports_noted

    waits_for_expert = tx.keeps_rule(
      "only an expert clears a report or replaces a result",
      reports_wait_for_expert(before, after, tx),
    )
    proved require waits_for_expert

    tx.guard_rule(
      "a picture with a rare report is never settled or returned",
      rare_reports_are_referred(before, after),
    )

    // ## Records

    tx.guard_rule("a record counts each marked answer once", records_add_up(before, after))
  }
}
