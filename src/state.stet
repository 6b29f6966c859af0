// The stored data, and the rules that every change to it has to follow.
import server/members { Members }
import server/saved_state { Tx }
import server/store
import ./access { Role }
import ./answers { Answers }
import ./picture { Picture, PictureIndexes }
import ./round { QueueKey, Round, Rounds, Slot, SlotKey, Slots }
import ./taxonomy { Taxon }
import ./verdict { Settlement }

pub type State {
  pub taxa: store.Table<Text, Taxon> = store.Table(),
  pub pictures: store.Table<Text, Picture, store.InMemory, PictureIndexes> = store.Table(),
  pub rounds: Rounds = store.Table(),  // numbered from 1
  pub slots: Slots = store.Table(),
  pub hands: store.Table<Text, SlotKey> = store.Table(),  // what each volunteer has yet to answer
  pub answers: Answers = Answers.new(),

  // Volunteers' records. The key is the volunteer, the species shown and the species that they
  // said.
  pub tallies: store.Table<(Text, Text, Text), Size> = store.Table(),

  // How far each volunteer's search of the queue has got. There's nothing for them before it.
  pub bookmarks: store.Table<Text, QueueKey> = store.Table(),
}

pub State is store.Tables

// The only round that may not have closed yet, or 0 if there are none.
pub fn State.latest_round(self) -> Int { @rounds.size() }

pub fn State.all_taxa(self) -> Map<Text, Taxon> {
  claim every id: Text { result.get(id) == @taxa.row(id) }

  @taxa.all().to_map()
}

pub fn State.rare_species(self) -> Set<Text> {
  claim every id: Text { result.has(id) == (@taxa.row(id)?.is_rare == true) }

  var rare = Set<Text>()
  for row in @taxa.all() {
    invariant every id: Text {
      rare.has(id) == (@taxa.row(id)?.is_rare == true and not _rest.rows_left().has(id))
    }

    if row.value().is_rare { rare.add(row.key()) }
  }

  rare
}

fn State.has_rare_report(self, picture: Str) -> Bool {
  @answers.unsealed(picture, @rounds).any(given => {
    given.answer.species is some(species) and @taxa.get(species)?.is_rare == true
  })
}

// How many members who aren't suspended have named a species for it.
fn State.witnesses(self, picture: Str, members: Members) -> Int {
  @answers.unsealed(picture, @rounds).count(given => {
    given.answer.species is not none and members.get(given.volunteer)?.disabled != true
  })
}

// The picture lists each species that was reported of it in this round, unless an expert has
// already identified it as that.
pub spec fn lists_reports(picture: Picture, id: Str, number: Int, answers: Answers) -> Bool {
  every volunteer: Text {
    if answers.row(id, volunteer) is some(answer)
        and answer.round == number
        and answer.species is some(species) {
      picture.unreviewed.has(species) or picture.known_species() == species
    }
  }
}

// The same, of a round that takes no more answers.
fn State.has_noted_reports(self, id: Str, number: Int) -> Bool {
  claim result
    == (@rounds.row(number) is some(round)
      and round.phase is not :open
      and @pictures.row(id) is some(picture)
      and lists_reports(picture, id, number, @answers))

  round = @rounds.get(number) else return false
  picture = @pictures.get(id) else return false
  round.phase is not :open and @answers.unsealed(id, @rounds).all(given => {
    given.answer.round != number
      or given.answer.species is not some(species)
      or picture.unreviewed.has(species)
      or picture.known_species() == species
  })
}

// It has lost no report, and any result that it had still stands.
fn is_kept(earlier: Picture, later: Picture) -> Bool {
  earlier.unreviewed.all(species => later.unreviewed.has(species))
    and (later.stage == earlier.stage
      or (earlier.stage is :waiting and later.stage is not :identified(_)))
}

fn State.may_settle(self, number: Int, settlement: Settlement) -> Bool {
  @rounds.get(number) is some(round)
    and round.phase is :closing(_)
    and settlement.confidence_percent >= round.policy.threshold_percent
}

// The records have changed by just as much as the marked answers have. An answer can only become
// marked, or stop being so, by a change to its slot or its picture.
fn records_add_up(before: State, after: State) -> Bool {
  var touched = Set<Text>()
  _ = after.slots.all_changes(before.slots, (_, _, now) => {
    if now is some(slot) and slot.outcome == :known { touched.add(slot.picture) }
    true
  })

  _ = after.pictures.all_changes(before.pictures, (id, was, now) => {
    if was?.known_species() != now?.known_species() { touched.add(id) }
    true
  })

  var owed = Map<(Text, Text, Text), Int>()
  for id in touched {
    for line in after.marks_on(id) { owed.get_or_insert(line, 0) += 1 }
    for line in before.marks_on(id) { owed.get_or_insert(line, 0) -= 1 }
  }

  after.tallies.all_changes(before.tallies, (line, _, _) => owed.has(line))
    and owed.all((line, change) => {
      (after.tallies.get(line) else 0) == (before.tallies.get(line) else 0) + change
    })
}

// The line of a record that each of a picture's marked answers belongs in.
fn State.marks_on(self, id: Str) -> List<(Text, Text, Text)> {
  shown = @pictures.get(id)?.known_species() else return []
  @answers.unsealed(id, @rounds).filter_map(given => {
    if @slots.get((given.answer.round, given.answer.slot))?.outcome != :known { return none }
    (given.volunteer, shown, try given.answer.species)
  })
}

// These follow a reference from another row. Nothing that's referred to is ever removed.
pub fn State.picture(self, id: Str) -> Picture { @pictures.get(id) else panic("a picture is gone") }
pub fn State.round(self, number: Int) -> Round { @rounds.get(number) else panic("a round is gone") }
pub fn State.slot(self, key: SlotKey) -> Slot { @slots.get(key) else panic("a slot is gone") }

pub const database = saved_state.Database<State>.new()

pub State is saved_state.Stored {
  keeps_members = true

  // This runs after every change. If a rule is broken, nothing is saved. Those with a
  // `proved require` are also proved, for every route and job.
  fn rules(before: State, after: State, edit tx: Tx) {
    State { taxa, pictures, rounds, slots, hands: _, answers, tallies: _, bookmarks: _ } = after

    // Otherwise "settled as deer" could come to mean something else.
    taxa_stay = taxa.all_changes(before.taxa, (_, was, now) => {
      was is none or (now?.kind == was?.kind and now?.parent == was?.parent)
    })

    kept_taxa_stay = tx.keeps_rule("a taxon is never moved or removed", taxa_stay)
    proved require kept_taxa_stay

    kept_answers =
      tx.keeps_rule("an answer is never changed or removed", answers.keeps_all_of(before.answers))
    proved require kept_answers

    own_answers = answers.are_new_only_from(before.answers, tx.user_id, before.rounds)
    kept_own_answers =
      tx.keeps_rule("a volunteer answers for themselves, in an open round", own_answers)
    proved require kept_own_answers

    // Every higher role may read answers, and main.stet proves that no role is ever lowered.
    by_volunteer = tx.members.get(tx.user_id)?.role == Role.volunteer.rank
      or answers.has_none_new(before.answers)
    kept_by_volunteer = tx.keeps_rule("only a volunteer answers", by_volunteer)
    proved require kept_by_volunteer

    // Otherwise answers could be read, and then more be given.
    never_reopened = rounds.all_changes(before.rounds, (_, was, now) => {
      was is none or was?.phase == :open or (now is some(round) and round.phase is not :open)
    })

    kept_never_reopened = tx.keeps_rule("a round never reopens", never_reopened)
    proved require kept_never_reopened

    one_outcome =
      slots.all_changes(before.slots, (_, was, now) => was?.outcome is none and now is not none)
    kept_one_outcome = tx.keeps_rule("a picture's outcome in a round is final", one_outcome)
    proved require kept_one_outcome

    // Otherwise an answer could come to be about another picture, or a result be below the
    // threshold.
    stays_as_opened = rounds.all_changes(before.rounds, (_, was, now) => {
      was is none or (now?.policy == was?.policy and now?.size == was?.size)
    })
      and slots.all_changes(before.slots, ((number, _), was, now) => {
        if was is none { not before.rounds.has(number) } else { now?.picture == was?.picture }
      })

    kept_stays_as_opened =
      tx.keeps_rule("a round keeps its pictures and its policy", stays_as_opened)
    proved require kept_stays_as_opened

    sure_enough = slots.all_changes(before.slots, ((number, _), _, now) => {
      now?.outcome is not some(:decided(:settled(settlement)))
        or before.may_settle(number, settlement)
    })
      and pictures.all_changes(before.pictures, (_, was, now) => {
        now?.stage is not some(:settled(settlement))
          or was?.stage == now?.stage
          or before.may_settle(before.latest_round(), settlement)
      })

    kept_sure_enough =
      tx.keeps_rule("only closing settles a picture, and never below the threshold", sure_enough)
    proved require kept_sure_enough

    // A slot leaves the queue when it gets its outcome.
    none_left_out = rounds.all_changes(before.rounds, (number, _, now) => {
      now?.phase != :closed or slots.all_by(it => it.queue).under(number).limit(1).keys().is_empty()
    })

    tx.guard_rule("a round closes only once every picture has an outcome", none_left_out)

    // With the next two, this puts every report among its picture's `unreviewed` by the time that
    // its round has closed, and keeps it there. `experts.referrals` lists the rare ones.
    in_its_slot = answers.are_new_only_in(before.answers, key => slots.get(key)?.picture)
    kept_in_its_slot = tx.keeps_rule("an answer is about the picture in its slot", in_its_slot)
    proved require kept_in_its_slot

    reports_noted = slots.all_changes(before.slots, ((number, _), _, now) => {
      now?.outcome is none or (now is some(slot) and after.has_noted_reports(slot.picture, number))
    })

    kept_reports_noted = tx.keeps_rule("an outcome comes with the picture's reports", reports_noted)
    proved require kept_reports_noted

    is_expert = (tx.members.get(tx.user_id)?.role else 0) >= Role.expert.rank
    waits_for_expert = pictures.all_changes(before.pictures, (_, was, now) => {
      was is not some(earlier)
        or now is some(later)
          and (is_kept(earlier, later)
            or (is_expert and later.stage is :identified(found) and found.by == tx.user_id))
    })

    kept_waits_for_expert =
      tx.keeps_rule("only an expert clears a report or replaces a result", waits_for_expert)
    proved require kept_waits_for_expert

    tx.guard_rule("a record counts each marked answer once", records_add_up(before, after))

    // This goes back to the answers, so it doesn't rely on what closing passes to `verdict.decide`.
    rare_is_referred = pictures.all_changes(before.pictures, (id, _, now) => {
      now?.stage is not some(:settled(_) | :waiting) or not after.has_rare_report(id)
    })

    tx.guard_rule("a picture with a rare report is never settled or returned", rare_is_referred)

    // So does this. A picture that was settled before a suspension keeps its result.
    enough_witnesses = pictures.all_changes(before.pictures, (id, was, now) => {
      now?.stage is not some(:settled(_))
        or was?.stage == now?.stage
        or (rounds.get(after.latest_round()) is some(round)
          and after.witnesses(id, tx.members) >= round.policy.min_answers)
    })

    tx.guard_rule("suspended members never make up a settled picture's answers", enough_witnesses)
  }
}
