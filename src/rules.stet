// The checks that `State.rules` makes on every change, by subject. Each says which rule of NOTES.md
// it keeps.
part of state

// ## Answers

// Rules 1 and 7.
fn answers_stay(before: State, after: State) -> Bool { after.answers.keeps_all_of(before.answers) }

// Rules 1 and 2.
fn answers_are_own(before: State, after: State, tx: Tx) -> Bool {
  after.answers.are_new_only_from(before.answers, tx.user_id, before.rounds)
}

// Rule 2. Every higher role may read answers, and main.stet proves that no role is ever lowered.
fn only_volunteers_answer(before: State, after: State, tx: Tx) -> Bool {
  tx.members.get(tx.user_id)?.role == Role.volunteer.rank
    or after.answers.has_none_new(before.answers)
}

// Rules 5 and 7. Closing goes by the slots, so it would miss an answer about any other picture.
fn answers_match_slots(before: State, after: State) -> Bool {
  after.answers.are_new_only_in(before.answers, key => after.slots.get(key)?.picture)
}

// ## Rounds

// Rule 2. Otherwise answers could be read, and then more be given.
fn rounds_never_reopen(before: State, after: State) -> Bool {
  after.rounds.all_changes(before.rounds, (_, was, now) => {
    was is none or was?.phase == :open or (now is some(round) and round.phase is not :open)
  })
}

// Rule 7: no picture gets a second outcome.
fn outcomes_are_final(before: State, after: State) -> Bool {
  after.slots.all_changes(before.slots, (_, was, now) => was?.outcome is none and now is not none)
}

// Rules 4 and 7. Otherwise a result could come to be below the threshold, or an answer be about
// another picture.
fn rounds_stay_as_opened(before: State, after: State) -> Bool {
  after.rounds.all_changes(before.rounds, (_, was, now) => {
    was is none or (now?.policy == was?.policy and now?.size == was?.size)
  })
    and after.slots.all_changes(before.slots, ((number, _), was, now) => {
      if was is none { not before.rounds.has(number) } else { now?.picture == was?.picture }
    })
}

// Rule 7: every picture gets an outcome. A slot leaves the queue when it does.
fn none_is_left_out(before: State, after: State) -> Bool {
  after.rounds.all_changes(before.rounds, (number, _, now) => {
    now?.phase != :closed
      or after.slots.all_by(it => it.queue).under(number).limit(1).keys().is_empty()
  })
}

// ## Results

// Rule 4. Otherwise "settled as deer" could come to mean something else.
fn taxa_stay(before: State, after: State) -> Bool {
  after.taxa.all_changes(before.taxa, (_, was, now) => {
    was is none or (now?.kind == was?.kind and now?.parent == was?.parent)
  })
}

// Rule 4.
fn results_are_sure_enough(before: State, after: State) -> Bool {
  after.slots.all_changes(before.slots, ((number, _), _, now) => {
    now?.outcome is not some(:decided(:settled(settlement)))
      or before.may_settle(number, settlement)
  })
    and after.pictures.all_changes(before.pictures, (_, was, now) => {
      now?.stage is not some(:settled(settlement))
        or was?.stage == now?.stage
        or before.may_settle(before.latest_round(), settlement)
    })
}

// Rule 11. A picture that was settled before a suspension keeps its result.
fn results_have_witnesses(before: State, after: State, tx: Tx) -> Bool {
  after.pictures.all_changes(before.pictures, (id, was, now) => {
    now?.stage is not some(:settled(_))
      or was?.stage == now?.stage
      or (after.rounds.get(after.latest_round()) is some(round)
        and after.witnesses(id, tx.members) >= round.policy.min_answers)
  })
}

fn State.may_settle(self, number: Int, settlement: Settlement) -> Bool {
  @rounds.get(number) is some(round)
    and round.phase is :closing(_)
    and settlement.confidence_percent >= round.policy.threshold_percent
}

// How many members who aren't suspended have named a species for it. Closing counts those by
// `Given.counts`, and this checks that. So it goes back to the answers and spells the test out,
// since a slip in shared code would be in both.
fn State.witnesses(self, picture: Str, members: Members) -> Int {
  @answers.unsealed(picture, @rounds).count(given => {
    given.answer.species is not none and members.get(given.volunteer)?.disabled != true
  })
}

// ## Reports of rare species

// Rule 5: each report is among its picture's `unreviewed` by the time that its round has closed.
// `experts.referrals` lists the rare ones.
fn reports_are_noted(before: State, after: State) -> Bool {
  after.slots.all_changes(before.slots, ((number, _), _, now) => {
    now?.outcome is none or (now is some(slot) and after.has_noted_reports(slot.picture, number))
  })
}

// Rule 5: a report stays in `unreviewed` until an expert has identified the picture.
fn reports_wait_for_expert(before: State, after: State, tx: Tx) -> Bool {
  is_expert = (tx.members.get(tx.user_id)?.role else 0) >= Role.expert.rank
  after.pictures.all_changes(before.pictures, (_, was, now) => {
    was is not some(earlier)
      or now is some(later)
        and (is_kept(earlier, later)
          or (is_expert and later.stage is :identified(found) and found.by == tx.user_id))
  })
}

// Rule 5. This goes back to the answers, so it doesn't rely on what closing passes to
// `verdict.decide`.
fn rare_reports_are_referred(before: State, after: State) -> Bool {
  after.pictures.all_changes(before.pictures, (id, _, now) => {
    now?.stage is not some(:settled(_) | :waiting) or not after.has_rare_report(id)
  })
}

// The picture lists each species that was reported of it in this round, unless an expert has
// already identified it as that.
pub spec fn lists_reports(picture: Picture, id: Str, number: Int, answers: Answers) -> Bool {
  every volunteer: Text {
    if answers.row(id, volunteer) is some(answer)
        and answer.round == number
        and answer.species is some(species) {
      picture.unreviewed.has(species) or picture.known_species() == species
    }
  }
}

// The same, of a round that takes no more answers.
fn State.has_noted_reports(self, id: Str, number: Int) -> Bool {
  claim result
    == (@rounds.row(number) is some(round)
      and round.phase is not :open
      and @pictures.row(id) is some(picture)
      and lists_reports(picture, id, number, @answers))

  round = @rounds.get(number) else return false
  picture = @pictures.get(id) else return false
  round.phase is not :open and @answers.unsealed(id, @rounds).all(given => {
    given.answer.round != number
      or given.answer.species is not some(species)
      or picture.unreviewed.has(species)
      or picture.known_species() == species
  })
}

// It has lost no report, and any result that it had still stands.
fn is_kept(earlier: Picture, later: Picture) -> Bool {
  earlier.unreviewed.all(species => later.unreviewed.has(species))
    and (later.stage == earlier.stage
      or (earlier.stage is :waiting and later.stage is not :identified(_)))
}

fn State.has_rare_report(self, picture: Str) -> Bool {
  @answers.unsealed(picture, @rounds).any(given => {
    given.answer.species is some(species) and @taxa.get(species)?.is_rare == true
  })
}

// ## Records

// Rule 6. The records have changed by just as much as the marked answers have. An answer can only
// become marked, or stop being so, by a change to its slot or its picture.
fn records_add_up(before: State, after: State) -> Bool {
  var touched = Set<Text>()
  _ = after.slots.all_changes(before.slots, (_, _, now) => {
    if now is some(slot) and slot.outcome == :known { touched.add(slot.picture) }
    true
  })

  _ = after.pictures.all_changes(before.pictures, (id, was, now) => {
    if was?.known_species() != now?.known_species() { touched.add(id) }
    true
  })

  var owed = Map<(Text, Text, Text), Int>()
  for id in touched {
    for line in after.marks_on(id) { owed.get_or_insert(line, 0) += 1 }
    for line in before.marks_on(id) { owed.get_or_insert(line, 0) -= 1 }
  }

  after.tallies.all_changes(before.tallies, (line, _, _) => owed.has(line))
    and owed.all((line, change) => {
      (after.tallies.get(line) else 0) == (before.tallies.get(line) else 0) + change
    })
}

// The line of a record that each of a picture's marked answers belongs in.
fn State.marks_on(self, id: Str) -> List<(Text, Text, Text)> {
  shown = @pictures.get(id)?.known_species() else return []
  @answers.unsealed(id, @rounds).filter_map(given => {
    if @slots.get((given.answer.round, given.answer.slot))?.outcome != :known { return none }
    (given.volunteer, shown, try given.answer.species)
  })
}
