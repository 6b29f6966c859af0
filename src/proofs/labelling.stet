// Proves that labelling tells a volunteer nothing that's hidden from them. Nothing calls this code.
// Each proof makes one request in two states that look alike, and shows that the replies are the
// same and that the states still look alike. So that holds for any run of such requests.
part of labelling

// These slots list the volunteer among those who've skipped them, and nothing else has changed.
spec fn are_skipped(now: Slots, was: Slots, keys: [SlotKey], volunteer: Text) -> Bool {
  every key: SlotKey {
    if was.row(key) is some(earlier) and keys.has(key) and not earlier.skipped_by.has(volunteer) {
      now.row(key) is some(later)
        and later.picture == earlier.picture
        and later.dealt == earlier.dealt
        and later.outcome == earlier.outcome
        and later.reserved == earlier.reserved
        and later.skipped_by == earlier.skipped_by + [volunteer]
    } else {
      now.row(key) == was.row(key)
    }
  }
}

// The two states may differ in all that's hidden from volunteers: what each answer says, all of a
// picture but its image, outcomes, a round's counts, and the records.
spec fn look_alike(a: State, b: State) -> Bool {
  identical(a.taxa, b.taxa)
    and (every volunteer: Text {
      a.hands.row(volunteer) == b.hands.row(volunteer)
        and a.bookmarks.row(volunteer) == b.bookmarks.row(volunteer)
    })
    and a.latest_round() == b.latest_round()
    and (every number: Int {
      a.rounds.row(number)?.phase == b.rounds.row(number)?.phase
        and a.rounds.row(number)?.policy == b.rounds.row(number)?.policy
    })
    and (every key: SlotKey {
      a.slots.row(key)?.picture == b.slots.row(key)?.picture
        and a.slots.row(key)?.dealt == b.slots.row(key)?.dealt
        and a.slots.row(key)?.skipped_by == b.slots.row(key)?.skipped_by
        and a.slots.row(key)?.reserved == b.slots.row(key)?.reserved
    })
    and (every id: Text { a.pictures.row(id)?.image == b.pictures.row(id)?.image })
    and every id: Text {
      every volunteer: Text {
        a.answers.row(id, volunteer)?.round == b.answers.row(id, volunteer)?.round
      }
    }
}

// This supposes that `search_queue` finds the same slots in both, since the prover doesn't know the
// order of a loop over an index. That part is tested.
pub fn dealing_tells_nothing(edit a: State, edit b: State, volunteer: Str) -> ProofOnly<Bool>
    fails nothing {
  claim result

  spec looked_alike = look_alike(a, b)
  number = a.latest_round()
  if a.rounds.get(number) is some(round) {
    places = round.policy.answers_per_picture
    if search_queue(a.slots, a.answers, a.bookmarks, number, places, volunteer)
        != search_queue(b.slots, b.answers, b.bookmarks, number, places, volunteer) {
      return proof_only(true)
    }
  }

  in_a = assign(edit a, volunteer)
  in_b = assign(edit b, volunteer)
  proof_only(if looked_alike { identical(in_a, in_b) and look_alike(a, b) })
}

fn refusal_of(edit state: State, volunteer: Str, key: SlotKey, species: Text?) -> error.Error? {
  answer(edit state, volunteer, key, species) catch refusal { return refusal }
  none
}

pub fn answering_tells_nothing(
  edit a: State,
  edit b: State,
  volunteer: Str,
  key: SlotKey,
  species: Text?,
) -> ProofOnly<Bool> fails nothing {
  claim result

  spec looked_alike = look_alike(a, b)
  in_a = refusal_of(edit a, volunteer, key, species)
  in_b = refusal_of(edit b, volunteer, key, species)

  // The proof is quicker with the reply as a step of its own.
  prove if looked_alike { identical(in_a, in_b) }
  proof_only(if looked_alike { identical(in_a, in_b) and look_alike(a, b) })
}
