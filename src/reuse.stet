// What a round needs to know of its pictures' earlier rounds.
import server/members { Members }
import ./round { Policy, Round }
import ./state { State }

// The picture has been identified, as every known one has, or nobody has ever labelled it.
pub spec fn is_known_or_fresh(state: State, id: Str) -> Bool {
  state.pictures.row(id)?.stage is some(:identified(_))
    or every volunteer: Text { state.answers.row(id, volunteer) is none }
}

// How many volunteers must be dealt a picture, however many others skip it. That's the answers that
// it lacks, if skips could leave too few places for those. A known picture lacks none, so it never
// outlasts the fresh ones.
pub fn reserved_places(state: State, members: Members, id: Str, policy: Policy) -> Size {
  claim if is_known_or_fresh(state, id) { result == 0 }

  if state.picture(id).stage is not :waiting { return 0 }
  earlier = state.answers.unsealed(id, state.rounds)
  lacking = policy.min_answers - earlier.count(given => given.counts(members))
  needed = min(lacking, policy.answers_per_picture)
  if needed > 0 and earlier.size + needed > policy.answers_per_picture { needed } else { 0 }
}

// Brings a round up to date if it was opened by a release that didn't count skips, and is still
// open. The bookmarks show how far each volunteer had got.
pub fn catch_up(edit state: State, members: Members) {
  number = state.latest_round()
  round = state.rounds.get(number) else return
  if round.counts_skips or round.phase is not :open { return }

  for key in state.slots.all().under(number).keys() {
    var slot = state.slot(key)
    if slot.outcome is not none { panic("no picture has an outcome while its round is open") }
    slot.reserved = reserved_places(state, members, slot.picture, round.policy)
    regulars = state.answers.unsealed(slot.picture, state.rounds)
      .filter_map(given => { (try state.bookmarks.get(given.volunteer), given.volunteer) })

    // Each skip moves the slot on, so those who had got least far come first.
    for (bookmark, volunteer) in regulars.sorted() {
      if bookmark > (number, slot.places_taken(), key.1) { slot.skipped_by.push_unique(volunteer) }
    }

    state.slots.put(key, slot)
  }

  state.rounds.put(number, Round { ..round, counts_skips: true })
}
