// Closes a round. One change stops the answers, and then a background job goes through the slots a
// batch at a time. Each batch is saved along with the job's place, so after a crash it carries on
// without skipping a picture or counting one twice.
import error
import ./records
import ./round { Progress, SlotKey }
import ./state { State }

// Other writers wait for a batch.
const batch_size = 100

// Does nothing if the round has already begun to close.
pub fn begin(edit state: State, number: Int, now: Moment) {
  var round = error.found(state.rounds.get(number))
  if round.phase is not :open { return }
  round.phase = :closing(Progress { next_slot: 0, due: now })
  state.rounds.put(number, round)
}

pub fn do_batch(edit state: State, number: Int) {
  var round = state.round(number)
  :closing(progress) = round.phase else panic("only a closing round is due")
  end = min(progress.next_slot + batch_size, round.size)
  for slot in progress.next_slot..end { learn_from(edit state, (number, slot)) }

  round.phase = if end < round.size {
    :closing(Progress { next_slot: end, due: progress.due + 1ms })
  } else {
    :closed
  }

  state.rounds.put(number, round)
}

// If the slot's picture has been identified, marks this round's answers about it.
fn learn_from(edit state: State, key: SlotKey) {
  id = state.slot(key).picture
  var picture = state.picture(id)
  if picture.stage is not :identified(_) { return }

  answers = state.answers.unsealed(id, state.rounds).filter(given => given.answer.round == key.0)
  if picture.known_species() is some(shown) { records.mark(edit state, answers, shown) }
  picture.rounds += 1
  state.pictures.put(id, picture)
}
