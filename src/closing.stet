// Closes a round. One change stops the answers, and then a background job goes through the slots a
// batch at a time. Each batch is saved along with the job's place, so after a crash it carries on
// without skipping a picture or counting one twice.
//
// It goes through them twice, so that every record is up to date before any answer is weighed. The
// second pass still learns from a picture that an expert has identified since the first.
import error
import server/members { Members }
import ./answers { Given }
import ./profile { Profile, Vote }
import ./records
import ./round { Outcome, Policy, Progress, Slot, SlotKey }
import ./state { State, lists_reports }
import ./taxonomy { Tree }
import ./verdict { Case, Verdict }
import ./weighing { Weight }

// Other writers wait for a batch, and one that took too long would be stopped, each time that it
// was tried. Records grow over the years, so a batch also ends once it has read many lines of them.
const batch_size = 300
const batch_record_lines = 200_000

// Does nothing if the round has already begun to close.
pub fn begin(edit state: State, number: Int) {
  var round = error.found(state.rounds.get(number))
  if round.phase is not :open { return }

  // The batches are due long ago, so that they don't wait for a clock that has been set back.
  round.phase = :closing(Progress { pass: :learning, next_slot: 0, due: Moment.epoch() })
  state.rounds.put(number, round)
}

pub fn do_batch(
  edit state: State,
  members: Members,
  number: Int,
  max_slots: Size = batch_size,
  max_record_lines: Int = batch_record_lines,
) {
  var round = state.round(number)
  :closing(progress) = round.phase else panic("only a closing round is due")
  if number != state.latest_round() { panic("no round opens until the last has closed") }
  var end = min(progress.next_slot + max_slots, round.size)
  taxa = state.all_taxa()
  var panel = Panel { tree: Tree.new(taxa), rare: taxonomy.rare_taxa(taxa) }
  for slot in progress.next_slot..end {
    invariant every at: SlotKey {
      state.slots.row(at) == (old state).slots.row(at) or (at.0 == number and is_noted(state, at))
    }

    if panel.lines_read > max_record_lines {
      end = slot
      break
    }

    key = (number, slot)
    Slot { picture, outcome, .. } = state.slot(key)
    if outcome is not none { continue }

    if state.picture(picture).stage is :identified(_) {
      learn_from(edit state, key)
      panel.forget_profiles()  // The records that they were made from have just changed.
    } else if progress.pass is :deciding {
      round.totals.count(decide(edit state, members, key, round.policy, edit panel))
    }
  }

  due = progress.due + 1ms
  round.phase = if end < round.size {
    :closing(Progress { pass: progress.pass, next_slot: end, due })
  } else if progress.pass is :learning {
    :closing(Progress { pass: :deciding, next_slot: 0, due })
  } else {
    :closed
  }

  state.rounds.put(number, round)
}

spec fn is_noted(state: State, key: SlotKey) -> Bool {
  state.slots.row(key) is some(slot)
    and state.pictures.row(slot.picture) is some(picture)
    and lists_reports(picture, slot.picture, key.0, state.answers)
}

// Marks this round's answers about a picture that has been identified.
fn learn_from(edit state: State, key: SlotKey) {
  claim if (old state).rounds.row(key.0)?.phase is some(:closing(_)) { is_noted(state, key) }
  claim every at: SlotKey {
    if is_noted(old state, at) { is_noted(state, at) }
  }

  id = state.slot(key).picture
  var picture = state.picture(id)
  answers = state.answers.unsealed(id, state.rounds).filter(given => given.answer.round == key.0)
  if picture.known_species() is some(shown) { records.mark(edit state, answers, shown) }
  picture.rounds += 1
  picture.note_reports(reports_in(answers))
  state.pictures.put(id, picture)
  set_outcome(edit state, key, :known)
}

// The claims on `decide` check `Given.counts` against this. So it's spelled out again and doesn't
// call that, or one slip would change both the code and its claims.
spec fn is_heeded(given: Given, members: Members) -> Bool {
  given.answer.species is not none and members.get(given.volunteer)?.disabled != true
}

// Decides a waiting picture by its answers from every round so far.
fn decide(
  edit state: State,
  members: Members,
  key: SlotKey,
  policy: Policy,
  edit panel: Panel,
) -> Verdict {
  // What's saved, for the round and for the picture, is the verdict itself.
  claim last verdict.decide returned given and given == result
  claim state.slots.row(key) is some(slot)
    and slot.outcome == :decided(result)
    and state.pictures.row(slot.picture) is some(saved)
    and match result {
      :settled(settlement) => saved.stage == :settled(settlement)
      :returned => saved.stage is :waiting
      :referred(reason) => saved.stage == :referred(reason)
    }

  // Just the answers of members who aren't suspended are weighed, and only they count towards
  // `min_answers`.
  spec given_so_far =
    (old state).answers.unsealed((old state).slot(key).picture, (old state).rounds)
  claim before Panel.weigh(_, _, weighed) {
    weighed == given_so_far.filter(given => is_heeded(given, members))
  }

  claim before verdict.decide(case, _, _, _) {
    last Panel.weigh(_, _, weighed) returned _ and case.weighed == weighed.size
  }

  // The harm: it takes someone who has been shut out to make up a result's answers.
  claim if result is :settled(_) {
    given_so_far.count(given => is_heeded(given, members)) >= policy.min_answers
  }

  claim if (old state).rounds.row(key.0)?.phase is some(:closing(_)) { is_noted(state, key) }
  claim every at: SlotKey {
    if is_noted(old state, at) { is_noted(state, at) }
  }

  id = state.slot(key).picture
  var picture = state.picture(id)
  if picture.stage is not :waiting { panic("a round only takes waiting and identified pictures") }
  answers = state.answers.unsealed(id, state.rounds)

  // Once a picture has enough answers, each round brings it closer to an expert, even one that adds
  // none. Passes count, so one that nobody can make out gets there in the end.
  if answers.size >= policy.min_answers { picture.rounds += 1 }

  // A suspended member's answer is a pass, except that a rare report still goes to an expert.
  counted = answers.filter(given => given.counts(members))
  case = Case {
    reports: reports_in(answers),
    weighed: counted.size,
    weights: panel.weigh(state, counted),
    rounds: picture.rounds,
  }

  picture.note_reports(case.reports)
  decided = verdict.decide(case, panel.tree.branches, panel.rare, policy)
  picture.stage = match decided {
    :settled(settlement) => :settled(settlement)
    :returned => :waiting
    :referred(reason) => :referred(reason)
  }

  state.pictures.put(id, picture)
  set_outcome(edit state, key, :decided(decided))
  decided
}

fn reports_in(answers: [Given]) -> List<Text> {
  claim every given in answers {
    if given.answer.species is some(species) { result.has(species) }
  }

  answers.filter_map(given => given.answer.species)
}

fn set_outcome(edit state: State, key: SlotKey, take outcome: Outcome) {
  state.slots.put(key, Slot { ..state.slot(key), outcome })
}

// What a batch's pictures share. Each volunteer's profile is made when it's first needed.
type Panel {
  tree: Tree,
  rare: Set<Text>,
  profiles: List<Profile> = [],
  profile_of: Map<Text, Size> = Map(),  // each volunteer's position in `profiles`
  lines_read: Int = 0,
}

fn Panel.forget_profiles(edit self) {
  @profiles.clear()
  @profile_of.clear()
}

fn Panel.weigh(edit self, state: State, answers: [Given]) -> List<Weight> {
  var votes = List<Vote>()
  for given in answers {
    said = given.answer.species else continue
    if not @profile_of.has(given.volunteer) {
      record = records.record_of(state, given.volunteer)
      @lines_read += record.size
      @profile_of[given.volunteer] = @profiles.size
      @profiles.push(Profile.new(record, @tree))
    }

    votes.push(Vote { volunteer: @profile_of[given.volunteer], said: @tree.place(said) })
  }

  weighing.weigh(votes, edit @profiles, @tree.forks)
}
