// What a round needs to know of its pictures' earlier rounds.
import ./round { Policy }
import ./state { State }

// How many volunteers must be dealt a picture, however many others skip it. That's the answers that
// it lacks, if skips could leave too few places for those. A known picture lacks none, so it never
// outlasts the fresh ones.
pub fn reserved_places(state: State, id: Str, policy: Policy) -> Size {
  if state.picture(id).stage is not :waiting { return 0 }
  earlier = state.answers.unsealed(id, state.rounds)
  lacking = policy.min_answers - earlier.count(given => given.answer.species is not none)
  needed = min(lacking, policy.answers_per_picture)
  if needed > 0 and earlier.size + needed > policy.answers_per_picture { needed } else { 0 }
}
