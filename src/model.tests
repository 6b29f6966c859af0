// A slow, plain model of the service, written from NOTES.md. It keeps a log of the answers, and
// works everything out from that each time. It mustn't call the code that it checks.
import ./experts
import ./round { Outcome }
import ./samples { Animal }
import ./state { State }

// What happened to an answer. It's finished once closing has given its picture an outcome.
data Seen {
  volunteer: Text,
  picture: Text,
  said: Animal?,
  is_finished: Bool = false,
  is_marked: Bool = false,
  is_reviewed: Bool = false,
}

pub data Model {
  log: List<Seen> = [],
  named: Map<Text, Animal?> = Map(),  // what experts last said of a picture, or none for a group
  rare: List<Animal> = [:wildcat],
}

pub fn Model.answer(edit self, volunteer: Str, picture: Str, said: Animal?) {
  expect not @log.any(seen => seen.volunteer == volunteer and seen.picture == picture)
  @log.push(Seen { volunteer, picture, said })
}

pub fn Model.identify(edit self, picture: Str, animal: Animal?) {
  @named[picture] = animal
  for edit seen in @log {
    if seen.picture == picture and seen.is_finished { seen.is_reviewed = true }
  }
}

pub fn Model.list_as_rare(edit self, animal: Animal, is_rare: Bool) {
  @rare.retain(other => other != animal)
  if is_rare { @rare.push(animal) }
}

// Closing has got to this picture, and given it this outcome.
pub fn Model.finish(edit self, picture: Str, outcome: Outcome) {
  expect (outcome is :known) == @named.has(picture)
  for edit seen in @log {
    if seen.picture != picture or seen.is_finished { continue }
    seen.is_finished = true
    seen.is_marked = @named.has(picture)
    seen.is_reviewed = @named.get(picture) == some(seen.said)
  }
}

pub fn Model.expect_to_match(self, state: State) {
  var tallies = Map<(Text, Text, Text), Int>(), for_experts = Set<Text>()
  for seen in @log {
    said = seen.said else continue
    if seen.is_marked and @named[seen.picture] is some(shown) {
      tallies.increment((seen.volunteer, shown.name, said.name))
    }

    if @rare.has(said) and seen.is_finished and not seen.is_reviewed {
      for_experts.add(seen.picture)
    }
  }

  expect state.tallies.size() == tallies.size
  for key, count in tallies { expect state.tallies.get(key) == count }

  for (id, picture) in state.pictures.all().to_list() {
    if picture.stage is :referred(_) { for_experts.add(id) }
  }

  expect experts.referrals(state, "", 1_000) == for_experts.keys().sorted()
}
