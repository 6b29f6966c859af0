// Each volunteer's record on known pictures. Volunteers can't read their own, since watching it
// grow would show which pictures were the known ones.
import error
import json { Json }
import server/http { Request }
import server/verbs { Verbs }
import ./access { Expert }
import ./answers { Given }
import ./profile { Tally }
import ./state { database, State }

pub fn add_routes(edit router: http.Router<Text>) { router.read("GET /members/:id/record", show) }

pub fn record_of(state: State, volunteer: Str) -> List<Tally> {
  state.tallies.all().under(volunteer).map(row => {
    (_, shown, said) = row.key()
    Tally { shown, said, count: row.value() }
  })
}

// Adds answers about a picture of the species `shown` to their volunteers' records.
pub fn mark(edit state: State, answers: [Given], shown: Str) {
  for given in answers {
    said = given.answer.species else continue
    key: (Text, Text, Text) = (given.volunteer, shown, said)
    state.tallies.put(key, (state.tallies.get(key) else 0) + 1)
  }
}

// Undoes `mark`.
pub fn unmark(edit state: State, answers: [Given], shown: Str) {
  for given in answers {
    said = given.answer.species else continue
    key: (Text, Text, Text) = (given.volunteer, shown, said)
    count = state.tallies.get(key) else panic("a marked answer is in its volunteer's record")
    if count > 1 { state.tallies.put(key, count - 1) } else { state.tallies.remove(key) }
  }
}

// `confusions` has the mistakes, commonest first.
data RecordJson is Json { marked: Int, right: Int, confusions: List<Tally> }

fn show(_: Expert, request: Request, id: Str) -> RecordJson {
  _ = error.found(database.members().get(id))
  record = database.read(request, state => record_of(state, id))
  RecordJson {
    marked: record.sum(tally => tally.count),
    right: record.filter(tally => tally.said == tally.shown).sum(tally => tally.count),
    confusions: record.filter(tally => tally.said != tally.shown).sorted_by(tally => -tally.count),
  }
}
