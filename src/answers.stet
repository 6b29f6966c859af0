// Volunteers' answers. The table is private, so what an answer says can only be read through
// `unsealed`.
import server/members { Members }
import server/store
import ./access { is_suspended }
import ./round { Rounds, SlotKey }

// `species` is none if the volunteer passed.
pub data Answer { round: Int, slot: Int, species: Text? }

// The key is the picture and the volunteer, so there's no room for a second answer.
pub type Answers { rows: store.Table<(Text, Text), Answer> = store.Table() }
pub Answers is store.Tables

pub fn Answers.new() -> Answers { Answers {} }

// The round in which the volunteer labelled the picture, if they have.
pub fn Answers.round_of(self, picture: Str, volunteer: Str) -> Int? {
  @rows.get((picture, volunteer))?.round
}

pub fn Answers.put(edit self, picture: Str, volunteer: Str, take answer: Answer) {
  @rows.put((picture, volunteer), answer)
}

pub spec fn Answers.row(self, picture: Str, volunteer: Str) -> Answer? {
  @rows.row((picture, volunteer))
}

pub data Given { volunteer: Text, answer: Answer }

// False for a pass, and for any answer while the member who gave it is suspended. `State.witnesses`
// and `closing.is_heeded` say the same in order to check this, so don't merge them with it.
pub fn Given.counts(self, members: Members) -> Bool {
  @answer.species is not none and not is_suspended(members, @volunteer)
}

// A picture's answers from the rounds that nobody can answer in any more.
pub fn Answers.unsealed(self, picture: Str, rounds: Rounds) -> List<Given> {
  claim every given in result {
    rounds.row(given.answer.round) is some(round) and round.phase is not :open
  }

  // It makes none up, and leaves none out.
  claim every given in result { @row(picture, given.volunteer) == given.answer }
  claim every volunteer: Text {
    if @row(picture, volunteer) is some(answer)
        and rounds.row(answer.round) is some(round)
        and round.phase is not :open {
      result.has(Given { volunteer, answer })
    }
  }

  var unsealed = List<Given>()
  for row in @rows.all().under(picture) {
    invariant every volunteer: Text {
      if @row(picture, volunteer) is some(answer)
          and not _rest.rows_left().has((picture, volunteer))
          and rounds.row(answer.round) is some(round)
          and round.phase is not :open {
        unsealed.has(Given { volunteer, answer })
      }
    }

    answer = row.value()
    if rounds.get(answer.round) is some(round) and round.phase is not :open {
      unsealed.push(Given { volunteer: row.key().1, answer })
    }
  }

  unsealed
}

// These are for `State.rules`.

pub fn Answers.keeps_all_of(self, before: Answers) -> Bool {
  @rows.all_old_rows(before.rows, _ => false)
}

pub fn Answers.has_none_new(self, before: Answers) -> Bool {
  @rows.all_changes(before.rows, (_, was, _) => was is not none)
}

pub fn Answers.are_new_only_from(self, before: Answers, volunteer: Str, rounds: Rounds) -> Bool {
  @rows.all_changes(before.rows, ((_, author), _, answer) => {
    author == volunteer and answer is some(given) and rounds.get(given.round)?.phase == :open
  })
}

pub fn Answers.are_new_only_in(self, before: Answers, picture_in: fn(SlotKey) -> Text?) -> Bool {
  @rows.all_changes(before.rows, ((picture, _), _, answer) => {
    answer is some(given) and picture_in((given.round, given.slot)) == picture
  })
}
