// Who may do what. A handler's first parameter is one of the callers here.
import error
import json { Json }
import server/http
import server/members { Members }
import server/saved_state { Tx }
import server/verbs

// Each role may do what the ones before it may, except that only a volunteer labels. Anyone can
// join, as an applicant, who may do nothing.
pub table Role | rank: Int {
  applicant    | 0
  volunteer    | 1
  expert       | 2
  coordinator  | 3
  admin        | 4
}

pub Role is Json

pub fn role_of(rank: Int) -> Role {
  Role.all.first_where(role => role.rank == rank) else panic("only a Role's rank is ever saved")
}

pub fn is_suspended(members: Members, id: Str) -> Bool { members.get(id)?.disabled == true }

// Each of these lets in the higher roles too. main sets the library's staff role to the
// coordinator's.
pub type Approved = verbs.HasRole<Text, 1>
pub type Expert = verbs.HasRole<Text, 2>
pub type Coordinator = http.Staff<Text>

// The id of the volunteer whom this change is for. Their role is read again here, since they may
// have been promoted, and have read some answers, while the request was on its way.
pub fn labeller(tx: Tx) -> Text {
  claim if succeeds { result == tx.user_id }

  if tx.members.get(tx.user_id)?.role != Role.volunteer.rank {
    fail error.forbidden("those who can read answers don't label", code: "not_a_volunteer")
  }

  tx.user_id
}

// The id of the expert whom this change is for. Routes have checked that already, but the proof of
// `State.rules` only sees what's checked inside the change.
pub fn reviewer(tx: Tx) -> Text {
  if (tx.members.get(tx.user_id)?.role else 0) < Role.expert.rank { fail error.forbidden() }
  tx.user_id
}
