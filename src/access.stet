// Who may do what. A handler's first parameter is one of the callers here.
import server/http

// Each role may do what the ones before it may.
pub table Role | rank: Int {
  applicant    | 0
  volunteer    | 1
  expert       | 2
  coordinator  | 3
  admin        | 4
}

// main sets the library's staff role to the coordinator's.
pub type Coordinator = http.Staff<Text>
