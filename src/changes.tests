// Runs `State.rules` on an edit, and sets up members, with no server.
import server/members { Members }
import server/saved_state { Tx }
import ./access { Role }
import ./state { database, State }

// The name of the rule that this edit would break, or "" if there's none.
pub fn broken_for(take tx: Tx, before: State, make_edit: fn(edit State)) -> Text {
  var after = copy before
  make_edit(edit after)
  saved_state.run_rules(before, after, edit tx)
  if tx.broken_rule is some(broken) { "{broken.text()}" } else { "" }
}

// With these, nobody is suspended.
pub fn no_members() -> Members { saved_state.fake_tx("", Moment.epoch()).members }

// Returns the new member's id.
pub fn add_member(edit all: Members, name: Str, role: Role = :volunteer) -> Text {
  var tx = saved_state.fake_tx("", Moment.epoch())
  swap(edit tx.members, edit all)
  id = members.add_account(edit tx, name, members.no_password(), database).id
  members.set_role(edit tx, id, role.rank, members.allowed_by_app(), database)
  swap(edit tx.members, edit all)
  id
}

pub fn set_suspended(edit all: Members, id: Str, is_suspended: Bool) {
  var tx = saved_state.fake_tx("", Moment.epoch())
  swap(edit tx.members, edit all)
  if is_suspended {
    members.disable(edit tx, id, members.allowed_by_app(), database)
  } else {
    members.enable(edit tx, id, members.allowed_by_app(), database)
  }

  swap(edit tx.members, edit all)
}

// A change that's made for a new member who has this role, and joins the `others`.
pub fn change_by(role: Role, take others: Members? = none) -> Tx {
  var all = others else no_members()
  var tx = saved_state.fake_tx(add_member(edit all, "ann", role), Moment.epoch(), role.rank)
  swap(edit tx.members, edit all)
  tx
}
