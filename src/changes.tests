// Runs `State.rules` on an edit, with no server.
import server/members { Members }
import server/saved_state { Tx }
import ./access { Role }
import ./state { database, State }

// The name of the rule that this edit would break, or "" if there's none.
pub fn broken_for(take tx: Tx, before: State, make_edit: fn(edit State)) -> Text {
  var after = copy before
  make_edit(edit after)
  saved_state.run_rules(before, after, edit tx)
  if tx.broken_rule is some(broken) { "{broken.text()}" } else { "" }
}

// With these, nobody is suspended.
pub fn no_members() -> Members { saved_state.fake_tx("", Moment.epoch()).members }

// These have one member, who is suspended, and whose id comes with them.
pub fn suspended_member() -> (Members, Text) {
  var tx = change_by(:volunteer)
  id = copy tx.user_id
  members.disable(edit tx, id, members.allowed_by_app(), database)
  (tx.members, id)
}

// A change that's made for a new member who has this role.
pub fn change_by(role: Role) -> Tx {
  var setup = saved_state.fake_tx("", Moment.epoch())
  id = members.add_account(edit setup, "ann", members.no_password(), database).id
  members.set_role(edit setup, id, role.rank, members.allowed_by_app(), database)
  var tx = saved_state.fake_tx(id, Moment.epoch(), role.rank)
  swap(edit tx.members, edit setup.members)
  tx
}
