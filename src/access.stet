// Who may do what. The server is for one team, so every member may see all of its data.
import error
import json { Json }
import server/members
import server/saved_state { Tx }
import ./state { Import, Layer }

// An owner is an administrator who can also disable administrators and other owners.
pub table Role  | rank: Int {
  member        | 0
  administrator | 1
  owner         | 2
}

pub Role is Json

fn is_administrator(tx: Tx) -> Bool { tx.role >= Role.administrator.rank }

// Fails unless the member who is making the change may commit or undo an import.
pub fn permit_administering(tx: Tx) {
  if not is_administrator(tx) { fail error.forbidden() }
}

// Fails unless the member who is making the change may map or discard this import.
pub fn permit_preparing(tx: Tx, record: Import) {
  if record.uploaded.by != tx.user_id and not is_administrator(tx) {
    fail error.forbidden("another member uploaded this file", code: "not_yours")
  }
}

// Whether the member who is making the change wrote this layer. No role makes up for that.
pub fn may_take_back(tx: Tx, layer: Layer) -> Bool {
  layer.source is :by_member(id) and id == tx.user_id
}

// Fails unless the member who is making the change may disable this account. The library's
// `as_staff` won't do, since it would leave nobody who could disable an owner.
pub fn permit_disabling(tx: Tx, id: Str) -> members.Permission {
  // A member's role is 0, an administrator's 1 and an owner's 2. Whoever disables an owner is
  // another owner, and so one is left.
  claim if succeeds {
    id != tx.user_id and tx.members.get(id) is some(account) and (account.role <= 0 or tx.role >= 2)
  }

  // Nobody is out of an owner's reach.
  claim if tx.role == 2 and id != tx.user_id and tx.members.get(id) is not none { succeeds }

  account = error.found(tx.members.get(id))
  outranks = tx.role > account.role or tx.role == Role.owner.rank
  if id == tx.user_id or not outranks { fail error.forbidden(code: "outranked") }
  members.allowed_by_app()
}
