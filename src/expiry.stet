// Ends each hold whose copy wasn't collected in time. One server takes each, in a transaction.
import server/auth
import server/db { Tx }
import server/row
import ./access

pub fn run() { access.pickup_deadlines().when_due_as_owner(expire) }

// The copy stays where it is, and goes to the next in line when it's checked in again.
fn expire(card: auth.Owner, edit tx: Tx, id: Str) {
  holds = access.holds_to_expire(card)
  is_open = row.required(tx.one<Bool>("""
    select branch.is_pulling from {holds} join {access.branches()} on branch.id = hold.pickup_branch_id
    where hold.id = {id}::bigint
    """))
  if is_open {
    tx.must_change(
      "update {holds} set status = 'expired', collect_by = null where id = {id}::bigint"
    )
  } else {
    // It's put off until the branch reopens, when `time_closing` in database.stet sets it again.
    tx.must_change("update {holds} set expires_at = null where id = {id}::bigint")
  }
}
