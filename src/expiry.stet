// Ends each hold whose copy wasn't collected in time. One server takes each, in a transaction.
import server/auth
import server/db { Tx }
import ./access

pub fn run() { access.pickup_deadlines().when_due_as_owner(expire) }

// The copy stays where it is, and goes to the next in line when it's checked in again.
fn expire(card: auth.Owner, edit tx: Tx, id: Str) {
  tx.must_change("""
    update {access.holds_to_expire(card)} set status = 'expired', collect_by = null
    where id = {id}::bigint
    """)
}
