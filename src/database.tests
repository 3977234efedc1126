// No route should send these statements, so the tests send them directly.
import sql
import server/db { Db }
import server/scenarios
import server/test_db
import ./scene { central, emma, make_copy, make_patron, make_title, with_library }

with scenarios

fn is_accepted(statement: sql.Statement) -> Bool {
  with db.Pool = db.new_pool(), Db = test_db.of_scene() {
    _ = db.execute(statement) catch _ { return false }
    true
  }
}

test "the database refuses a write that breaks a rule" {
  with_library(dee => {
    (dune, ann, bo) = (make_title("Dune"), make_patron("ann", cap: 1), make_patron("bo"))
    make_copy("E1", emma, central)
    make_copy("E2", emma, central, is_local_only: true)
    make_copy("D1", dune, central)
    expect [ann.place(emma, central), bo.place(emma, central), ann.place(dune, central)]
      == [1, 2, 3]
    expect dee.check_in("E1", central) == "set_aside at Central for hold 1"

    // A second copy for a hold, a second hold for a copy, and a copy of the wrong title.
    expect not is_accepted("update hold set copy_id = 2 where id = 1")
    expect not is_accepted("update hold set status = 'in_transit', copy_id = 1 where id = 2")
    expect not is_accepted("update hold set status = 'in_transit', copy_id = 3 where id = 2")

    // A card over its cap, a local-only copy away from home, and a hold that loses its place.
    expect not is_accepted("update hold set status = 'in_transit', copy_id = 3 where id = 3")
    expect not is_accepted("update copy set branch_id = 2 where id = 2")
    expect not is_accepted("update hold set id = 9 where id = 2")

    // A frozen hold can't be filled, though the same write is fine once it's unfrozen.
    bo.set_frozen(2, true)
    expect not is_accepted("update hold set status = 'in_transit', copy_id = 2 where id = 2")
    bo.set_frozen(2, false)
    expect is_accepted("update hold set status = 'in_transit', copy_id = 2 where id = 2")

    // A hold that has ended can't come back.
    expect bo.client.delete("/holds/2").status() == 204
    expect not is_accepted("update hold set status = 'waiting', copy_id = null where id = 2")
  })
}
