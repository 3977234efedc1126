// Requests that overlap at the worst moment. desk.tests has others, in orders that are simulated.
import tasks
import server/scenarios { wait }
import ./overlap
import ./scene { central, emma, make_copy, make_patron, north, with_library }

with scenarios

test "a check-in never sees a later hold while an earlier one is still being saved" {
  with_library(dee => {
    make_copy("E1", emma, central)
    (ann, bo) = (make_patron("ann"), make_patron("bo"))

    // Ann's hold has its id, and isn't committed, while Bo asks and a copy comes in.
    (first, (second, slip)) = overlap.run(
      :after_its_first_write,
      () => ann.place(emma, north),
      () => tasks.all(
        () => bo.place(emma, north),
        () => {
          wait(1s)
          dee.check_in("E1", central)
        },
      ),
    )
    expect first < second and slip == "reshelve at Central"
    expect dee.check_in("E1", central) == "send to North for hold {first}"
  })
}
