import server/scenarios { becomes_true, consistently, day, kill, move_clock, start }
import ./scene { central, emma, make_copy, make_patron, north, refusal, with_library }

with scenarios

test "a hold expires a week after its copy is set aside, and the next in line gets the copy" {
  with_library(dee => {
    make_copy("E1", emma, central)
    (ann, bo) = (make_patron("ann"), make_patron("bo"))
    (first, second) = (ann.place(emma, north), bo.place(emma, north))

    // Neither the time in the van nor a second scan changes the week.
    expect dee.check_in("E1", central) == "send to North for hold {first}"
    move_clock(day * 10)
    expect dee.check_in("E1", north) == "set_aside at North for hold {first}"
    expect ann.client.get("/holds/{first}").text_at("collect_by").starts_with("2027-03-18T09:00")
    move_clock(day * 7 - 1m)
    expect dee.check_in("E1", north) == "set_aside at North for hold {first}"
    expect consistently(5s, () => ann.status_of(first) == "ready")

    move_clock(1m)
    expect becomes_true(5s, () => ann.status_of(first) == "expired")
    expect refusal(dee.check_out("E1", north, ann.id)) == "409 held_for_another"
    expect dee.check_in("E1", north) == "set_aside at North for hold {second}"
  })
}

test "only a ready hold expires, even if the server was down at its deadline" {
  with_library(dee => {
    patrons = ["ann", "bo", "cy", "di"].map(name => make_patron(name))
    line = patrons.map(patron => patron.place(emma, central))
    for id in line {
      make_copy("E{id}", emma, central)
      expect dee.check_in("E{id}", central) == "set_aside at Central for hold {id}"
    }

    expect dee.check_out("E1", central, patrons[0].id).status() == 200
    expect patrons[1].client.delete("/holds/2").status() == 204
    expect dee.check_in("E3", north) == "send to Central for hold 3"

    kill()
    move_clock(day * 30)
    start([])
    expect becomes_true(5s, () => dee.status_of(4) == "expired")
    expect line.map(id => dee.status_of(id)) == ["collected", "canceled", "in_transit", "expired"]
  })
}
