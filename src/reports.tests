import server/scenarios
import ./scene { central, emma, make_copy, make_patron, north, refusal, set_cap, with_library }

with scenarios

test "a shelved copy is on its branch's pull list while a hold could have it" {
  with_library(dee => {
    make_copy("E1", emma, central)
    make_copy("L1", emma, central, is_local_only: true)
    make_copy("E2", emma, north)
    expect dee.pull_list(central) == []

    ann = make_patron("ann")
    hold = ann.place(emma, north)
    expect dee.pull_list(central) == ["E1"] and dee.pull_list(north) == ["E2"]
    ann.set_frozen(hold, true)
    expect dee.pull_list(central) == []
    ann.set_frozen(hold, false)
    set_cap(ann, 0)
    expect dee.pull_list(central) == []
    set_cap(ann, 2)

    expect dee.check_in("E2", north) == "set_aside at North for hold {hold}"
    expect dee.pull_list(central) == [] and dee.pull_list(north) == []
  })
}

test "a copy that's set aside for a hold that has ended is on the pull list until it's checked in" {
  with_library(dee => {
    make_copy("E1", emma, central)
    ann = make_patron("ann")
    hold = ann.place(emma, north)
    expect dee.check_in("E1", north) == "set_aside at North for hold {hold}"
    expect ann.client.delete("/holds/{hold}").status() == 204
    expect dee.client.get("/branches/{north}/pull-list").json_at("items")
      == `[{"copy_id":1,"barcode":"E1","title_id":1,"title":"Emma","status":"set_aside"}]`
    expect dee.check_in("E1", north) == "send to Central"
    expect dee.pull_list(north) == [] and dee.pull_list(central) == []
  })
}

test "a report needs staff and a known branch" {
  with_library(dee => {
    ann = make_patron("ann")
    for report in ["pull-list"] {
      expect ann.client.get("/branches/{central}/{report}").status() == 403
      expect refusal(dee.client.get("/branches/99/{report}")) == "404 unknown_branch"
    }
  })
}
