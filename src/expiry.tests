import sql
import server/scenarios { becomes_true, consistently, day, kill, move_clock, start }
import ./scene {
  central, emma, first_admin, make_copy, make_emmas, make_patron, north, pass, refusal, set_pulling,
  south, with_library, with_upgraded_server,
}
import ./database

with scenarios

test "a hold expires a week after its copy is set aside, and the next in line gets the copy" {
  with_library(dee => {
    make_copy("E1", emma, central)
    (ann, bo) = (make_patron("ann"), make_patron("bo"))
    (first, second) = (ann.place(emma, north), bo.place(emma, north))

    // Neither the time in the van nor a second scan changes the week.
    expect dee.check_in("E1", central) == "send to North for hold {first}"
    move_clock(day * 10)
    expect dee.check_in("E1", north) == "set_aside at North for hold {first}"
    expect ann.client.get("/holds/{first}").text_at("collect_by").starts_with("2027-03-18T09:00")
    move_clock(day * 7 - 1m)
    expect dee.check_in("E1", north) == "set_aside at North for hold {first}"
    expect consistently(5s, () => ann.status_of(first) == "ready")

    move_clock(1m)
    expect becomes_true(5s, () => ann.status_of(first) == "expired")
    expect refusal(dee.check_out("E1", north, ann.id)) == "409 held_for_another"
    expect dee.check_in("E1", north) == "set_aside at North for hold {second}"
  })
}

test "only a ready hold expires, even if the server was down at its deadline" {
  with_library(dee => {
    patrons = ["ann", "bo", "cy", "di"].map(name => make_patron(name))
    line = patrons.map(patron => patron.place(emma, central))
    for id in line {
      make_copy("E{id}", emma, central)
      expect dee.check_in("E{id}", central) == "set_aside at Central for hold {id}"
    }

    expect dee.check_out("E1", central, patrons[0].id).status() == 200
    expect patrons[1].client.delete("/holds/2").status() == 204
    expect dee.check_in("E3", north) == "send to Central for hold 3"

    kill()
    move_clock(day * 30)
    start([])
    expect becomes_true(5s, () => dee.status_of(4) == "expired")
    expect line.map(id => dee.status_of(id)) == ["collected", "canceled", "in_transit", "expired"]
  })
}

test "a set-aside copy that turns up at another branch is sent back, and gets a new week" {
  with_library(dee => {
    make_emmas(1)
    ann = make_patron("ann", cap: 3)
    hold = ann.place(emma, north)
    expect dee.check_in("E1", north) == "set_aside at North for hold {hold}"
    pass(day * 6)
    expect dee.check_in("E1", south) == "send to North for hold {hold}"
    expect ann.status_of(hold) == "in_transit"
    expect not ann.client.get("/holds/{hold}").contains("collect_by")
    expect dee.check_in("E1", north) == "set_aside at North for hold {hold}"
    expect ann.time_left(hold) == day * 7
  })
}

// ## Closed branches

test "a hold doesn't expire while its branch is closed, and then has as long left as it had" {
  with_library(dee => {
    make_emmas(1)
    ann = make_patron("ann")
    hold = ann.place(emma, south)
    expect dee.check_in("E1", south) == "set_aside at South for hold {hold}"
    ready = ann.client.get("/holds/{hold}").body
    pass(day * 5)
    expect set_pulling(south, false).status() == 200
    pass(day * 10)
    expect ann.client.get("/holds/{hold}").body == ready and dee.pull_list(south) == []

    expect set_pulling(south, false).status() == 200
    pass(day)
    expect set_pulling(south, true).status() == 200
    expect ann.time_left(hold) == day * 2
    reopened = ann.client.get("/holds/{hold}").body
    pass(day * 2 - 1m)
    expect set_pulling(south, true).status() == 200
    expect ann.client.get("/holds/{hold}").body == reopened

    move_clock(1m)
    expect becomes_true(5s, () => ann.status_of(hold) == "expired")
    expect dee.pull_list(south) == ["E1"]
  })
}

test "a copy that's set aside at a closed branch waits for seven days in which it's open" {
  with_library(dee => {
    make_emmas(2)
    (ann, bob) = (make_patron("ann"), make_patron("bob"))
    (anns, bobs) = (ann.place(emma, south), bob.place(emma, north))
    expect set_pulling(south, false).status() == 200
    pass(day * 3)
    expect dee.check_in("E1", south) == "set_aside at South for hold {anns}"
    expect dee.check_in("E2", north) == "set_aside at North for hold {bobs}"
    pass(day * 8)
    expect bob.status_of(bobs) == "expired" and ann.status_of(anns) == "ready"

    expect set_pulling(south, true).status() == 200
    expect ann.time_left(anns) == day * 7
    for is_pulling in [false, true] {
      pass(day)
      expect set_pulling(south, is_pulling).status() == 200
    }

    expect ann.time_left(anns) == day * 6
  })
}

test "a hold that's past its deadline at a closed branch keeps its copy, and can be collected" {
  with_library(dee => {
    make_emmas(1)
    (ann, bob) = (make_patron("ann", cap: 3), make_patron("bob", cap: 3))
    hold = ann.place(emma, north)
    collect_by = dee.try_check_in("E1", north).text_at("hold.collect_by")
    expect set_pulling(north, false).status() == 200
    pass(day * 10)
    slip = dee.try_check_in("E1", north)
    expect slip.text_at("action") == "set_aside" and slip.text_at("hold.collect_by") == collect_by
    expect refusal(dee.check_out("E1", north, bob.id)) == "409 held_for_another"
    expect dee.check_out("E1", north, ann.id).text_at("hold.status") == "collected"

    expect set_pulling(north, true).status() == 200
    expect ann.status_of(hold) == "collected"
    expect not ann.client.get("/holds/{hold}").contains("collect_by")
  })
}

// Each spell starts with South open or closed, and perhaps with a scan there. Its length is a
// multiple of five hours, so that none ends just as a week does.
type Fives = Int where 1 <= it <= 40
data Spell { is_open: Bool, scanned: Holder?, fives: Fives }
type Holder = Int where 0 <= it < 2
type Spells = List<Spell> where it.size <= 10

test "a patron has seven days in which their branch is open, however often it closes" (
  spells: Spells,
) {
  set_time_limit(5m)
  with_library(dee => {
    make_emmas(2)
    for name in ["ann", "bob"] { _ = make_patron(name).place(emma, south) }
    expect dee.check_in("E1", south) == "set_aside at South for hold 1"

    // For each hold that has had a copy set aside, how long South has been open since.
    var open_for: List<Duration> = [0s]
    for spell in spells {
      expect set_pulling(south, spell.is_open).status() == 200
      if spell.scanned is some(at) and (open_for.get(at) else 0s) < day * 7 {
        expect dee.check_in("E{at + 1}", south) == "set_aside at South for hold {at + 1}"
        if at == open_for.size { open_for.push(0s) }
      }

      pass(5h * spell.fives)
      for at in 0..open_for.size {
        if spell.is_open { open_for[at] += 5h * spell.fives }
        left = day * 7 - open_for[at]
        expect dee.status_of(at + 1) == if left > 0s { "ready" } else { "expired" }
        if spell.is_open and left > 0s { expect dee.time_left(at + 1) == left }
      }
    }
  })
}

// Holds 1 and 2 are ready at South and Central, with two days left when the scene begins.
const ready_at_closed_and_open_branches: Sql = """
  insert into branch (name, is_pulling) values ('Central', true), ('North', true), ('South', false);
  insert into title (name) values ('Emma');
  insert into copy (barcode, title_id, home_branch_id, is_local_only, status, branch_id)
  values ('E1', 1, 1, false, 'set_aside', 3), ('E2', 1, 1, false, 'set_aside', 1);
  insert into account (name, role) values ('Ann', 'patron'), ('Bob', 'patron');
  insert into card (id, cap) values (2, 3), (3, 3);
  insert into hold (card_id, title_id, pickup_branch_id) values (2, 1, 3), (3, 1, 1);
  update hold set status = 'ready', copy_id = id, collect_by = now() + interval '49 hours'
  """

test "a branch that's closed at the upgrade counts as closed from then" {
  with_upgraded_server(database.before_closings, ready_at_closed_and_open_branches, () => {
    staff = first_admin()
    pass(day * 5)
    expect staff.status_of(1) == "ready" and staff.status_of(2) == "expired"
    expect set_pulling(south, true).status() == 200
    expect staff.time_left(1) == day * 2
    move_clock(day * 2)
    expect becomes_true(5s, () => staff.status_of(1) == "expired")
  })
}
