import sql
import server/db { Db, Schema }
import server/scenarios { move_clock }
import server/test_db
import ./main
import ./scene {
  central, emma, make_copy, make_emmas, make_patron, make_title, north, set_pulling, set_terms,
  south, with_library,
}

with scenarios

// ## Today's schema

// A line for each column, constraint, index, trigger and function that the steps leave.
fn definitions(steps: [db.Step]) -> Set<Text> {
  var lines = Set<Text>()
  test_db.run(main.main, steps, autostart: false, () => {
    rows = test_db.rows("""
      select concat_ws(' ', table_name, column_name, udt_name, is_nullable, column_default)
      from information_schema.columns where table_schema = 'public'
      union all select concat_ws(' ', conrelid::regclass, conname, pg_get_constraintdef(oid))
      from pg_constraint where connamespace = 'public'::regnamespace
      union all select indexdef from pg_indexes where schemaname = 'public'
      union all select pg_get_triggerdef(oid) from pg_trigger where not tgisinternal
      union all select pg_get_functiondef(oid)
      from pg_proc where pronamespace = 'public'::regnamespace
      """)
    for row in rows { lines.add(row[0] else panic("each has a definition")) }
  })

  lines
}

test "the migrations make just the tables and rules that database.stet shows" {
  set_time_limit(5m)
  (migrated, shown) = (definitions(Migrations.steps), definitions(schema))
  expect migrated.any(line => line.contains("verify_shelf_loan"))
  expect migrated.difference(shown).keys() == []
  expect shown.difference(migrated).keys() == []
}

// ## Writes that break a rule

// No route should send these statements, so this sends them directly, as one transaction. It
// returns "saved" or the name of the rule that refused them. The name matters, since one rule could
// otherwise hide that another had stopped working.
fn outcome(statements: [sql.Statement]) -> Text {
  with db.Pool = db.new_pool(), Db = test_db.of_scene() {
    db.transaction(tx => {
      for statement in statements { tx.execute(statement) }
    }) catch e {
      return match e.cause {
        :constraint(name) | :duplicate(name) | :foreign_key(name) => "{name}"
        else => "{e.detail()}".trim_prefix("it broke the rule ")
      }
    }

    "saved"
  }
}

// Assigns a copy to a hold as a check-in does, but without asking whose turn it is.
fn send(copy_id: Int, hold_id: Int) -> Text {
  outcome([
    "update hold set status = 'in_transit', copy_id = {copy_id} where id = {hold_id}",
    """
      update copy set status = 'in_transit',
        branch_id = (select pickup_branch_id from hold where id = {hold_id})
      where id = {copy_id}
      """,
  ])
}

test "the database refuses a write that breaks a rule" {
  with_library(dee => {
    (dune, ann, bo) = (make_title("Dune"), make_patron("ann", cap: 1), make_patron("bo"))
    make_copy("E1", emma, central)
    make_copy("E2", emma, central, is_local_only: true)
    make_copy("D1", dune, central)
    expect [ann.place(emma, central), bo.place(emma, central), ann.place(dune, central)]
      == [1, 2, 3]
    expect dee.check_in("E1", central) == "set_aside at Central for hold 1"

    // A second copy for a hold, a second hold for a copy, and a copy of the wrong title.
    expect outcome(["update hold set copy_id = 2 where id = 1"]) == "hold_is_filled_once"
    expect send(copy_id: 1, hold_id: 2) == "one_hold_per_copy"
    expect send(copy_id: 3, hold_id: 2) == "copy_is_of_title"

    // A card over its cap, a local-only copy away from home, and a hold that loses its place.
    expect send(copy_id: 3, hold_id: 3) == "card_stays_within_cap"
    expect outcome(["update copy set branch_id = 2 where id = 2"]) == "local_copy_stays_home"
    expect outcome(["update hold set id = 9 where id = 2"]) == "hold_keeps_its_place"

    // A frozen hold can't be filled, though the same write is fine once it's unfrozen.
    bo.set_frozen(2, true)
    expect send(copy_id: 2, hold_id: 2) == "frozen_hold_waits"
    bo.set_frozen(2, false)
    expect send(copy_id: 2, hold_id: 2) == "saved"

    // A hold that has ended can't come back.
    expect bo.client.delete("/holds/2").status() == 204
    expect outcome(["update hold set status = 'waiting', copy_id = null where id = 2"])
      == "hold_is_filled_once"
  })
}

test "the database stores no token for the first administrator" {
  with_library(_ => {
    expect outcome(["update account set token_hash = 'x' where id = 1"])
      == "first_admin_has_no_token"
  })
}

// ## A copy and its hold

const tie: Str = "assigned_copy_is_with_its_hold"

test "an assigned copy is set aside at its hold's branch, or on its way there" {
  with_library(dee => {
    make_copy("E1", emma, central)
    _ = make_patron("ann").place(emma, north)
    for (here, agreed) in [(central, "in_transit"), (north, "set_aside")] {
      expect dee.try_check_in("E1", here).int_at("hold.id") == 1
      for status in ["shelved", "in_transit", "set_aside", "on_loan", "lost"] {
        expect outcome(["update copy set status = {status}"])
          == if status == agreed { "saved" } else { tie }
      }

      expect outcome(["update copy set branch_id = {central}"]) == tie
      expect outcome(["update hold set pickup_branch_id = {central}"]) == tie
    }

    expect outcome(["update hold set status = 'in_transit', collect_by = null"]) == tie
  })
}

test "a local-only copy can't be assigned to a hold that's picked up away from its home" {
  with_library(_ => {
    make_copy("L1", emma, central, is_local_only: true)
    _ = make_patron("ann").place(emma, north)
    expect send(copy_id: 1, hold_id: 1) == "local_copy_stays_home"
    expect outcome([
      "update hold set status = 'in_transit', copy_id = 1",
      "update copy set status = 'in_transit'",
    ]) == tie
  })
}

test "a copy is on the late list even if no check-in sent it" {
  with_library(dee => {
    make_copy("E1", emma, central)
    expect dee.check_in("E1", central) == "reshelve at Central"
    expect outcome(["update copy set status = 'in_transit'"]) == "saved"
    page = dee.late_page(central, "days=0")
    expect page.int_at("items.size") == 1 and not page.contains("sent_from_branch_id")
    expect not page.contains("sent_to_branch_id")
  })
}

// ## The line

// Lends a copy as a check-out does, to a hold or to a walk-in, but without asking whose turn it is.
fn lend(copy_id: Int, hold_id: Int?) -> Text {
  outcome([
    "update copy set status = 'on_loan' where id = {copy_id}",
    """
      update hold set status = 'collected', copy_id = {copy_id}, is_frozen = false, collect_by = null
      where id = {hold_id}
      """,
  ])
}

// The ways in which copy 1, whose home is Central, could go past hold 1.
type Passing = send_to_later_hold | lend_to_later_hold | lend_to_walk_in | reshelve | send_home

fn pass_over(how: Passing) -> Text {
  match how {
    :send_to_later_hold => send(copy_id: 1, hold_id: 2)
    :lend_to_later_hold => lend(copy_id: 1, hold_id: 2)
    :lend_to_walk_in => lend(copy_id: 1, hold_id: none)
    :reshelve => outcome(["update copy set status = 'shelved' where id = 1"])
    :send_home => outcome(["update copy set status = 'in_transit' where id = 1"])
  }
}

type Excuse = frozen | at_cap | picks_up_away

test "a hold is passed over only if it must wait, and then it can't be filled" {
  (how, excuse) = (each(Passing.all), each(Excuse.all))
  with_library(dee => {
    (dune, ann) = (make_title("Dune"), make_patron("ann", cap: 1))
    make_copy("L1", emma, central, is_local_only: true)
    make_copy("D1", dune, central)
    expect dee.report_loss("L1").status() == 204  // So that each way changes its status.
    _ = ann.place(emma, central)
    has_later_hold = how is :send_to_later_hold | :lend_to_later_hold
    if has_later_hold { _ = make_patron("bo").place(emma, central) }
    expect pass_over(how)
      == if has_later_hold { "filled_hold_was_first" } else { "free_copy_is_unwanted" }

    match excuse {
      :frozen => ann.set_frozen(1, true)
      :at_cap => expect send(copy_id: 2, hold_id: ann.place(dune, central)) == "saved"
      :picks_up_away => {
        expect ann.client.patch("/holds/1", `{"pickup_branch_id":2}`).status() == 200
      }
    }

    expect lend(copy_id: 1, hold_id: 1) == "filled_hold_was_eligible"
    expect pass_over(how) == "saved"
  })
}

test "only a loan from the shelf can pass a hold that has earmarked another copy" {
  (how, is_shelved) = (each(Passing.all), each(true, false))
  with_library(dee => {
    make_emmas(2)
    if not is_shelved { expect dee.check_in("E1", north) == "send to Central" }
    _ = make_patron("ann").place(emma, north)
    has_later_hold = how is :send_to_later_hold | :lend_to_later_hold
    if has_later_hold { _ = make_patron("bo").place(emma, central) }
    rule = if has_later_hold { "filled_hold_was_first" } else { "free_copy_is_unwanted" }
    is_loan = how is :lend_to_walk_in | :lend_to_later_hold
    expect pass_over(how) == if is_shelved and is_loan { "saved" } else { rule }
  })
}

// Why hold 1 earmarks copy 1, though there's a copy 2.
type Flaw = skipped | not_pulling | lost | local_only_elsewhere | no_nearer

test "a loan from the shelf can't pass a hold that has earmarked that copy, or would if it could" {
  (flaw, is_skipped) = (each(Flaw.all), each(true, false))
  with_library(dee => {
    make_emmas(1)
    home = if flaw is :local_only_elsewhere | :no_nearer { south } else { north }
    make_copy("E2", emma, home, is_local_only: flaw == :local_only_elsewhere)
    for name in ["ann", "bo"] { _ = make_patron(name).place(emma, north) }
    if is_skipped { expect dee.skip("E1").status() == 204 }
    match flaw {
      :skipped => expect dee.skip("E2").status() == 204
      :not_pulling => expect set_pulling(north, false).status() == 200
      :lost => expect dee.report_loss("E2").status() == 204
      :local_only_elsewhere | :no_nearer => {}
    }

    expect pass_over(:lend_to_walk_in) == "free_copy_is_unwanted"
    expect pass_over(:lend_to_later_hold) == "filled_hold_was_first"
    move_clock(72h)
    expect (pass_over(:lend_to_later_hold) == "saved") == (flaw == :skipped)
  })
}

test "a loan from the shelf can pass a hold that has earmarked a set-aside copy" {
  (pickup, has_ended, is_open) = (each(central, north, south), each(true, false), each(true, false))
  with_library(dee => {
    make_emmas(2)
    ann = make_patron("ann")
    _ = ann.place(emma, north)
    expect dee.check_in("E2", north) == "set_aside at North for hold 1"
    _ = make_patron("bo").place(emma, pickup)
    if has_ended { expect ann.client.delete("/holds/1").status() == 204 }
    expect set_pulling(north, is_open).status() == 200
    expect lend(copy_id: 1, hold_id: none)
      == if has_ended and is_open and pickup != central { "saved" } else { "free_copy_is_unwanted" }
  })
}

test "a loan from the shelf has to leave a copy for every hold that it passes" {
  with_library(_ => {
    make_emmas(3)
    make_copy("L4", emma, north, is_local_only: true)
    for name in ["ann", "bo", "cy"] { _ = make_patron(name).place(emma, north) }
    for copy_id in [1, 2, 4] {
      expect lend(copy_id, hold_id: none) == "free_copy_is_unwanted"
    }

    expect lend(copy_id: 2, hold_id: 3) == "filled_hold_was_first"
    expect lend(copy_id: 3, hold_id: none) == "saved"

    // That loan doesn't excuse a hold that's collected afterward.
    expect outcome(["update hold set status = 'collected', copy_id = 3 where id = 3"])
      == "filled_hold_was_first"
    expect lend(copy_id: 3, hold_id: 3) == "filled_hold_was_first"
  })
}

test "a hold that collected a copy in the past doesn't let a walk-in have it now" {
  with_library(dee => {
    make_copy("E1", emma, central)
    _ = make_patron("ann").place(emma, central)
    expect lend(copy_id: 1, hold_id: 1) == "saved"
    expect dee.check_in("E1", central) == "reshelve at Central"
    _ = make_patron("bo").place(emma, north)
    expect lend(copy_id: 1, hold_id: none) == "free_copy_is_unwanted"
  })
}

test "the database checks a check-in even if that leaves the copy as it was" {
  (here, slip) = each((central, "reshelve at Central"), (north, "send to Central"))
  with_library(dee => {
    make_copy("E1", emma, central)
    _ = make_patron("ann", cap: 0).place(emma, north)
    for _ in 0..2 { expect dee.check_in("E1", here) == slip }

    // To a database that thinks Ann is eligible, the server has now wrongly passed her over.
    expect outcome([
      """
        create or replace function is_eligible(asking hold, item copy) returns boolean
        language sql as 'select true'
        """,
    ]) == "saved"
    expect dee.try_check_in("E1", here).status() == 500
  })
}

// ## A hold's life

test "a hold starts by waiting, and can't be deleted or expire while it waits" {
  with_library(_ => {
    make_copy("E1", emma, central)
    ann = make_patron("ann")
    expect outcome([
      """
        insert into hold (card_id, title_id, pickup_branch_id, status, copy_id)
        values ({ann.id}, {emma}, {central}, 'in_transit', 1)
        """,
      "update copy set status = 'in_transit'",
    ]) == "new_hold_waits"

    hold_id = ann.place(emma, central)
    expect outcome(["delete from hold"]) == "open_hold_is_kept"
    expect outcome(["update hold set status = 'expired', copy_id = 1"]) == "only_ready_hold_expires"
    expect send(1, hold_id) == "saved"
    expect outcome(["update hold set status = 'expired'"]) == "only_ready_hold_expires"
  })
}

test "a hold can't expire while its branch is closed" {
  with_library(dee => {
    make_emmas(1)
    _ = make_patron("ann").place(emma, north)
    expect dee.check_in("E1", north) == "set_aside at North for hold 1"
    for (is_pulling, expected) in [(false, "hold_expires_at_open_branch"), (true, "saved")] {
      expect set_pulling(north, is_pulling).status() == 200
      expect outcome(["update hold set status = 'expired', collect_by = null"]) == expected
    }
  })
}

test "a hold keeps its copy unless that's lost, and is collected only if that's lent" {
  with_library(dee => {
    for barcode in ["E1", "E2"] { make_copy(barcode, emma, central) }
    _ = make_patron("ann").place(emma, north)
    expect dee.check_in("E1", central) == "send to North for hold 1"
    expect outcome(["update hold set status = 'collected'"]) == "collected_copy_is_on_loan"

    // Going back to the line isn't a way to get a second copy.
    back_in_line: sql.Statement = "update hold set status = 'waiting', copy_id = null"
    expect outcome([back_in_line]) == "only_lost_copy_is_taken_back"
    expect outcome([back_in_line, "update copy set status = 'lost' where id = 1"]) == "saved"
  })
}

test "the database refuses a new hold past its card's hold limit" {
  with_library(_ => {
    (ann, dune) = (make_patron("ann"), make_title("Dune"))
    ann.set_frozen(ann.place(emma, central), true)
    for (hold_limit, expected) in [(1, "card_stays_within_hold_limit"), (2, "saved")] {
      set_terms(ann, 1, hold_limit)
      expect outcome([
        "insert into hold (card_id, title_id, pickup_branch_id) values ({ann.id}, {dune}, 1)",
      ]) == expected
    }
  })
}
