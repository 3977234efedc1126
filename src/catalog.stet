// Branches, titles and copies. Administrators add them.
import error
import json { Json }
import sql { Row }
import server/db { Page, Tx }
import server/http { Created, SignedIn, Staff }
import server/owned
import server/row
import server/row_ids { Id }
import server/verbs { Verbs }
import ./access { Admin, Bearer, Branch, Branches, Copies, Title, Titles }

pub fn add_routes(edit router: http.Router<Bearer>) {
  router.read("GET /branches", list_branches)
  router.change("POST /branches", add_branch)
  router.change("PATCH /branches/:id", change_branch)
  router.read("GET /titles", list_titles)
  router.change("POST /titles", add_title)
  router.read("GET /copies", list_copies)
  router.change("POST /copies", add_copy)
}

// ## Branches

fn list_branches(_: SignedIn<Bearer>, paging: owned.Wanted<100>) -> Page<Branch> {
  db.page<Branch>(access.branches(), "id", paging.page())
}

type BranchName = Text where 1 <= it.char_count() <= 200
data NewBranch is Json { name: BranchName }

fn add_branch(admin: Admin, edit tx: Tx, new: NewBranch) -> Created<Branch> {
  added = tx.execute_one<Branch>("""
    insert into {access.branches_for_admin(admin)} (name) values ({new.name})
    on conflict (name) do nothing returning *
    """)
  Created(added else fail error.conflict("Another branch has that name.", code: "name_taken"))
}

data BranchChanges is Json { is_pulling: Bool }

// A branch that isn't pulling is closed. No hold earmarks a copy there, or expires there. When it
// reopens, `time_closing` in database.stet moves its holds' deadlines.
fn change_branch(admin: Admin, edit tx: Tx, id: Id<Branches>, changes: BranchChanges) -> Branch {
  branch = find_branch(edit tx, id)
  changed = Branch { ..branch, is_pulling: changes.is_pulling }
  tx.save(access.branches_for_admin(admin), branch, changed)
  changed
}

fn find_branch(edit tx: Tx, id: Id<Branches>) -> Branch {
  tx.find<Branch>(access.branches(), id)
    else fail error.new(404, "There's no such branch.", code: "unknown_branch")
}

pub fn check_branch_exists(edit tx: Tx, id: Id<Branches>) { _ = find_branch(edit tx, id) }

// ## Titles

type TitleName = Text where 1 <= it.char_count() <= 1000
data TitleSearch is http.Query { search: TitleName? = none }

fn list_titles(_: SignedIn<Bearer>, wanted: TitleSearch, paging: owned.Wanted<100>) -> Page<Title> {
  var titles = access.titles()
  if wanted.search is some(words) {
    // The subquery lowers the words once. `ilike` would do it again for every title.
    titles = titles.where("strpos(lower(name), (select lower({words}))) > 0")
  }

  db.page<Title>(titles, "id", paging.page())
}

data NewTitle is Json { name: TitleName }

fn add_title(admin: Admin, edit tx: Tx, new: NewTitle) -> Created<Title> {
  Created(
    row.required(
      tx.execute_one<Title>(
        "insert into {access.titles_for_admin(admin)} (name) values ({new.name}) returning *"
      )
    )
  )
}

pub fn check_title_exists(edit tx: Tx, id: Id<Titles>) {
  if tx.find<Title>(access.titles(), id) is none {
    fail error.new(404, "There's no such title.", code: "unknown_title")
  }
}

// ## Copies

pub type Barcode = Text where 1 <= it.char_count() <= 100

pub type CopyStatus = shelved | in_transit | set_aside | on_loan | lost
pub CopyStatus is Json
pub CopyStatus is Row

// One copy of a title. Variables call it an item, since `copy` is a word of the language.
pub data Item is Json, Row {
  id: Id<Copies>,
  barcode: Text,
  title_id: Id<Titles>,
  home_branch_id: Id<Branches>,
  is_local_only: Bool,
  status: CopyStatus,
  branch_id: Id<Branches>,  // Where it is, is going or was lent from.
}

pub fn find_copy(edit tx: Tx, staff: Staff<Bearer>, barcode: Str) -> Item {
  tx.one<Item>("select * from {access.copies_for_staff(staff)} where barcode = {barcode}")
    else fail error.new(404, "No copy has that barcode.", code: "unknown_barcode")
}

data CopyFilter is http.Query { title_id: Id<Titles>? = none }

fn list_copies(staff: Staff<Bearer>, filter: CopyFilter, paging: owned.Wanted<100>) -> Page<Item> {
  var copies = access.copies_for_staff(staff)
  if filter.title_id is some(title_id) { copies = copies.where("title_id = {title_id}") }
  db.page<Item>(copies, "id", paging.page())
}

data NewCopy is Json {
  barcode: Barcode,
  title_id: Id<Titles>,
  home_branch_id: Id<Branches>,
  is_local_only: Bool = false,
}

fn add_copy(admin: Admin, edit tx: Tx, new: NewCopy) -> Created<Item> {
  check_title_exists(edit tx, new.title_id)
  check_branch_exists(edit tx, new.home_branch_id)
  added = tx.execute_one<Item>("""
    insert into {access.copies_for_staff(admin.staff)}
      (barcode, title_id, home_branch_id, is_local_only, status, branch_id)
    values ({new.barcode}, {new.title_id}, {new.home_branch_id}, {new.is_local_only}, 'shelved',
      {new.home_branch_id})
    on conflict (barcode) do nothing returning *
    """)
  Created(added else fail error.conflict("Another copy has that barcode.", code: "barcode_taken"))
}
