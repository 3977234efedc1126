// Who is calling, and which rows they may reach. A statement takes each table from one of these
// functions, and the library adds the owner's condition, so a handler can't forget it.

import error
import json { Json }
import keys
import sql { Row }
import server/auth
import server/db { Tx }
import server/http { MaybeStaff, SignedIn, Staff }
import server/jobs_sql
import server/rate
import server/row_ids { Id }
import server/tables
import server/verbs

// ## Callers

// In order of rank, since the library knows a role by its number. Each may do all that those before
// it may, and `Staff` is the desk and above.
pub type Role = patron | desk | admin
pub Role is Json
pub Role is Row

// An account's id, and the hash of the token that signed it in, unless that was ADMIN_TOKEN.
pub type Bearer { account_id: Text, token_hash: [u8; 32]? }

// A request signs in when its headers arrive, and its token may be replaced before it saves. So
// each caller that writes is admitted by this, in the write's own transaction.
pub fn check_token_is_current(edit tx: Tx, caller: SignedIn<Bearer>) {
  hash = caller.id.token_hash else return
  own_account = Accounts.readable(caller.owner())
  if tx.one<Int>("select id from {own_account} where token_hash = {hash}") is none {
    fail error.new(401, "That token has been replaced.", code: "token_replaced")
  }
}

pub check Admin { pub readonly staff: Staff<Bearer> }

pub Admin is verbs.Caller<Bearer> {
  checks = ["admin", "current_token"]
  role = Int(Role.admin)
  fn admit(take by: Staff<Bearer>, _given: (), edit tx: Tx) -> Admin {
    check_token_is_current(edit tx, http.caller_of_staff(by))
    Admin { staff: by }
  }
}

// Staff who are scanning a copy.
pub check Desk { pub readonly staff: Staff<Bearer> }

pub Desk is verbs.Caller<Bearer> {
  checks = ["current_token"]
  fn admit(take by: Staff<Bearer>, _given: (), edit tx: Tx) -> Desk {
    check_token_is_current(edit tx, http.caller_of_staff(by))
    Desk { staff: by }
  }
}

// Someone who is changing their own holds. Staff who have a card can be patrons too.
pub check Patron { caller: SignedIn<Bearer> }

// Ended holds are kept, so this is what limits how much one patron can store.
const patron_changes = rate.Rate { name: "patron_changes", n: 300, per: 10m }

pub Patron is verbs.Caller<Bearer> {
  checks = ["current_token"]

  fn enter(by: SignedIn<Bearer>, _request: http.Request) {
    rate.enforce(patron_changes, by.id.account_id)
  }

  fn admit(take by: SignedIn<Bearer>, _given: (), edit tx: Tx) -> Patron {
    check_token_is_current(edit tx, by)
    Patron { caller: by }
  }
}

// The first migration adds this account, which is an administrator's.
pub const first_admin_id = 1

data TokenOwner is Row { id: Int, role: Role }

// The first administrator has a token that's a setting. Every other is stored, as its hash.
pub fn sign_in(request: http.SignInRequest, admin_token: keys.Key) -> auth.SignIn<Bearer> {
  proof = auth.verify_key("ADMIN_TOKEN", request.bearer(), admin_token) catch e {
    return auth.key_unavailable(e)
  }

  if proof is not none {
    return auth.by_proof_lookup_with_id(
      proof,
      _ => :found(Bearer { account_id: "{first_admin_id}", token_hash: none }, Int(Role.admin)),
      bearer => bearer.account_id,
    )
  }

  auth.by_hash_with_id(request.bearer(), find_bearer, bearer => bearer.account_id)
}

fn find_bearer(take hash: [u8; 32]) -> auth.LookupResult<Bearer> {
  owner = Accounts.whole().find_by_token<TokenOwner>("token_hash", hash) else return :unknown
  :found(Bearer { account_id: "{owner.id}", token_hash: hash }, Int(owner.role))
}

// ## Accounts

pub type Accounts {}

Accounts is tables.OfMember {
  name = "account"
  member_column = "id"
}

pub fn accounts_for_admin(admin: Admin) -> sql.Writable<Accounts, sql.Everyone> {
  Accounts.whole().for_staff(admin.staff)
}

pub fn accounts_for_staff(staff: Staff<Bearer>) -> sql.Rows<Accounts> {
  Accounts.whole().for_staff(staff).read_only()
}

// ## The catalog

pub type Branches {}
pub data Branch is Json, Row { id: Id<Branches>, name: Text, is_pulling: Bool }

Branches is tables.Unowned {
  name = "branch"
  Public = Branch
}

pub Branches is row_ids.Table {
  Key = Int
  fn column() -> row_ids.Column { Branches.whole().ids_in("id") }
}

pub fn branches() -> sql.Rows<Branch> { Branches.readable() }

pub fn branches_for_admin(admin: Admin) -> sql.Writable<Branches, sql.Everyone> {
  Branches.whole().for_staff(admin.staff)
}

pub type Titles {}
pub data Title is Json, Row { id: Id<Titles>, name: Text }

Titles is tables.Unowned {
  name = "title"
  Public = Title
}

pub Titles is row_ids.Table {
  Key = Int
  fn column() -> row_ids.Column { Titles.whole().ids_in("id") }
}

pub fn titles() -> sql.Rows<Title> { Titles.readable() }

pub fn titles_for_admin(admin: Admin) -> sql.Writable<Titles, sql.Everyone> {
  Titles.whole().for_staff(admin.staff)
}

pub type Copies {}
Copies is tables.Shared { name = "copy" }

pub Copies is row_ids.Table {
  Key = Int
  fn column() -> row_ids.Column { Copies.whole().ids_in("id") }
}

pub fn copies_for_staff(staff: Staff<Bearer>) -> sql.Writable<Copies, sql.Everyone> {
  Copies.whole().for_staff(staff)
}

// The only copies that a patron's request can reach.
pub fn copies_on_their_way(patron: Patron) -> sql.Writable<Copies, sql.Everyone> {
  Copies.rows().restrict_to("""
    exists (
      select 1 from {own_holds(patron)} where hold.copy_id = copy.id and hold.status = 'in_transit')
    """)
}

// ## Cards

pub type Cards {}

Cards is tables.OfMember {
  name = "card"
  member_column = "id"
}

pub fn cards_for_admin(admin: Admin) -> sql.Writable<Cards, sql.Everyone> {
  Cards.whole().for_staff(admin.staff)
}

pub fn cards_for_staff(staff: Staff<Bearer>) -> sql.Rows<Cards> {
  Cards.whole().for_staff(staff).read_only()
}

// Staff see everyone's card, and a patron only their own.
pub fn visible_cards(user: MaybeStaff<Bearer>) -> sql.Rows<Cards> {
  if user.staff is some(staff) { return cards_for_staff(staff) }
  Cards.readable(user.caller.owner())
}

pub fn own_card(patron: Patron) -> sql.Rows<Cards> { Cards.readable(patron.caller.owner()) }

// ## Holds

pub type Holds {}

Holds is tables.OfMember {
  name = "hold"
  member_column = "card_id"
  fixed = ["title_id", "placed_at"]
}

pub fn own_holds(patron: Patron) -> sql.Writable<Holds> { Holds.writable(patron.caller.owner()) }

pub fn holds_for_staff(staff: Staff<Bearer>) -> sql.Writable<Holds, sql.Everyone> {
  Holds.whole().for_staff(staff)
}

// Staff see everyone's holds, and a patron only their own.
pub fn visible_holds(user: MaybeStaff<Bearer>) -> sql.Rows<Holds> {
  if user.staff is some(staff) { return holds_for_staff(staff).read_only() }
  Holds.readable(user.caller.owner())
}

// These two have no caller, so package.stet lets only expiry.stet use them.
pub fn pickup_deadlines() -> jobs_sql.Times<Holds, auth.MemberMarker> {
  jobs_sql.times(Holds.whole(), "expires_at", key: "id")
}

pub fn holds_to_expire(card: auth.Owner) -> sql.Writable<Holds> { Holds.writable(card) }
