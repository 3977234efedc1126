// Library cards. An account has at most one, and the card has the account's id.
import error
import json { Json }
import sql { Row }
import server/db { Tx }
import server/http { MaybeStaff }
import server/row
import server/verbs { Verbs }
import ./access { Admin, Bearer }

pub fn add_routes(edit router: http.Router<Bearer>) {
  router.read("GET /cards/:id", show_card)
  router.change("PUT /cards/:id", set_card)
}

// `cap` is the most copies that may be assigned to the card at once. It can place no hold while it
// has `hold_limit` open ones.
data Card is Json, Row { id: Int, cap: Int, hold_limit: Int }

fn show_card(user: MaybeStaff<Bearer>, id: Int) -> Card {
  error.found(db.find<Card>(access.visible_cards(user), id))
}

type Allowance = Int where 0 <= it <= 1_000_000
data CardTerms { cap: Allowance, hold_limit: Allowance? = none }
CardTerms is Json { null_is_none = false }

const usual_hold_limit = 50

// Issues the card, or changes its terms. Lowering those takes back no copy, and ends no hold.
fn set_card(admin: Admin, edit tx: Tx, id: Int, terms: CardTerms) -> Card {
  _ = error.found(
    tx.one<Int>("select id from {access.accounts_for_staff(admin.staff)} where id = {id}")
  )
  row.required(tx.execute_one<Card>("""
    insert into {access.cards_for_admin(admin)} (id, cap, hold_limit)
    values ({id}, {terms.cap}, {terms.hold_limit else usual_hold_limit})
    on conflict (id) do update
      set cap = excluded.cap, hold_limit = coalesce({terms.hold_limit}, card.hold_limit)
    returning *
    """))
}
