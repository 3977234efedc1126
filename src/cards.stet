// Library cards. An account has at most one, and the card has the account's id.
import error
import json { Json }
import sql { Row }
import server/db { Tx }
import server/http { MaybeStaff }
import server/row
import server/verbs { Verbs }
import ./access { Admin, Bearer }

pub fn add_routes(edit router: http.Router<Bearer>) {
  router.read("GET /cards/:id", show_card)
  router.change("PUT /cards/:id", set_card)
}

// `cap` is the most copies that may be assigned to the card at once.
data Card is Json, Row { id: Int, cap: Int }

fn show_card(user: MaybeStaff<Bearer>, id: Int) -> Card {
  error.found(db.find<Card>(access.visible_cards(user), id))
}

type Cap = Int where 0 <= it <= 1_000_000
data CardTerms is Json { cap: Cap }

// Issues the card, or changes its cap. Lowering a cap takes back no copy that's already assigned.
fn set_card(admin: Admin, edit tx: Tx, id: Int, terms: CardTerms) -> Card {
  _ = error.found(
    tx.one<Int>("select id from {access.accounts_for_staff(admin.staff)} where id = {id}")
  )
  row.required(tx.execute_one<Card>("""
    insert into {access.cards_for_admin(admin)} (id, cap) values ({id}, {terms.cap})
    on conflict (id) do update set cap = excluded.cap returning *
    """))
}
