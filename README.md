# holds

This is an HTTP service for a public library with several branches. It gives each returned copy to the earliest eligible hold, and keeps its data in Postgres.

A patron places a hold, which asks for the next available copy of a title, and chooses where to pick it up. When staff check a copy in, the service tells them to set it aside, send it to another branch or reshelve it.

A hold is passed over, and keeps its place, while it's frozen, while its card is at its cap on assigned copies, or if the copy is local-only and the pickup is at another branch. A copy stays set aside for 7 days, not counting any time that its branch is closed. Then its hold expires, and the copy is to be checked in for the next in line.

Each waiting hold also earmarks one copy, from its pickup branch if it can. That's a shelved one, or one that's still set aside for a hold that has ended. A branch's pull list tells staff which copies to fetch and check in. A shelved copy that isn't earmarked is spare, and can be lent to anyone. Earmarks aren't stored, but are worked out whenever they're needed.

NOTES.md has the smaller rules, and AGENTS.md says how to work on the code.

## Running it

You need Stet and Postgres 14 or later. The example also uses openssl, and curl 7.82 or later. Run these commands in the project's folder, to build the server and start it on a development database:

    stet build
    export ADMIN_TOKEN=$(openssl rand -hex 16)
    kit/bin/with-database tmp/main 2> server.log &
    server=$!
    curl -s -w '\n' --retry 30 --retry-delay 1 --retry-connrefused 127.0.0.1:8080/healthz

`ADMIN_TOKEN` signs in the first administrator, who has account 1. The server doesn't start unless it's at least 16 bytes long. In the same shell, add two branches, a title with one copy, and a patron with a card. The ids here are those of a new database.

    as() { token=$1 route=$2; shift 2; curl -s -w '\n' -H "Authorization: Bearer $token" "127.0.0.1:8080$route" "$@"; }
    as $ADMIN_TOKEN /branches --json '{"name": "Central"}'
    as $ADMIN_TOKEN /branches --json '{"name": "North"}'
    as $ADMIN_TOKEN /titles --json '{"name": "Emma"}'
    as $ADMIN_TOKEN /copies --json '{"barcode": "E1", "title_id": 1, "home_branch_id": 1}'
    as $ADMIN_TOKEN /accounts --json '{"name": "Ann", "role": "patron"}'
    as $ADMIN_TOKEN /cards/2 -X PUT --json '{"cap": 3}'
    ANN=$(as $ADMIN_TOKEN /accounts/2/token -X POST | cut -d'"' -f4)

Ann now asks for Emma at North. Staff fetch the copy at Central, send it to North and lend it to her. Each comment shows part of the reply.

    as $ANN /holds --json '{"title_id": 1, "pickup_branch_id": 2}'                         # "status":"waiting"
    as $ADMIN_TOKEN /branches/1/pull-list                                                  # "barcode":"E1"
    as $ADMIN_TOKEN /check-ins --json '{"barcode": "E1", "branch_id": 1}'                  # "action":"send"
    as $ADMIN_TOKEN /check-ins --json '{"barcode": "E1", "branch_id": 2}'                  # "action":"set_aside"
    as $ADMIN_TOKEN /check-outs --json '{"barcode": "E1", "branch_id": 2, "card_id": 2}'   # "status":"collected"
    kill $server

To use a database of your own, set `DATABASE_URL` and run `tmp/main` by itself. It makes its tables, and several servers can share them. `HOST` and `PORT` say where it listens, and `HOSTS` lists the names that it answers to.

### Shutting out someone who had `ADMIN_TOKEN`

Changing it isn't enough, since tokens that were issued go on working. Its holder may have added accounts of any role, or issued a token for anyone's. So replace them all:

1. Stop every server.
2. Start one with a new `ADMIN_TOKEN`, at an address that only you can reach. Otherwise they could issue new tokens as fast as you replace the old.
3. Read every page of `GET /accounts`, and send `POST /accounts/:id/token` for each account but 1, whatever its role.
4. Give the new tokens only to people whom you know, and whose accounts should have those roles. Throw the rest away, and nobody can sign in to those accounts.
5. Start the other servers with the new `ADMIN_TOKEN`, and let callers in again.

That undoes nothing else that they did.

## Routes

The roles are `patron`, `desk` and `admin`, and each may do all that the one before it may.

| Route | Role | What it does |
|-|-|-|
| `GET /branches`, `GET /titles?search=` | patron | Lists them. A branch shows `is_pulling` |
| `GET /cards/:id` | patron | Shows a card's `cap` and `hold_limit`. Staff see anyone's |
| `POST /holds` | patron | Places a hold, from `title_id` and `pickup_branch_id`. Gets 409 `too_many_holds` if the card already has `hold_limit` holds that are waiting, frozen, in transit or ready |
| `GET /holds?card_id=&title_id=&status=`, `GET /holds/:id` | patron | Shows your holds, earliest first. Staff see everyone's |
| `PATCH /holds/:id` | patron | Sets `is_frozen` or `pickup_branch_id` on your waiting hold. One that's in transit takes just a `pickup_branch_id`, and its copy then goes there, or you get 409 `local_only` if that can't leave its home. Any other change gets 409 `not_waiting` |
| `DELETE /holds/:id` | patron | Cancels your hold |
| `POST /check-ins` | desk | Takes `barcode` and `branch_id`. Answers with an `action` (`set_aside`, `send` or `reshelve`), the `branch_id` where the copy ends up, and its `hold` if it has one |
| `POST /check-outs` | desk | Lends a copy, from `barcode`, `branch_id` and `card_id`, unless it's due to someone else. A shelved copy is also lent if it isn't earmarked for another card's hold. Answers with the `hold` that was collected, if any. Any other open hold that the borrower has on the title is canceled, and shown as `canceled_hold` |
| `POST /losses` | desk | Marks the copy with this `barcode` as lost until it's next scanned. Its hold goes back to its place in line |
| `POST /skips` | desk | Keeps the shelved copy with this `barcode` from being earmarked for 72 hours, or until it's checked in, lent or lost. Any other copy gets 409 `not_shelved` |
| `GET /branches/:id/pull-list` | desk | Lists the copies to fetch and check in: shelved ones that are earmarked for a hold that its card has room for, each with that `hold_id`, and set-aside ones whose hold has ended |
| `GET /branches/:id/demand` | desk | Ranks titles by the holds waiting at the branch per copy able to serve it. Those with no such copy come first, with a null `holds_per_copy` |
| `GET /branches/:id/late-transits?days=` | desk | Lists the copies in transit to the branch that were sent at least `days` times 24 hours ago (0 to 365, or 5 if left out), oldest first. Each has its `sent_at`, `sent_from_branch_id` and any `hold_id`, and in `sent_to_branch_id` the branch that its latest `send` named |
| `GET /copies?title_id=`, `GET /accounts` | desk | Lists them |
| `POST /branches`, `POST /titles` | admin | Adds one, from its `name` |
| `PATCH /branches/:id` | admin | Sets `is_pulling`. While that's false, the branch is closed: its copies aren't earmarked, and its ready holds don't expire. Reopening moves their `collect_by` |
| `POST /copies` | admin | Adds one, from `barcode`, `title_id`, `home_branch_id` and, optionally, `is_local_only` |
| `POST /accounts` | admin | Adds one, from `name` and `role` |
| `POST /accounts/:id/token` | admin | Issues a `token`, which ends the last one that was issued. Account 1 gets none, but 409 `uses_admin_token` |
| `PUT /cards/:id` | admin | Gives the account with this id a card, or changes its `cap` and, optionally, its `hold_limit`. That's 50 on a new card unless it's given |
| `GET /healthz` | anyone | Says whether the server is up |

A hold's `status` goes from `waiting`, by `in_transit` if need be, to `ready`, and ends as `collected`, `canceled` or `expired`. A list has up to 100 `items`, and a `next` to pass as `?after=` if there are more. A write that repeats an `Idempotency-Key` header within a day gets its first reply, apart from issuing a token. One that was refused saved nothing, so it runs again under the same key. A refusal is JSON with an `error`, and often a `code`.

## Limits in a large library

These times were measured on four cores, and the large libraries had up to 500,000 copies and 200,000 holds.

- **Check-ins slow down as lines get longer.** Sixteen desks that never paused made about 1,050 check-ins a second when lines were short, but only about 60 with lines of 1,000 holds. With a line of 15,000, a few got 503. That matters for a sorting machine or a batch, since desks that each scanned once a second waited at most 0.14 s.
- **A single scan usually takes a few milliseconds.** A check-in that passes over 50,000 holds takes up to 1 s, and a check-out of a title with 200,000 copies takes 1.3 s.
- **A branch's whole pull list takes under three seconds** if titles have about five copies, cards have a few holds, and the branch has about a twentieth of the library. Larger branches, and libraries with more copies a title or holds a card, took up to 14 s. No page took over 0.4 s.
- **The demand report takes about 0.4 s for one page.** A branch's whole report of 8,200 rows took 8 to 11 s.
- **Reopening a branch can hold up its desks.** With 10,000 ready holds, it took up to 1.3 s.
- **Analyze the tables after an import.** Until Postgres has analyzed `hold`, check-ins can run at a quarter of their usual rate, and pull lists are slower too.

## What is proved and what is tested

The proofs cover what's decided, going by the holds and copies that were found. Finding the right ones, putting them in order, passing them to the code that decides, and saving its answer are only tested, though the database checks much of that too.

### Proved

These are proved of a title's line, in src/queue.stet and src/holds.stet:
- The earliest eligible hold gets the copy, and nobody gets it only if no hold is eligible. A frozen hold or a card at its cap is never chosen.
- A copy goes to its hold's pickup branch, or home if it has no hold. It's sent only if it isn't there yet. A local-only copy that has no hold yet goes home, whoever is waiting.
- A check-in makes a hold ready just when it's at the pickup branch. Its deadline is then 7 days away, and scanning the copy there again doesn't move that. Stopping those days while the branch is closed is only tested.
- A hold keeps its place, card, title and pickup branch when it's filled, collected or canceled, or goes back in line because its copy is lost. It's left with a deadline only if it's ready. Expiring a hold and changing its pickup branch aren't proved.

These are proved of a title's earmarks, in src/earmarks.stet:
- A hold earmarks at most one copy, and only one that it's eligible for. No copy is earmarked twice.
- A hold has an earmark whenever it's eligible for an available copy that no earlier hold has earmarked. It gets a local-only one at its pickup branch, or else another there, or else any. Ties go to the first. Which copies are available, and that set-aside ones come first, is only tested.

These are proved of the desks' answers, in src/desk.stet and src/loans.stet:
- A check-in's answer is for the scanned copy's hold. It says to set the copy aside just when it shows that hold as ready. It never says to reshelve a copy that has a hold.
- A copy isn't lent if it's already on loan, or if it's local-only and away from home.
- Nobody borrows a copy that's due to another card, which means that a check-in would give it to that card's hold. The one exception is a spare copy: one that's shelved and, counting it as available, isn't earmarked for another card. Earmarks don't stop whoever is first in line for the copy.
- The lending rule refuses a loan only for one of those three reasons, and the one that it gives is true. That every other valid check-out succeeds is only tested.
- A check-out shows a `hold` only if it's the borrower's, and shows it as collected, with that copy. When a spare copy collects a hold, the server checks on every call that the hold is the borrower's.
- A check-out that collects no hold looks for the borrower's open hold on that title. It shows a `canceled_hold` just if it found one, and shows that one as canceled. That no open hold is left in the database is only tested.

It's proved of every route, in src/main.stet, that nothing is written until the caller's token has been checked again. That the check refuses a replaced token is only tested.

### Checked by the database

The database refuses any commit that breaks one of these rules, whichever route or job writes. They're all in src/database.stet.
- A hold is filled only if it's eligible and no earlier eligible hold is waiting. A copy is reshelved, sent home or lent to a walk-in only if no eligible hold is waiting.
- The one exception is a loan from the shelf, which may pass eligible holds if each of them has earmarked another copy. The database works out those earmarks for itself, after any hold that the loan canceled has ended. If the loan collects a hold, it looks only at the holds ahead of that one, so only the server protects a later hold's earmark.
- A hold has one copy and a copy one hold. That copy is set aside at the hold's pickup branch if the hold is ready, and otherwise on its way there.
- A local-only copy is never recorded anywhere but at home, or assigned to a hold that's picked up elsewhere.
- A hold starts by waiting, keeps its place, isn't deleted while it's open, and stays ended. It gives its copy back only if that's lost, is collected only if that's lent, and expires only if it was ready and its branch is open.
- No new hold takes a card over its hold limit, even in an import.
- Account 1 has no stored token.

The checks on the line, and on giving back or collecting a copy, rely on every writer using serializable transactions, as the server does.

### Only tested

Everything else is only tested. That includes sign-in and roles, keeping patrons apart, the order in which holds are saved, expiry, changes to a hold, skips, closed branches, the three lists for staff, upgrades, the steps for shutting someone out, and that a valid request is accepted.

The tests compare the server with a plain model on generated steps, force pairs of requests to overlap, crash a check-in partway through, and race desks across two real servers. They also send each of the database's checks above a write that it has to refuse. `stet prove` runs the proofs, `stet test --scripts` runs the tests, and `slow/run` tries large libraries.
