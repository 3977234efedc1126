// The tables as they are today, and the rules that the database itself keeps, whichever route or
// job writes. Each is here once, and each is in force.
//
// The server doesn't run this file. It gets here by the steps in migrations.stet, and a test in
// database.tests fails unless the two make the same database.
part migrations

import sql
import server/db
import server/db_rules
import server/idempotency_sql
import server/jobs_sql

pub const schema: List<db.Step> = [
  idempotency_sql.create_table,
  jobs_sql.create_calls_table,
  db.step("accounts_and_cards", accounts_and_cards),
  db.step("catalog", catalog_tables),
  db.step("holds", hold_table),

  // Otherwise a hold could be added already filled, and miss the rules on filling one.
  db_rules.on_insert("new_hold_waits", "hold", "new.status = 'waiting'"),
  // This looks only at new holds, since a limit may be lowered past what a card already has.
  db_rules.on_insert(
    "card_stays_within_hold_limit",
    "hold",
    """
      (select hold_limit from card where card.id = new.card_id) >= (
        select count(*) from hold other
        where other.card_id = new.card_id and other.status in ('waiting', 'in_transit', 'ready'))
      """,
  ),
  db_rules.on_update(
    "hold_keeps_its_place",
    "hold",
    "new.id = old.id and new.card_id = old.card_id and new.title_id = old.title_id",
  ),
  db_rules.on_update(
    "hold_is_filled_once",
    "hold",
    """
      old.status in ('waiting', 'in_transit', 'ready')
        and (old.copy_id is null or new.copy_id is null or new.copy_id = old.copy_id)
      """,
  ),
  // This looks only at new assignments, since a cap may be lowered past what a card already has.
  db_rules.on_update(
    "card_stays_within_cap",
    "hold",
    """
      old.status <> 'waiting' or new.status not in ('in_transit', 'ready')
        or (select cap from card where card.id = new.card_id) >= (
          select count(*) from hold other
          where other.card_id = new.card_id and other.status in ('in_transit', 'ready'))
      """,
  ),
  // With `local_copy_stays_home`, this also keeps a local-only copy from a hold that's picked up
  // away from its home.
  db_rules.always(
    "assigned_copy_is_with_its_hold",
    "hold",
    """
      hold.status not in ('in_transit', 'ready') or exists (
        select 1 from copy
        where copy.id = hold.copy_id and copy.branch_id = hold.pickup_branch_id
          and copy.status = case hold.status when 'ready' then 'set_aside' else 'in_transit' end)
      """,
  ),
  db_rules.on_update(
    "only_ready_hold_expires",
    "hold",
    "new.status <> 'expired' or old.status = 'ready'",
  ),
  db_rules.on_delete(
    "open_hold_is_kept",
    "hold",
    "old.status in ('collected', 'canceled', 'expired')",
  ),

  db.step("is_eligible", is_eligible),
  db.step("verify_filled_hold", verify_filled_hold),
  db.step("verify_free_copy", verify_free_copy),
  db.step("verify_shelf_loan", verify_shelf_loan),
  db.step("verify_released_copy", verify_released_copy),
  db.step("verify_expiry", verify_expiry),

  db.step("note_shelf_loan", note_shelf_loan),
  db.step("time_transit", time_transit),
  db.step("schedule_expiry", schedule_expiry),
  db.step("time_closing", time_closing),
]

// ## Tables

// The migrations add account 1, which only ADMIN_TOKEN signs in.
const accounts_and_cards: Sql = """
  create table account (
    id bigserial primary key,
    name text not null,
    role text not null check (role in ('patron', 'desk', 'admin')),
    token_hash bytea unique,
    constraint first_admin_has_no_token check (id <> 1 or token_hash is null));

  create table card (
    id bigint primary key references account,
    cap bigint not null check (cap >= 0),
    hold_limit bigint not null default 50 check (hold_limit >= 0))
  """

// `skipped_until` only matters while the copy is shelved. The triggers at the end of this file keep
// `closed_at`, `was_shelved` and the three columns of a sending.
const catalog_tables: Sql = """
  create table branch (
    id bigserial primary key,
    name text not null unique,
    is_pulling boolean not null default true,
    closed_at timestamptz);

  create table title (id bigserial primary key, name text not null);

  create table copy (
    id bigserial primary key,
    barcode text not null unique,
    title_id bigint not null references title,
    home_branch_id bigint not null references branch,
    is_local_only boolean not null,
    status text not null
      check (status in ('shelved', 'in_transit', 'set_aside', 'on_loan', 'lost')),
    branch_id bigint not null references branch,
    skipped_until timestamptz,
    was_shelved boolean not null default false,
    sent_at timestamptz,
    sent_from_branch_id bigint references branch,
    sent_to_branch_id bigint references branch,
    constraint copy_by_title unique (title_id, id),
    constraint local_copy_stays_home check (not is_local_only or branch_id = home_branch_id));

  create index copy_on_shelf on copy (branch_id, id) where status in ('shelved', 'set_aside');
  create index copy_in_transit on copy (branch_id, sent_at, id) where status = 'in_transit'
  """

// `placed_at` isn't `now()`, which is when the transaction began, before the hold had its place in
// line. `line_at_branch` has a branch's holds in order, and also serves the demand report.
const hold_table: Sql = """
  create table hold (
    id bigserial primary key,
    card_id bigint not null references card,
    title_id bigint not null references title,
    pickup_branch_id bigint not null references branch,
    status text not null default 'waiting' check (status in
      ('waiting', 'in_transit', 'ready', 'collected', 'canceled', 'expired')),
    is_frozen boolean not null default false,
    copy_id bigint,
    placed_at timestamptz not null default clock_timestamp(),
    collect_by timestamptz,
    expires_at timestamptz,
    constraint copy_is_of_title foreign key (title_id, copy_id) references copy (title_id, id),
    constraint frozen_hold_waits check (not is_frozen or status = 'waiting'),
    constraint filled_hold_has_copy
      check (status = 'canceled' or (status = 'waiting') = (copy_id is null)),
    constraint only_ready_hold_has_deadline check ((status = 'ready') = (collect_by is not null)));

  create unique index one_open_hold on hold (card_id, title_id)
    where status in ('waiting', 'in_transit', 'ready');
  create unique index one_hold_per_copy on hold (copy_id) where status in ('in_transit', 'ready');

  create index hold_by_card on hold (card_id, id);
  create index hold_by_title on hold (title_id, id);
  create index hold_by_copy on hold (copy_id) where copy_id is not null;
  create index hold_by_expiry on hold (expires_at, id) where expires_at is not null;
  create index hold_line on hold (title_id, id) where status = 'waiting';
  create index line_at_branch on hold (pickup_branch_id, title_id, id)
    where status = 'waiting' and not is_frozen;
  create index assigned_by_card on hold (card_id) where status in ('in_transit', 'ready')
  """

// ## Checks at each commit
//
// These are a second opinion on queue.stet, on earmarks.stet and on the statements that feed them,
// so they share nothing with those.
//
// They're plain triggers, because server/db_rules can't tie the cards of earlier holds to the row
// that changed, and so would have every check-in in the library take turns. They rely on
// serializable transactions instead, as the handlers do. They raise db_rules' code, so that a
// request gets 500 and the log names the rule. Postgres runs triggers in order of name, which puts
// these after db_rules' own.

// Whether a hold may have a copy, going by its card's other holds.
const is_eligible: Sql = """
  create function is_eligible(asking hold, item copy) returns boolean language plpgsql stable as $$
  begin
    if asking.is_frozen or (item.is_local_only and asking.pickup_branch_id <> item.home_branch_id)
    then
      return false;
    end if;
    return (select cap from card where card.id = asking.card_id) > (
      select count(*) from hold
      where card_id = asking.card_id and id <> asking.id and status in ('in_transit', 'ready'));
  end $$
  """

// A hold gets a copy only if it's eligible, and no earlier eligible hold is waiting. For a loan
// from the shelf, the second half is left to `verify_shelf_loan`.
const verify_filled_hold: Sql = """
  create function verify_filled_hold() returns trigger language plpgsql as $$
  declare
    item copy := (select copy from copy where id = new.copy_id);
  begin
    if old.is_frozen or not is_eligible(new, item) then
      raise sqlstate '23R01' using constraint = 'filled_hold_was_eligible';
    end if;
    if new.status = 'collected' and item.status = 'on_loan' and item.was_shelved then
      if (select xmin from copy where id = item.id) = new.xmin then
        return null;
      end if;
    end if;
    if exists (
      select 1 from hold
      where title_id = new.title_id and status = 'waiting' and id < new.id
        and not is_frozen and is_eligible(hold, item))
    then
      raise sqlstate '23R01' using constraint = 'filled_hold_was_first';
    end if;
    return null;
  end $$;

  create constraint trigger verify_filled_hold after update on hold initially deferred
    for each row when (old.copy_id is null and new.copy_id is not null)
    execute function verify_filled_hold()
  """

// A copy is left free, which is to say with no hold, only if no eligible hold is waiting. That
// covers a check-in that leaves it where it was, but not a loan from the shelf. Rows with the same
// `xmin` were written together, so such a hold was collected by this loan.
const verify_free_copy: Sql = """
  create function verify_free_copy() returns trigger language plpgsql as $$
  begin
    if not exists (
      select 1 from hold
      where copy_id = new.id
        and (status in ('in_transit', 'ready') or (status = 'collected' and xmin = new.xmin)))
      and exists (
        select 1 from hold
        where title_id = new.title_id and status = 'waiting'
          and not is_frozen and is_eligible(hold, new))
    then
      raise sqlstate '23R01' using constraint = 'free_copy_is_unwanted';
    end if;
    return null;
  end $$;

  create constraint trigger verify_free_copy after update of status, branch_id on copy
    initially deferred for each row
    when (new.status <> 'lost' and not (old.status = 'shelved' and new.status = 'on_loan'))
    execute function verify_free_copy()
  """

// A loan from the shelf may pass eligible holds, if each has earmarked another copy.
const verify_shelf_loan: Sql = """
  create function verify_shelf_loan() returns trigger language plpgsql as $$
  declare
    collected_id bigint := (
      select id from hold where copy_id = new.id and status = 'collected' and xmin = new.xmin);
    passed_holds cursor for
      select pickup_branch_id from hold
      where title_id between old.title_id and old.title_id and status = 'waiting'
        and (collected_id is null or id < collected_id) and not is_frozen and is_eligible(hold, old)
      order by title_id, id;

    -- The copies that aren't earmarked yet, and their branches. Local-only ones come last, and have
    -- their branch negated. So a hold that finds none at its own branch can have the first.
    copy_ids bigint[];
    places bigint[];
    best integer;
  begin
    for passed in passed_holds loop
      -- A loan that passes nobody reads no other copy, so it can't conflict with their loans.
      if copy_ids is null then
        select array_agg(id order by is_local_only, status = 'shelved', id),
          array_agg(case when is_local_only then -branch_id else branch_id end
            order by is_local_only, status = 'shelved', id)
        into copy_ids, places
        from (
          select id, branch_id, is_local_only, status from copy
          where title_id = old.title_id and id <> old.id
            and case status
              when 'shelved' then (skipped_until > now()) is not true
              when 'set_aside' then (select count(*) from hold
                where copy_id = copy.id and hold.status in ('in_transit', 'ready')) = 0
              else false end
            and (select is_pulling from branch where branch.id = copy.branch_id)
          union all select old.id, old.branch_id, old.is_local_only, old.status) available;
      end if;

      best := coalesce(
        array_position(places, -passed.pickup_branch_id),
        array_position(places, passed.pickup_branch_id),
        1);
      if copy_ids[best] = old.id then
        raise sqlstate '23R01' using constraint =
          case when collected_id is null then 'free_copy_is_unwanted' else 'filled_hold_was_first' end;
      end if;
      copy_ids := copy_ids[:best - 1] || copy_ids[best + 1:];
      places := places[:best - 1] || places[best + 1:];
    end loop;
    return null;
  end $$;

  create constraint trigger verify_shelf_loan after update of status on copy initially deferred
    for each row when (old.status = 'shelved' and new.status = 'on_loan')
    execute function verify_shelf_loan()
  """

// A hold gives its copy back only if that's lost, and is collected only if that's lent.
const verify_released_copy: Sql = """
  create function verify_released_copy() returns trigger language plpgsql as $$
  declare
    copy_status text := (select status from copy where id = coalesce(new.copy_id, old.copy_id));
  begin
    if new.status = 'collected' and copy_status <> 'on_loan' then
      raise sqlstate '23R01' using constraint = 'collected_copy_is_on_loan';
    elsif new.status <> 'collected' and copy_status <> 'lost' then
      raise sqlstate '23R01' using constraint = 'only_lost_copy_is_taken_back';
    end if;
    return null;
  end $$;

  create constraint trigger verify_released_copy after update on hold initially deferred
    for each row when (new.status = 'collected' or (old.copy_id is not null and new.copy_id is null))
    execute function verify_released_copy()
  """

// A hold doesn't expire while its patron can't get in.
const verify_expiry: Sql = """
  create function verify_expiry() returns trigger language plpgsql as $$
  begin
    if not (select is_pulling from branch where id = new.pickup_branch_id) then
      raise sqlstate '23R01' using constraint = 'hold_expires_at_open_branch';
    end if;
    return null;
  end $$;

  create constraint trigger verify_expiry after update on hold initially deferred
    for each row when (new.status = 'expired') execute function verify_expiry()
  """

// ## Columns that the database keeps up, whoever writes

// `verify_filled_hold` can't see the copy's old row. So a copy on loan says whether it was shelved
// just before it was last written.
const note_shelf_loan: Sql = """
  create function note_shelf_loan() returns trigger language plpgsql as $$
  begin
    new.was_shelved := old.status = 'shelved';
    return new;
  end $$;

  create trigger note_shelf_loan before update on copy for each row
    when (new.status = 'on_loan') execute function note_shelf_loan()
  """

// A copy has a `sent_at` just while it's in transit. So one that an import or an older build sends
// can't be missing from the late list. Its `branch_id` follows a change of pickup, and
// `sent_to_branch_id` doesn't.
const time_transit: Sql = """
  create function time_transit() returns trigger language plpgsql as $$
  begin
    if new.status = 'in_transit' then
      new.sent_at := coalesce(new.sent_at, now());
    else
      new.sent_at := null;
      new.sent_from_branch_id := null;
      new.sent_to_branch_id := null;
    end if;
    return new;
  end $$;

  create trigger time_transit before insert or update on copy for each row
    when (new.status = 'in_transit' or new.sent_at is not null) execute function time_transit()
  """

// The expiry job goes by `expires_at`, so that it can put off a hold at a closed branch and leave
// its `collect_by` alone. Any write of `collect_by` sets it again.
const schedule_expiry: Sql = """
  create function schedule_expiry() returns trigger language plpgsql as $$
  begin
    new.expires_at := new.collect_by;
    return new;
  end $$;

  create trigger schedule_expiry before update of collect_by on hold
    for each row execute function schedule_expiry()
  """

// A branch has a `closed_at` just while it isn't pulling, and reopening it moves its deadlines. So
// no hold that the expiry job has put off can be forgotten.
//
// A copy that was set aside after the closing has over a week from then, so `least` gives it just
// seven days. They're added in UTC, where every day has 24 hours.
const time_closing: Sql = """
  create function time_closing() returns trigger language plpgsql set timezone = 'UTC' as $$
  begin
    if new.is_pulling then
      update hold set collect_by = now() + least(collect_by - new.closed_at, interval '7 days')
      where pickup_branch_id = new.id and status = 'ready';
      new.closed_at := null;
    else
      new.closed_at := coalesce(new.closed_at, now());
    end if;
    return new;
  end $$;

  create trigger time_closing before insert or update on branch for each row
    when (not new.is_pulling or new.closed_at is not null) execute function time_closing()
  """
