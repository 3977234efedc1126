// The history of the database, which is what the server runs. Some of what it defines has since
// been replaced, so read database.stet for the tables and rules as they are today.
part of database

// Each of these three lists is the steps that an older build had. Tests upgrade from them.
pub const before_hold_limits: List<db.Step> = [
  // Another app has another id, so neither starts on the other's database.
  db.app_id("40e48d780490d563"),
  idempotency_sql.create_table,
  db.step(
    "create_account",
    """
      create table account (
        id bigserial primary key,
        name text not null,
        role text not null check (role in ('patron', 'desk', 'admin')),
        token_hash bytea unique);
      insert into account (name, role) values ('admin', 'admin')
      """,
  ),
  db.step(
    "create_catalog",
    """
      create table branch (id bigserial primary key, name text not null unique);
      create table title (id bigserial primary key, name text not null);
      create table copy (
        id bigserial primary key,
        barcode text not null unique,
        title_id bigint not null references title,
        home_branch_id bigint not null references branch,
        is_local_only boolean not null,
        status text not null
          check (status in ('shelved', 'in_transit', 'set_aside', 'on_loan', 'lost')),
        branch_id bigint not null references branch,
        constraint copy_by_title unique (title_id, id),
        constraint local_copy_stays_home check (not is_local_only or branch_id = home_branch_id))
      """,
  ),
  db.step(
    "create_card",
    """
      create table card (
        id bigint primary key references account,
        cap bigint not null check (cap >= 0))
      """,
  ),
  db.step(
    "create_hold",
    """
      create table hold (
        id bigserial primary key,
        card_id bigint not null references card,
        title_id bigint not null references title,
        pickup_branch_id bigint not null references branch,
        status text not null default 'waiting' check (status in
          ('waiting', 'in_transit', 'ready', 'collected', 'canceled', 'expired')),
        is_frozen boolean not null default false,
        copy_id bigint,
        placed_at timestamptz not null default now(),
        collect_by timestamptz,
        constraint copy_is_of_title foreign key (title_id, copy_id) references copy (title_id, id),
        constraint frozen_hold_waits check (not is_frozen or status = 'waiting'),
        constraint filled_hold_has_copy
          check (status = 'canceled' or (status = 'waiting') = (copy_id is null)));
      create unique index one_open_hold on hold (card_id, title_id)
        where status in ('waiting', 'in_transit', 'ready');
      create index hold_by_card on hold (card_id, id);
      create index hold_by_title on hold (title_id, id)
      """,
  ),
  db.step(
    "index_lines_and_assigned_holds",
    """
      create index hold_line on hold (title_id, id) where status = 'waiting';
      create index assigned_by_card on hold (card_id) where status in ('in_transit', 'ready');
      create unique index one_hold_per_copy on hold (copy_id)
        where status in ('in_transit', 'ready')
      """,
  ),
  db_rules.on_update(
    "hold_keeps_its_place",
    "hold",
    "new.id = old.id and new.card_id = old.card_id and new.title_id = old.title_id",
  ),
  db_rules.on_update(
    "hold_is_filled_once",
    "hold",
    """
      old.status in ('waiting', 'in_transit', 'ready')
        and (old.copy_id is null or new.copy_id is null or new.copy_id = old.copy_id)
      """,
  ),
  db_rules.on_update(
    "card_stays_within_cap",
    "hold",
    """
      old.status <> 'waiting' or new.status not in ('in_transit', 'ready')
        or (select cap from card where card.id = new.card_id) >= (
          select count(*) from hold other
          where other.card_id = new.card_id and other.status in ('in_transit', 'ready'))
      """,
  ),
  jobs_sql.create_calls_table,
  db.step(
    "index_pickup_deadlines",
    """
      alter table hold add constraint only_ready_hold_has_deadline
        check ((status = 'ready') = (collect_by is not null));
      create index hold_by_deadline on hold (collect_by, id) where collect_by is not null
      """,
  ),
  db.step(
    "index_shelves",
    "create index copy_on_shelf on copy (branch_id, id) where status in ('shelved', 'set_aside')",
  ),
  db.step(
    "index_demand",
    """
      create index waiting_at_branch on hold (pickup_branch_id, title_id)
        where status = 'waiting' and not is_frozen
      """,
  ),
  db.step(
    "index_holds_by_copy",
    "create index concurrently if not exists hold_by_copy on hold (copy_id) where copy_id is not null",
  ),
  db_rules.always(
    "assigned_copy_is_with_its_hold",
    "hold",
    """
      hold.status not in ('in_transit', 'ready') or exists (
        select 1 from copy
        where copy.id = hold.copy_id and copy.branch_id = hold.pickup_branch_id
          and copy.status = case hold.status when 'ready' then 'set_aside' else 'in_transit' end)
      """,
  ),
  db.step("keep_the_line", keep_the_line),
  db_rules.on_insert("new_hold_waits", "hold", "new.status = 'waiting'"),
  db_rules.on_delete(
    "open_hold_is_kept",
    "hold",
    "old.status in ('collected', 'canceled', 'expired')",
  ),
  db_rules.on_update(
    "only_ready_hold_expires",
    "hold",
    "new.status <> 'expired' or old.status = 'ready'",
  ),
  db.step("account_for_copies", account_for_copies),
  db.step(
    "time_holds_as_they_join_the_line",
    "alter table hold alter column placed_at set default clock_timestamp()",
  ),
  // `lend_spare_copies` replaced this trigger again.
  db.step(
    "verify_unmoved_copies",
    """
      drop trigger verify_free_copy on copy;
      create constraint trigger verify_free_copy after update of status, branch_id on copy
        initially deferred for each row when (new.status <> 'lost')
        execute function verify_free_copy()
      """,
  ),
]

pub const before_earmarks: List<db.Step> = before_hold_limits + [
  db.step(
    "end_first_admins_token",
    """
      update account set token_hash = null where id = 1;
      alter table account add constraint first_admin_has_no_token
        check (id <> 1 or token_hash is null)
      """,
  ),
  db.step(
    "add_hold_limit",
    "alter table card add column hold_limit bigint not null default 50 check (hold_limit >= 0)",
  ),
  db_rules.on_insert(
    "card_stays_within_hold_limit",
    "hold",
    """
      (select hold_limit from card where card.id = new.card_id) >= (
        select count(*) from hold other
        where other.card_id = new.card_id and other.status in ('waiting', 'in_transit', 'ready'))
      """,
  ),
  db.step("record_sendings", record_sendings),
  db.step(
    "index_transits",
    """
      create index concurrently if not exists copy_in_transit on copy (branch_id, sent_at, id)
        where status = 'in_transit'
      """,
  ),
]

pub const before_closings: List<db.Step> = before_earmarks + [
  db.step(
    "index_lines_by_branch",
    """
      create index concurrently if not exists line_at_branch
        on hold (pickup_branch_id, title_id, id) where status = 'waiting' and not is_frozen
      """,
  ),
  db.step("drop_demand_index", "drop index concurrently if exists waiting_at_branch"),
  db.step("add_skips", "alter table copy add column skipped_until timestamptz"),
  db.step(
    "add_is_pulling",
    "alter table branch add column is_pulling boolean not null default true",
  ),
  db.step("lend_spare_copies", lend_spare_copies),
]

pub type Migrations {}

// At startup the server runs any of these that it hasn't run before. To change a table, add a step
// at the end, and never edit one that has run. Then make the same change in database.stet.
pub Migrations is db.Schema {
  steps = before_closings + [
    db.step("verify_expiries", verify_expiries),
    db.step("add_expires_at", add_expires_at),
    db.step(
      "fill_expires_at",
      """
        update hold set expires_at = collect_by
        where id in (select id from hold where collect_by is not null and expires_at is null limit 1000)
        """,
    ).repeat_until_done(),
    db.step(
      "index_expiries",
      """
        create index concurrently if not exists hold_by_expiry on hold (expires_at, id)
          where expires_at is not null
        """,
    ),
    db.step("drop_deadline_index", "drop index concurrently if exists hold_by_deadline"),
    db.step("record_closings", record_closings),
    db.step("earmark_set_aside_copies", earmark_set_aside_copies),
    db.step("record_destinations", record_destinations),
  ]
}

// `lend_spare_copies` replaced the function `verify_filled_hold` and the trigger
// `verify_free_copy`.
const keep_the_line: Sql = """
  create function is_eligible(asking hold, item copy) returns boolean language plpgsql stable as $$
  begin
    if asking.is_frozen or (item.is_local_only and asking.pickup_branch_id <> item.home_branch_id)
    then
      return false;
    end if;
    return (select cap from card where card.id = asking.card_id) > (
      select count(*) from hold
      where card_id = asking.card_id and id <> asking.id and status in ('in_transit', 'ready'));
  end $$;

  create function verify_filled_hold() returns trigger language plpgsql as $$
  declare
    item copy := (select copy from copy where id = new.copy_id);
  begin
    if old.is_frozen or not is_eligible(new, item) then
      raise sqlstate '23R01' using constraint = 'filled_hold_was_eligible';
    elsif exists (
      select 1 from hold
      where title_id = new.title_id and status = 'waiting' and id < new.id
        and not is_frozen and is_eligible(hold, item))
    then
      raise sqlstate '23R01' using constraint = 'filled_hold_was_first';
    end if;
    return null;
  end $$;

  create constraint trigger verify_filled_hold after update on hold initially deferred
    for each row when (old.copy_id is null and new.copy_id is not null)
    execute function verify_filled_hold();

  -- Rows with the same xmin were written together, so that hold was collected by this loan.
  create function verify_free_copy() returns trigger language plpgsql as $$
  begin
    if not exists (
      select 1 from hold
      where copy_id = new.id
        and (status in ('in_transit', 'ready') or (status = 'collected' and xmin = new.xmin)))
      and exists (
        select 1 from hold
        where title_id = new.title_id and status = 'waiting'
          and not is_frozen and is_eligible(hold, new))
    then
      raise sqlstate '23R01' using constraint = 'free_copy_is_unwanted';
    end if;
    return null;
  end $$;

  create constraint trigger verify_free_copy after update on copy initially deferred
    for each row
    when (new.status <> 'lost' and (new.status, new.branch_id) <> (old.status, old.branch_id))
    execute function verify_free_copy()
  """

const account_for_copies: Sql = """
  create function verify_released_copy() returns trigger language plpgsql as $$
  declare
    copy_status text := (select status from copy where id = coalesce(new.copy_id, old.copy_id));
  begin
    if new.status = 'collected' and copy_status <> 'on_loan' then
      raise sqlstate '23R01' using constraint = 'collected_copy_is_on_loan';
    elsif new.status <> 'collected' and copy_status <> 'lost' then
      raise sqlstate '23R01' using constraint = 'only_lost_copy_is_taken_back';
    end if;
    return null;
  end $$;

  create constraint trigger verify_released_copy after update on hold initially deferred
    for each row when (new.status = 'collected' or (old.copy_id is not null and new.copy_id is null))
    execute function verify_released_copy()
  """

// `record_destinations` replaced the function `time_transit`.
const record_sendings: Sql = """
  alter table copy
    add column sent_at timestamptz,
    add column sent_from_branch_id bigint references branch;

  create function time_transit() returns trigger language plpgsql as $$
  begin
    if new.status = 'in_transit' then
      new.sent_at := coalesce(new.sent_at, now());
    else
      new.sent_at := null;
      new.sent_from_branch_id := null;
    end if;
    return new;
  end $$;

  create trigger time_transit before insert or update on copy for each row
    when (new.status = 'in_transit' or new.sent_at is not null) execute function time_transit();

  update copy set sent_at = now() where status = 'in_transit'
  """

// `earmark_set_aside_copies` replaced the function `verify_shelf_loan`.
const lend_spare_copies: Sql = """
  create function verify_shelf_loan() returns trigger language plpgsql as $$
  declare
    collected_id bigint := (
      select id from hold where copy_id = new.id and status = 'collected' and xmin = new.xmin);
    passed_holds cursor for
      select pickup_branch_id from hold
      where title_id between old.title_id and old.title_id and status = 'waiting'
        and (collected_id is null or id < collected_id) and not is_frozen and is_eligible(hold, old)
      order by title_id, id;

    -- The copies that aren't earmarked yet, and their branches. Local-only ones come last, and have
    -- their branch negated. So a hold that finds none at its own branch can have the first.
    copy_ids bigint[];
    places bigint[];
    best integer;
  begin
    for passed in passed_holds loop
      -- A loan that passes nobody reads no other copy, so it can't conflict with their loans.
      if copy_ids is null then
        select array_agg(id order by is_local_only, id),
          array_agg(case when is_local_only then -branch_id else branch_id end
            order by is_local_only, id)
        into copy_ids, places
        from (
          select id, branch_id, is_local_only from copy
          where title_id = old.title_id and id <> old.id and status = 'shelved'
            and (skipped_until > now()) is not true
            and (select is_pulling from branch where branch.id = copy.branch_id)
          union all select old.id, old.branch_id, old.is_local_only) available;
      end if;

      best := coalesce(
        array_position(places, -passed.pickup_branch_id),
        array_position(places, passed.pickup_branch_id),
        1);
      if copy_ids[best] = old.id then
        raise sqlstate '23R01' using constraint =
          case when collected_id is null then 'free_copy_is_unwanted' else 'filled_hold_was_first' end;
      end if;
      copy_ids := copy_ids[:best - 1] || copy_ids[best + 1:];
      places := places[:best - 1] || places[best + 1:];
    end loop;
    return null;
  end $$;

  create constraint trigger verify_shelf_loan after update of status on copy initially deferred
    for each row when (old.status = 'shelved' and new.status = 'on_loan')
    execute function verify_shelf_loan();

  -- The two older checks leave just those loans to that one.
  drop trigger verify_free_copy on copy;
  create constraint trigger verify_free_copy after update of status, branch_id on copy
    initially deferred for each row
    when (new.status <> 'lost' and not (old.status = 'shelved' and new.status = 'on_loan'))
    execute function verify_free_copy();

  -- A hold's trigger can't see the copy's old row. So a copy on loan says whether it was shelved
  -- just before it was last written.
  alter table copy add column was_shelved boolean not null default false;

  create function note_shelf_loan() returns trigger language plpgsql as $$
  begin
    new.was_shelved := old.status = 'shelved';
    return new;
  end $$;

  create trigger note_shelf_loan before update on copy for each row
    when (new.status = 'on_loan') execute function note_shelf_loan();

  create or replace function verify_filled_hold() returns trigger language plpgsql as $$
  declare
    item copy := (select copy from copy where id = new.copy_id);
  begin
    if old.is_frozen or not is_eligible(new, item) then
      raise sqlstate '23R01' using constraint = 'filled_hold_was_eligible';
    end if;
    if new.status = 'collected' and item.status = 'on_loan' and item.was_shelved then
      if (select xmin from copy where id = item.id) = new.xmin then
        return null;
      end if;
    end if;
    if exists (
      select 1 from hold
      where title_id = new.title_id and status = 'waiting' and id < new.id
        and not is_frozen and is_eligible(hold, item))
    then
      raise sqlstate '23R01' using constraint = 'filled_hold_was_first';
    end if;
    return null;
  end $$
  """

const verify_expiries: Sql = """
  create function verify_expiry() returns trigger language plpgsql as $$
  begin
    if not (select is_pulling from branch where id = new.pickup_branch_id) then
      raise sqlstate '23R01' using constraint = 'hold_expires_at_open_branch';
    end if;
    return null;
  end $$;

  create constraint trigger verify_expiry after update on hold initially deferred
    for each row when (new.status = 'expired') execute function verify_expiry()
  """

const add_expires_at: Sql = """
  alter table hold add column expires_at timestamptz;

  create function schedule_expiry() returns trigger language plpgsql as $$
  begin
    new.expires_at := new.collect_by;
    return new;
  end $$;

  create trigger schedule_expiry before update of collect_by on hold
    for each row execute function schedule_expiry()
  """

const record_closings: Sql = """
  alter table branch add column closed_at timestamptz;

  create function time_closing() returns trigger language plpgsql set timezone = 'UTC' as $$
  begin
    if new.is_pulling then
      update hold set collect_by = now() + least(collect_by - new.closed_at, interval '7 days')
      where pickup_branch_id = new.id and status = 'ready';
      new.closed_at := null;
    else
      new.closed_at := coalesce(new.closed_at, now());
    end if;
    return new;
  end $$;

  create trigger time_closing before insert or update on branch for each row
    when (not new.is_pulling or new.closed_at is not null) execute function time_closing();

  update branch set closed_at = now() where not is_pulling
  """

const earmark_set_aside_copies: Sql = """
  create or replace function verify_shelf_loan() returns trigger language plpgsql as $$
  declare
    collected_id bigint := (
      select id from hold where copy_id = new.id and status = 'collected' and xmin = new.xmin);
    passed_holds cursor for
      select pickup_branch_id from hold
      where title_id between old.title_id and old.title_id and status = 'waiting'
        and (collected_id is null or id < collected_id) and not is_frozen and is_eligible(hold, old)
      order by title_id, id;

    -- The copies that aren't earmarked yet, and their branches. Local-only ones come last, and have
    -- their branch negated. So a hold that finds none at its own branch can have the first.
    copy_ids bigint[];
    places bigint[];
    best integer;
  begin
    for passed in passed_holds loop
      -- A loan that passes nobody reads no other copy, so it can't conflict with their loans.
      if copy_ids is null then
        select array_agg(id order by is_local_only, status = 'shelved', id),
          array_agg(case when is_local_only then -branch_id else branch_id end
            order by is_local_only, status = 'shelved', id)
        into copy_ids, places
        from (
          select id, branch_id, is_local_only, status from copy
          where title_id = old.title_id and id <> old.id
            and case status
              when 'shelved' then (skipped_until > now()) is not true
              when 'set_aside' then (select count(*) from hold
                where copy_id = copy.id and hold.status in ('in_transit', 'ready')) = 0
              else false end
            and (select is_pulling from branch where branch.id = copy.branch_id)
          union all select old.id, old.branch_id, old.is_local_only, old.status) available;
      end if;

      best := coalesce(
        array_position(places, -passed.pickup_branch_id),
        array_position(places, passed.pickup_branch_id),
        1);
      if copy_ids[best] = old.id then
        raise sqlstate '23R01' using constraint =
          case when collected_id is null then 'free_copy_is_unwanted' else 'filled_hold_was_first' end;
      end if;
      copy_ids := copy_ids[:best - 1] || copy_ids[best + 1:];
      places := places[:best - 1] || places[best + 1:];
    end loop;
    return null;
  end $$
  """

const record_destinations: Sql = """
  alter table copy add column sent_to_branch_id bigint references branch;

  create or replace function time_transit() returns trigger language plpgsql as $$
  begin
    if new.status = 'in_transit' then
      new.sent_at := coalesce(new.sent_at, now());
    else
      new.sent_at := null;
      new.sent_from_branch_id := null;
      new.sent_to_branch_id := null;
    end if;
    return new;
  end $$
  """
