-- The database as it is today, once every step in database.stet has run. This is for reading, and
-- the server never runs it. database.tests fails unless it makes the same tables, indexes, functions
-- and triggers as those steps, and names the same rules.
--
-- A line that begins with "rule" stands for one of db_rules' checks, which run at the commit. The
-- step of that name has its exact condition.

-- ## Accounts and packages

-- The first row is `admin`, whose token is a setting and has no hash here.
create table account (
  id bigserial primary key,
  name text not null unique,
  role text not null check (role in ('maintainer', 'administrator')),
  token_hash bytea unique,
  token_number bigint not null default 0);  -- How many times its token has been replaced.

create table package (
  id bigserial primary key,
  name text not null unique,
  maintainer_id bigint not null references account);
-- rule package_keeps_its_name: Requirements go by name, so a new one would change every version.
-- rule package_outlasts_its_versions: A package that has a version isn't deleted.

-- ## Versions

create table version (
  id bigserial primary key,
  package_id bigint not null references package,
  number text not null,
  area text not null check (area in ('testing', 'stable', 'superseded', 'retired')),
  uploaded_by bigint not null references account,
  uploaded_at timestamptz not null default now(),
  unique (package_id, number));
create unique index one_stable_version on version (package_id) where area = 'stable';
-- rule version_only_moves_forward_2: It goes from testing to stable, and then to superseded or
--   retired. Its package and its number stay as they are.
-- rule version_keeps_its_origin: So do its id, its uploader and its time.
-- rule history_accounts_for_area_2: The history has each move that it has made, and no other.
-- rule version_is_never_deleted

-- A version's requirements, conflicts and virtual names.
create table relation (
  version_id bigint not null references version,
  kind text not null check (kind in ('requires', 'conflicts', 'provides')),
  position bigint not null,
  name text not null,
  at_least text,
  above text,
  at_most text,
  below text,
  primary key (version_id, kind, position));
-- rule relation_never_changes
-- rule relation_is_never_deleted

-- ## Proposals
-- approvals.stet says how these tables decide whether an approval stands.

create table proposal (
  id bigserial primary key,
  opened_by bigint not null references account,
  state text not null default 'open' check (state in ('open', 'promoted', 'cancelled', 'stale')),
  -- Empty while it's open. After that, the accounts whose approvals had lapsed when it closed.
  lapsed_approvers bigint[] not null default array[]::bigint[]);
create index proposal_by_state on proposal (state, id);
-- rule proposal_only_closes: Its one update takes it out of 'open', and keeps its id and its opener.
-- rule lapsed_approval_promotes_nothing: One that's promoted has no `lapsed_approvers`.
-- rule proposal_is_never_deleted

-- The history's approvers are these too, since they stay as they are once the proposal has closed.
create table proposed_version (
  proposal_id bigint not null references proposal,
  version_id bigint not null references version,
  approved_by bigint references account,
  primary key (proposal_id, version_id));
create index proposed_by_version on proposed_version (version_id);
-- rule proposal_keeps_its_versions: Only `approved_by` changes.
-- rule proposed_version_is_never_deleted

-- Counts of an open proposal's versions, for each account that has been a member of it. A list reads
-- these in place of the versions. Only triggers write them, and only under the proposal's lock.
--
-- It has no foreign keys. They'd slow a handover, and their locks on `account` would let others put
-- off a token's replacement.
create table member (
  proposal_id bigint not null,
  account_id bigint not null,
  maintained bigint not null default 0,    -- Those whose packages the account now maintains.
  approved bigint not null default 0,      -- Those that have it as their `approved_by`.
  token_number bigint not null default 0,  -- The account's, when it last approved them.
  primary key (proposal_id, account_id));
create index member_by_account on member (account_id, proposal_id);

-- ## The history

-- Its one row has the latest entry's id, and is the lock on stable.
create table promotion_counter (
  is_only boolean primary key default true check (is_only),
  latest bigint not null);

-- An entry in the history. A retirement is one that has a `retired_id`, and no moves.
create table promotion (
  id bigint primary key,
  promoted_by bigint not null references account,
  promoted_at timestamptz not null,
  proposal_id bigint unique references proposal,
  retired_id bigint unique references version);
-- rule retirement_has_no_proposal
-- rule promotion_never_changes
-- rule promotion_is_never_deleted

-- A version that entered stable, and the one that it superseded.
create table promotion_move (
  promotion_id bigint not null references promotion,
  version_id bigint primary key references version,
  replaced_id bigint unique references version);
create index move_by_promotion on promotion_move (promotion_id);
-- rule move_never_changes
-- rule move_is_never_deleted

-- ## Triggers that keep proposals up to date

-- Opening a proposal counts each member's versions.
create function count_members() returns trigger language plpgsql as $$ begin
  insert into member (proposal_id, account_id, maintained)
  select proposal_id,
    (select maintainer_id from package
      where id = (select package_id from version where id = added.version_id)),
    count(*)
  from added group by 1, 2
  on conflict (proposal_id, account_id)
    do update set maintained = member.maintained + excluded.maintained;
  return null;
end $$;
create trigger count_members after insert on proposed_version referencing new table as added
  for each statement execute function count_members();

-- Approving or withdrawing counts the member's approvals, and approving notes their token's number.
create function count_approvals() returns trigger language plpgsql as $$ begin
  insert into member (proposal_id, account_id, approved, token_number)
  select proposal_id, approved_by, sum(change),
    case when max(change) = 1 then (select token_number from account where id = approved_by) else 0 end
  from (select *, -1 as change from earlier union all select *, 1 from changed) changes
  where approved_by is not null group by 1, 2
  on conflict (proposal_id, account_id) do update set
    approved = member.approved + excluded.approved,
    token_number = greatest(member.token_number, excluded.token_number);
  return null;
end $$;
create trigger count_approvals after update on proposed_version
  referencing old table as earlier new table as changed
  for each statement execute function count_approvals();

-- A handover clears the package's approvals in open proposals, and moves its versions to the new
-- maintainer's count. It waits for a promotion that has locked a proposal, and leaves that one alone
-- if it closed.
create function handover_ends_approvals() returns trigger language plpgsql as $$
declare
  versions bigint[] := array(select id from version where package_id = new.id);
  locked bigint[] := array(
    select id from proposal where state = 'open' and id in (
      select proposal_id from proposed_version where version_id = any(versions))
    order by id for no key update);
begin
  update proposed_version set approved_by = null
  where proposal_id = any(locked) and version_id = any(versions) and approved_by is not null;
  insert into member (proposal_id, account_id, maintained)
  select proposal_id, account_id, sum(change)
  from proposed_version,
    (values (old.maintainer_id, -1), (new.maintainer_id, 1)) changes (account_id, change)
  where proposal_id = any(locked) and version_id = any(versions) group by 1, 2
  on conflict (proposal_id, account_id)
    do update set maintained = member.maintained + excluded.maintained;
  return null;
end $$;
create trigger handover_ends_approvals after update on package for each row
  when (new.maintainer_id <> old.maintainer_id) execute function handover_ends_approvals();

-- The advisory lock that keeps an approver's token from being replaced. Those are given out in order,
-- so others can't keep a replacement waiting. Postgres only has room for so many, so accounts share 64.
--
-- A promotion can wait for a cancellation that's queued behind a replacement that waits for it.
-- Postgres then lets the cancellation go first, after a second, and nothing fails.
create function approver_lock(account_id bigint) returns bigint language sql stable
  return hashtextextended(current_schema() || '.approver', account_id % 64);

-- A new token waits for that lock, and gets the next number.
create function number_token() returns trigger language plpgsql as $$ begin
  perform pg_advisory_xact_lock(approver_lock(new.id));
  new.token_number := old.token_number + 1;
  return new;
end $$;
create trigger number_token before update on account for each row
  when (new.token_hash is distinct from old.token_hash) execute function number_token();

-- A promotion makes the other open proposals of its versions stale. Like every other writer, it locks
-- them last and in order.
create function close_proposals() returns trigger language plpgsql as $$ begin
  update proposal set state = 'stale' where id = any(array(
    select id from proposal where state = 'open' and id in (
      select proposal_id from proposed_version join added using (version_id))
    order by id for no key update));
  return null;
end $$;
create trigger close_proposals after insert on promotion_move referencing new table as added
  for each statement execute function close_proposals();

-- A proposal that closes notes whose approvals had lapsed, and drops its counts.
create function dismiss_members() returns trigger language plpgsql as $$ begin
  perform pg_advisory_xact_lock_shared(approver_lock(account_id))
  from member where proposal_id = new.id and approved > 0;
  with gone as (delete from member where proposal_id = new.id returning *)
  select array(
    select account_id from gone
    where approved > 0 and token_number < (select token_number from account where id = account_id))
  into new.lapsed_approvers;
  return new;
end $$;
create trigger dismiss_members before update on proposal for each row
  when (new.state <> old.state) execute function dismiss_members();

-- ## Triggers that refuse a bad write
-- These check a whole statement at once, since db_rules would go row by row and double the time of a
-- large batch.
--
-- `xmin` names the transaction that last wrote a row. A version in testing, an entry in the history
-- and an open proposal have only been written once, so for them that's the one that added it. They
-- mustn't be added in a savepoint, which has its own id.

create function check_new_relations() returns trigger language plpgsql as $$ begin
  if exists (
    select 1 from added where not coalesce(
      (select area = 'testing' and xmin = pg_current_xact_id()::xid
        from version where id = added.version_id), false))
  then raise 'a relation is only added with its version' using errcode = 'RG001';
  end if;
  return null;
end $$;
create trigger check_new_relations after insert on relation referencing new table as added
  for each statement execute function check_new_relations();

create function check_new_proposed() returns trigger language plpgsql as $$ begin
  if exists (
    select 1 from (select distinct proposal_id from added) touched where not coalesce(
      (select state = 'open' and xmin = pg_current_xact_id()::xid
        from proposal where id = touched.proposal_id), false))
  then raise 'a version is only proposed with its proposal' using errcode = 'RG004';
  end if;
  return null;
end $$;
create trigger check_new_proposed after insert on proposed_version referencing new table as added
  for each statement execute function check_new_proposed();

create function check_approvals() returns trigger language plpgsql as $$ begin
  if exists (
    select 1 from (select distinct proposal_id from changed) touched
    where (select state from proposal where id = touched.proposal_id for no key update) <> 'open')
  then raise 'only an open proposal''s approvals change' using errcode = 'RG005';
  end if;
  return null;
end $$;
create trigger check_approvals after update on proposed_version referencing new table as changed
  for each statement execute function check_approvals();

create function check_new_moves() returns trigger language plpgsql as $$ begin
  if exists (
    select 1 from added where not coalesce(
      (select xmin = pg_current_xact_id()::xid from promotion where id = added.promotion_id), false))
  then raise 'a move is only added with its promotion' using errcode = 'RG002';
  end if;
  if exists (
    select 1 from added where replaced_id = version_id
      or replaced_id is not null and not coalesce(
        (select package_id from version where id = added.replaced_id)
          = (select package_id from version where id = added.version_id), false))
  then raise 'a move only replaces another version of its package' using errcode = 'RG003';
  end if;
  return null;
end $$;
create trigger check_new_moves after insert on promotion_move referencing new table as added
  for each statement execute function check_new_moves();

create function check_proposal_moves() returns trigger language plpgsql as $$
declare
  made promotion;
begin
  for made in
    select * from promotion
    where id = any(array(select distinct promotion_id from added)) and proposal_id is not null
  loop
    if (select state from proposal where id = made.proposal_id) <> 'promoted'
      or array(select version_id from promotion_move where promotion_id = made.id order by 1)
        <> array(select version_id from proposed_version where proposal_id = made.proposal_id order by 1)
    then raise 'a proposal moves whole, and is then promoted' using errcode = 'RG006';
    end if;
    if exists (
      select 1 from proposed_version
      where proposal_id = made.proposal_id and approved_by is distinct from (
        select maintainer_id from package
        where id = (select package_id from version where id = proposed_version.version_id)))
    then raise 'a proposal only moves once its maintainers have approved it' using errcode = 'RG007';
    end if;
  end loop;
  return null;
end $$;
create trigger check_proposal_moves after insert on promotion_move referencing new table as added
  for each statement execute function check_proposal_moves();

create function check_retirement_moves() returns trigger language plpgsql as $$ begin
  if exists (
    select 1 from promotion
    where id = any(array(select distinct promotion_id from added)) and retired_id is not null)
  then raise 'a retirement puts nothing in stable' using errcode = 'RG008';
  end if;
  return null;
end $$;
create trigger check_retirement_moves after insert on promotion_move referencing new table as added
  for each statement execute function check_retirement_moves();
