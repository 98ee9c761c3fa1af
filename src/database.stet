// How the database got to be as it is. To see today's tables and triggers, and the reasons for
// them, read schema.sql. The comments here only say how a step was rolled out, and what has
// replaced it.
import server/db
import server/db_rules

pub type Migrations {}

// At startup the server runs any of these that it hasn't run before. To change a table, add a list
// of steps at the end, and bring schema.sql up to date. Never edit a step that has run.
pub Migrations is db.Schema {
  steps = first_build + one_admin_token + proposals + retirements + member_counts + token_numbers
}

const first_build: List<db.Step> = [
  db.app_id("41c49cba85ff79c4"),
  db.step(
    "create_account",
    """
      create table account (
        id bigserial primary key,
        name text not null unique,
        role text not null check (role in ('maintainer', 'administrator')),
        token_hash bytea unique);
      insert into account (name, role) values ('admin', 'administrator')
      """,
  ),
  db.step(
    "create_package",
    """
      create table package (
        id bigserial primary key,
        name text not null unique,
        maintainer_id bigint not null references account)
      """,
  ),
  db.step(
    "create_version",
    """
      create table version (
        id bigserial primary key,
        package_id bigint not null references package,
        number text not null,
        area text not null check (area in ('testing', 'stable', 'superseded')),
        uploaded_by bigint not null references account,
        uploaded_at timestamptz not null default now(),
        unique (package_id, number));
      create unique index one_stable_version on version (package_id) where area = 'stable';
      create table relation (
        version_id bigint not null references version,
        kind text not null check (kind in ('requires', 'conflicts', 'provides')),
        position bigint not null,
        name text not null,
        at_least text,
        above text,
        at_most text,
        below text,
        primary key (version_id, kind, position))
      """,
  ),
  db_rules.on_update("relation_never_changes", "relation", "false"),
  db_rules.on_delete("relation_is_never_deleted", "relation", "false"),
  db.step(
    "create_promotion_counter",
    """
      create table promotion_counter (
        is_only boolean primary key default true check (is_only),
        latest bigint not null);
      insert into promotion_counter (latest) values (0)
      """,
  ),

  // `version_only_moves_forward_2` has replaced this.
  db_rules.on_update(
    "version_only_moves_forward",
    "version",
    """
      new.package_id = old.package_id and new.number = old.number
      and (old.area = 'testing' and new.area = 'stable'
        or old.area = 'stable' and new.area = 'superseded')
      """,
  ),

  db.step(
    "create_promotion",
    """
      create table promotion (
        id bigint primary key,
        promoted_by bigint not null references account,
        promoted_at timestamptz not null);
      create table promotion_move (
        promotion_id bigint not null references promotion,
        version_id bigint primary key references version,
        replaced_id bigint unique references version);
      create index move_by_promotion on promotion_move (promotion_id)
      """,
  ),
  db_rules.on_update("promotion_never_changes", "promotion", "false"),
  db_rules.on_update("move_never_changes", "promotion_move", "false"),

  // `history_accounts_for_area_2` has replaced this.
  db_rules.always(
    "history_accounts_for_area",
    "version",
    """
      (area <> 'testing') = exists (select 1 from promotion_move where version_id = version.id)
      and (area = 'superseded') = exists (select 1 from promotion_move where replaced_id = version.id)
      """,
  ),

  db_rules.on_delete("version_is_never_deleted", "version", "false"),
  db_rules.on_delete("promotion_is_never_deleted", "promotion", "false"),
  db_rules.on_delete("move_is_never_deleted", "promotion_move", "false"),

  db.step(
    "check_new_relations",
    """
      create function check_new_relations() returns trigger language plpgsql as $$ begin
        if exists (
          select 1 from added where not coalesce(
            (select area = 'testing' and xmin = pg_current_xact_id()::xid
              from version where id = added.version_id), false))
        then raise 'a relation is only added with its version' using errcode = 'RG001';
        end if;
        return null;
      end $$;
      create trigger check_new_relations after insert on relation referencing new table as added
        for each statement execute function check_new_relations()
      """,
  ),
  db.step(
    "check_new_moves",
    """
      create function check_new_moves() returns trigger language plpgsql as $$ begin
        if exists (
          select 1 from added where not coalesce(
            (select xmin = pg_current_xact_id()::xid from promotion where id = added.promotion_id), false))
        then raise 'a move is only added with its promotion' using errcode = 'RG002';
        end if;
        if exists (
          select 1 from added where replaced_id = version_id
            or replaced_id is not null and not coalesce(
              (select package_id from version where id = added.replaced_id)
                = (select package_id from version where id = added.version_id), false))
        then raise 'a move only replaces another version of its package' using errcode = 'RG003';
        end if;
        return null;
      end $$;
      create trigger check_new_moves after insert on promotion_move referencing new table as added
        for each statement execute function check_new_moves()
      """,
  ),
  db_rules.on_update(
    "version_keeps_its_origin",
    "version",
    "new.id = old.id and new.uploaded_by = old.uploaded_by and new.uploaded_at = old.uploaded_at",
  ),

  db_rules.on_update(
    "package_keeps_its_name",
    "package",
    "new.id = old.id and new.name = old.name",
  ),
  db_rules.on_delete(
    "package_outlasts_its_versions",
    "package",
    "not exists (select 1 from version where package_id = old.id)",
  ),
]

const one_admin_token: List<db.Step> = [
  // An older build would accept this token, and can still run without it.
  db.step("forget_admins_token", "update account set token_hash = null where name = 'admin'")
    .ignorable(),
]

const proposals: List<db.Step> = [
  db.step(
    "create_proposal",
    """
      create table proposal (
        id bigserial primary key,
        opened_by bigint not null references account,
        state text not null default 'open'
          check (state in ('open', 'promoted', 'cancelled', 'stale')));
      create index proposal_by_state on proposal (state, id);
      create table proposed_version (
        proposal_id bigint not null references proposal,
        version_id bigint not null,
        approved_by bigint references account,
        primary key (proposal_id, version_id));
      create index proposed_by_version on proposed_version (version_id)
      """,
  ),

  // This is a step of its own, since one that held `account` while it waited for `version` could
  // deadlock with an upload.
  db.step(
    "link_proposed_version",
    "alter table proposed_version add foreign key (version_id) references version",
  ),

  db.step(
    "close_proposals",
    """
      create function close_proposals() returns trigger language plpgsql as $$ begin
        update proposal set state = 'stale' where id = any(array(
          select id from proposal where state = 'open' and id in (
            select proposal_id from proposed_version join added using (version_id))
          order by id for no key update));
        return null;
      end $$;
      create trigger close_proposals after insert on promotion_move referencing new table as added
        for each statement execute function close_proposals()
      """,
  ),
  db_rules.on_update(
    "proposal_only_closes",
    "proposal",
    "new.id = old.id and new.opened_by = old.opened_by and old.state = 'open' and new.state <> 'open'",
  ),
  db_rules.on_delete("proposal_is_never_deleted", "proposal", "false"),

  // `create_member` has replaced this function.
  db.step(
    "handover_ends_approvals",
    """
      create function handover_ends_approvals() returns trigger language plpgsql as $$
      declare
        versions bigint[] := array(select id from version where package_id = new.id);
        locked bigint[] := array(
          select id from proposal where state = 'open' and id in (
            select proposal_id from proposed_version
            where version_id = any(versions) and approved_by is not null)
          order by id for no key update);
      begin
        update proposed_version set approved_by = null
        where proposal_id = any(locked) and version_id = any(versions);
        return null;
      end $$;
      create trigger handover_ends_approvals after update on package for each row
        when (new.maintainer_id <> old.maintainer_id) execute function handover_ends_approvals()
      """,
  ),

  // The steps in `token_numbers` have dropped all of this.
  db.step(
    "new_token_ends_approvals",
    """
      create index proposed_by_approver on proposed_version (approved_by, proposal_id)
        where approved_by is not null;
      create function new_token_ends_approvals() returns trigger language plpgsql as $$
      declare
        locked bigint[] := array(
          select id from proposal where state = 'open' and id in (
            select proposal_id from proposed_version where approved_by = new.id)
          order by id for no key update);
      begin
        update proposed_version set approved_by = null
        where proposal_id = any(locked) and approved_by = new.id;
        return null;
      end $$;
      create trigger new_token_ends_approvals after update on account for each row
        when (new.token_hash is distinct from old.token_hash)
        execute function new_token_ends_approvals()
      """,
  ),

  db.step(
    "link_promotion_to_proposal",
    "alter table promotion add column proposal_id bigint unique references proposal",
  ),
  db_rules.on_delete("proposed_version_is_never_deleted", "proposed_version", "false"),
  db_rules.on_update(
    "proposal_keeps_its_versions",
    "proposed_version",
    "new.proposal_id = old.proposal_id and new.version_id = old.version_id",
  ),

  db.step(
    "check_proposed_versions",
    """
      create function check_new_proposed() returns trigger language plpgsql as $$ begin
        if exists (
          select 1 from (select distinct proposal_id from added) touched where not coalesce(
            (select state = 'open' and xmin = pg_current_xact_id()::xid
              from proposal where id = touched.proposal_id), false))
        then raise 'a version is only proposed with its proposal' using errcode = 'RG004';
        end if;
        return null;
      end $$;
      create trigger check_new_proposed after insert on proposed_version referencing new table as added
        for each statement execute function check_new_proposed();
      create function check_approvals() returns trigger language plpgsql as $$ begin
        if exists (
          select 1 from (select distinct proposal_id from changed) touched
          where (select state from proposal where id = touched.proposal_id for no key update) <> 'open')
        then raise 'only an open proposal''s approvals change' using errcode = 'RG005';
        end if;
        return null;
      end $$;
      create trigger check_approvals after update on proposed_version referencing new table as changed
        for each statement execute function check_approvals()
      """,
  ),
  db.step(
    "check_proposal_moves",
    """
      create function check_proposal_moves() returns trigger language plpgsql as $$
      declare
        made promotion;
      begin
        for made in
          select * from promotion
          where id = any(array(select distinct promotion_id from added)) and proposal_id is not null
        loop
          if (select state from proposal where id = made.proposal_id) <> 'promoted'
            or array(select version_id from promotion_move where promotion_id = made.id order by 1)
              <> array(select version_id from proposed_version where proposal_id = made.proposal_id order by 1)
          then raise 'a proposal moves whole, and is then promoted' using errcode = 'RG006';
          end if;
          if exists (
            select 1 from proposed_version
            where proposal_id = made.proposal_id and approved_by is distinct from (
              select maintainer_id from package
              where id = (select package_id from version where id = proposed_version.version_id)))
          then raise 'a proposal only moves once its maintainers have approved it' using errcode = 'RG007';
          end if;
        end loop;
        return null;
      end $$;
      create trigger check_proposal_moves after insert on promotion_move referencing new table as added
        for each statement execute function check_proposal_moves()
      """,
  ),
]

const retirements: List<db.Step> = [
  // An older build would show a retirement as an empty promotion, and a mirror would miss it for
  // good.
  db.step(
    "add_retirements",
    "alter table promotion add column retired_id bigint unique references version",
  ).block_rollback(),
  db_rules.on_insert(
    "retirement_has_no_proposal",
    "promotion",
    "new.retired_id is null or new.proposal_id is null",
  ),
  db.step(
    "check_retirement_moves",
    """
      create function check_retirement_moves() returns trigger language plpgsql as $$ begin
        if exists (
          select 1 from promotion
          where id = any(array(select distinct promotion_id from added)) and retired_id is not null)
        then raise 'a retirement puts nothing in stable' using errcode = 'RG008';
        end if;
        return null;
      end $$;
      create trigger check_retirement_moves after insert on promotion_move referencing new table as added
        for each statement execute function check_retirement_moves()
      """,
  ),
  db.step(
    "add_retired_area",
    """
      alter table version drop constraint version_area_check, add constraint version_area_check
        check (area in ('testing', 'stable', 'superseded', 'retired')) not valid
      """,
  ),
  db.step("validate_area", "alter table version validate constraint version_area_check"),

  // Each of these is added before the rule that it replaces is dropped, so one always applies.
  db_rules.always(
    "history_accounts_for_area_2",
    "version",
    """
      (area <> 'testing') = exists (select 1 from promotion_move where version_id = version.id)
      and (area = 'superseded') = exists (select 1 from promotion_move where replaced_id = version.id)
      and (area = 'retired') = exists (select 1 from promotion where retired_id = version.id)
      """,
  ),
  db_rules.drop("history_accounts_for_area"),
  db_rules.on_update(
    "version_only_moves_forward_2",
    "version",
    """
      new.package_id = old.package_id and new.number = old.number
      and (old.area = 'testing' and new.area = 'stable'
        or old.area = 'stable' and new.area in ('superseded', 'retired'))
      """,
  ),
  db_rules.drop("version_only_moves_forward"),
]

const member_counts: List<db.Step> = [
  // `new_token_lapses_approvals` has replaced `count_approvals` and `dismiss_members`.
  db.step(
    "create_member",
    """
      lock table package, proposal, proposed_version in exclusive mode;
      create table member (
        proposal_id bigint not null,
        account_id bigint not null,
        maintained bigint not null default 0,
        approved bigint not null default 0,
        primary key (proposal_id, account_id));
      create index member_by_account on member (account_id, proposal_id);
      insert into member (proposal_id, account_id, maintained, approved)
      select proposal.id, maintainer_id, count(*), count(*) filter (where approved_by = maintainer_id)
      from proposal join proposed_version on proposal_id = proposal.id
      join version on version.id = version_id join package on package.id = package_id
      where state = 'open' group by 1, 2;

      create function count_members() returns trigger language plpgsql as $$ begin
        insert into member (proposal_id, account_id, maintained)
        select proposal_id,
          (select maintainer_id from package
            where id = (select package_id from version where id = added.version_id)),
          count(*)
        from added group by 1, 2
        on conflict (proposal_id, account_id)
          do update set maintained = member.maintained + excluded.maintained;
        return null;
      end $$;
      create trigger count_members after insert on proposed_version referencing new table as added
        for each statement execute function count_members();

      create function count_approvals() returns trigger language plpgsql as $$ begin
        insert into member (proposal_id, account_id, approved)
        select proposal_id, approved_by, sum(change)
        from (select *, -1 as change from earlier union all select *, 1 from changed) changes
        where approved_by is not null group by 1, 2
        on conflict (proposal_id, account_id)
          do update set approved = member.approved + excluded.approved;
        return null;
      end $$;
      create trigger count_approvals after update on proposed_version
        referencing old table as earlier new table as changed
        for each statement execute function count_approvals();

      create or replace function handover_ends_approvals() returns trigger language plpgsql as $$
      declare
        versions bigint[] := array(select id from version where package_id = new.id);
        locked bigint[] := array(
          select id from proposal where state = 'open' and id in (
            select proposal_id from proposed_version where version_id = any(versions))
          order by id for no key update);
      begin
        update proposed_version set approved_by = null
        where proposal_id = any(locked) and version_id = any(versions) and approved_by is not null;
        insert into member (proposal_id, account_id, maintained)
        select proposal_id, account_id, sum(change)
        from proposed_version,
          (values (old.maintainer_id, -1), (new.maintainer_id, 1)) changes (account_id, change)
        where proposal_id = any(locked) and version_id = any(versions) group by 1, 2
        on conflict (proposal_id, account_id)
          do update set maintained = member.maintained + excluded.maintained;
        return null;
      end $$;

      create function dismiss_members() returns trigger language plpgsql as $$ begin
        delete from member where proposal_id = new.id;
        return new;
      end $$;
      create trigger dismiss_members before update on proposal for each row
        when (new.state <> old.state) execute function dismiss_members()
      """,
  ),
]

const token_numbers: List<db.Step> = [
  // An older build would show approvals as standing once a new token had ended them.
  db.step("number_tokens", "alter table account add column token_number bigint not null default 0")
    .block_rollback(),
  db.step(
    "number_members_tokens",
    "alter table member add column token_number bigint not null default 0",
  ),
  db.step(
    "add_lapsed_approvers",
    "alter table proposal add column lapsed_approvers bigint[] not null default array[]::bigint[]",
  ),
  db_rules.on_update(
    "lapsed_approval_promotes_nothing",
    "proposal",
    "new.state <> 'promoted' or cardinality(new.lapsed_approvers) = 0",
  ),

  db.step(
    "new_token_lapses_approvals",
    """
      create function approver_lock(account_id bigint) returns bigint language sql stable
        return hashtextextended(current_schema() || '.approver', account_id % 64);

      drop trigger new_token_ends_approvals on account;
      drop function new_token_ends_approvals;
      create function number_token() returns trigger language plpgsql as $$ begin
        perform pg_advisory_xact_lock(approver_lock(new.id));
        new.token_number := old.token_number + 1;
        return new;
      end $$;
      create trigger number_token before update on account for each row
        when (new.token_hash is distinct from old.token_hash) execute function number_token();

      create or replace function count_approvals() returns trigger language plpgsql as $$ begin
        insert into member (proposal_id, account_id, approved, token_number)
        select proposal_id, approved_by, sum(change),
          case when max(change) = 1 then (select token_number from account where id = approved_by) else 0 end
        from (select *, -1 as change from earlier union all select *, 1 from changed) changes
        where approved_by is not null group by 1, 2
        on conflict (proposal_id, account_id) do update set
          approved = member.approved + excluded.approved,
          token_number = greatest(member.token_number, excluded.token_number);
        return null;
      end $$;

      create or replace function dismiss_members() returns trigger language plpgsql as $$ begin
        perform pg_advisory_xact_lock_shared(approver_lock(account_id))
        from member where proposal_id = new.id and approved > 0;
        with gone as (delete from member where proposal_id = new.id returning *)
        select array(
          select account_id from gone
          where approved > 0 and token_number < (select token_number from account where id = account_id))
        into new.lapsed_approvers;
        return new;
      end $$
      """,
  ),
  db.step("drop_proposed_by_approver", "drop index concurrently if exists proposed_by_approver"),
]
