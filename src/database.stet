// The tables.
import server/db
import server/db_rules

pub type Migrations {}

// At startup the server runs any of these that it hasn't run before. To change a table, add a step
// at the end, and never edit one that has run.
pub Migrations is db.Schema {
  steps = [
    db.app_id("41c49cba85ff79c4"),
    db.step(
      "create_account",
      """
        create table account (
          id bigserial primary key,
          name text not null unique,
          role text not null check (role in ('maintainer', 'administrator')),
          token_hash bytea unique);
        insert into account (name, role) values ('admin', 'administrator')
        """,
    ),
    db.step(
      "create_package",
      """
        create table package (
          id bigserial primary key,
          name text not null unique,
          maintainer_id bigint not null references account)
        """,
    ),
    db.step(
      "create_version",
      """
        create table version (
          id bigserial primary key,
          package_id bigint not null references package,
          number text not null,
          area text not null check (area in ('testing', 'stable', 'superseded')),
          uploaded_by bigint not null references account,
          uploaded_at timestamptz not null default now(),
          unique (package_id, number));
        create unique index one_stable_version on version (package_id) where area = 'stable';
        create table relation (
          version_id bigint not null references version,
          kind text not null check (kind in ('requires', 'conflicts', 'provides')),
          position bigint not null,
          name text not null,
          at_least text,
          above text,
          at_most text,
          below text,
          primary key (version_id, kind, position))
        """,
    ),
    db_rules.on_update("relation_never_changes", "relation", "false"),
    db_rules.on_delete("relation_is_never_deleted", "relation", "false"),
    db.step(
      "create_promotion_counter",
      """
        create table promotion_counter (
          is_only boolean primary key default true check (is_only),
          latest bigint not null);
        insert into promotion_counter (latest) values (0)
        """,
    ),
    db_rules.on_update(
      "version_only_moves_forward",
      "version",
      """
        new.package_id = old.package_id and new.number = old.number
        and (old.area = 'testing' and new.area = 'stable'
          or old.area = 'stable' and new.area = 'superseded')
        """,
    ),
    db.step(
      "create_promotion",
      """
        create table promotion (
          id bigint primary key,
          promoted_by bigint not null references account,
          promoted_at timestamptz not null);
        create table promotion_move (
          promotion_id bigint not null references promotion,
          version_id bigint primary key references version,
          replaced_id bigint unique references version);
        create index move_by_promotion on promotion_move (promotion_id)
        """,
    ),
    db_rules.on_update("promotion_never_changes", "promotion", "false"),
    db_rules.on_update("move_never_changes", "promotion_move", "false"),
    db_rules.always(
      "history_accounts_for_area",
      "version",
      """
        (area <> 'testing') = exists (select 1 from promotion_move where version_id = version.id)
        and (area = 'superseded') = exists (select 1 from promotion_move where replaced_id = version.id)
        """,
    ),
    db_rules.on_delete("version_is_never_deleted", "version", "false"),
    db_rules.on_delete("promotion_is_never_deleted", "promotion", "false"),
    db_rules.on_delete("move_is_never_deleted", "promotion_move", "false"),

    // `xmin` names the transaction that last wrote a row, and a version in testing or a promotion
    // is only written once. A savepoint counts as another transaction, so there mustn't be one
    // between.
    db_rules.on_insert(
      "relation_comes_with_its_version",
      "relation",
      "exists (select 1 from version where id = new.version_id and area = 'testing' and xmin = new.xmin)",
    ),
    db_rules.on_insert(
      "move_comes_with_its_promotion",
      "promotion_move",
      "exists (select 1 from promotion where id = new.promotion_id and xmin = new.xmin)",
    ),
    db_rules.on_insert(
      "move_replaces_its_own_package",
      "promotion_move",
      """
        new.replaced_id is null or new.replaced_id <> new.version_id
          and (select package_id from version where id = new.replaced_id)
            = (select package_id from version where id = new.version_id)
        """,
    ),
    db_rules.on_update(
      "version_keeps_its_origin",
      "version",
      "new.id = old.id and new.uploaded_by = old.uploaded_by and new.uploaded_at = old.uploaded_at",
    ),

    // Requirements go by name, so a new name would change every version of the package.
    db_rules.on_update(
      "package_keeps_its_name",
      "package",
      "new.id = old.id and new.name = old.name",
    ),
    db_rules.on_delete(
      "package_outlasts_its_versions",
      "package",
      "not exists (select 1 from version where package_id = old.id)",
    ),
  ]
}
