// The tables. Every statement in the program is checked against them.
import server/db
import server/idempotency_sql

pub type Migrations {}

// At startup the server runs any of these that it hasn't run before. To change a table, add a step
// at the end, and never edit one that has run.
pub Migrations is db.Schema {
  steps = [
    db.app_id("3b54ffe4b456f600"),
    idempotency_sql.create_table,
    db.step(
      "create_account",
      """
        create table account (
          id bigserial primary key,
          name text not null,
          role text not null,
          token_hash bytea unique);
        insert into account (name, role) values ('admin', 'admin')
        """,
    ),
    db.step(
      "create_arrangement",
      """
        create table arrangement (
          id bigserial primary key,
          title text not null,
          revision bigint not null default 1);
        create table section (
          arrangement_id bigint not null references arrangement on delete cascade,
          position integer not null,
          letter text not null,
          bars integer not null check (bars > 0),
          beats_per_bar integer not null check (beats_per_bar > 0),
          tempo integer not null check (tempo > 0),
          max_plays integer not null check (max_plays > 0),
          followed_by text[] not null,
          is_ending boolean not null,
          primary key (arrangement_id, position),
          unique (arrangement_id, letter))
        """,
    ),
    db.step(
      "create_procession",
      """
        create table procession (
          id bigserial primary key,
          planner_id bigint not null references account,
          name text not null,
          arrangement_id bigint not null references arrangement,
          seconds integer not null,
          seconds_under integer not null,
          seconds_over integer not null,
          passage text[] not null,
          revision bigint not null,
          route text[],
          is_complete boolean not null);
        create index procession_by_planner on procession (planner_id, id);
        create index procession_by_arrangement on procession (arrangement_id)
        """,
    ),
    // Its token is ADMIN_TOKEN. A stored one would work beside that, and outlast a change of it.
    db.step(
      "first_admin_has_no_stored_token",
      """
        update account set token_hash = null where id = 1;
        alter table account add constraint first_admin_has_no_stored_token
          check (id <> 1 or token_hash is null)
        """,
    ).ignorable(),
    // A name is read back as a Title. In SQL_ASCII the pattern would match parts of other letters.
    db.step(
      "names_are_one_line",
      """
        update procession set name = regexp_replace(name, '[\\x7f-\\x9f\\x2028\\x2029]', ' ', 'g')
        where name ~ '[^ -~]' and getdatabaseencoding() <> 'SQL_ASCII'
        """,
    ).ignorable(),
    // An older build would ignore the ranges, and say that nothing fits when a route does.
    db.step(
      "add_tempo_ranges",
      """
        alter table section
          add column slowest_tempo integer check (slowest_tempo <= tempo),
          add column fastest_tempo integer check (fastest_tempo >= tempo)
        """,
    ).block_rollback(),
    db.step(
      "add_pace",
      "alter table procession add column pace integer not null default 100 check (pace between 80 and 120)",
    ),
    db.step(
      "add_nearest_lengths",
      """
        alter table procession
          add column nearest_shorter_milliseconds bigint,
          add column nearest_longer_milliseconds bigint,
          add column nearest_are_exact boolean not null default false
        """,
    ),
    // An older build would save a PUT from any copy, and leave this as it was.
    db.step(
      "add_own_revision",
      "alter table procession add column own_revision bigint not null default 1",
    ).block_rollback(),
  ]
}
