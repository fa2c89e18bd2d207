// The tables. Every statement in the program is checked against them when it's tested.
import server/db
import server/db_rules
import server/idempotency_sql

pub type Migrations {}

// At startup the server runs any of these that it hasn't run before. To change a table, add a step
// at the end, and never edit one that has run.
pub Migrations is db.Schema {
  steps = [
    // Another app has another id, so neither starts on the other's database. Only change it if you
    // copy this project to begin a new app.
    db.app_id("b1cc0163c5e3c1d3"),
    idempotency_sql.create_table,
    db.step(
      "create_account",
      """
        create table account (
          id bigserial primary key,
          name text not null,
          role text not null,
          token_hash bytea unique);
        insert into account (name, role) values ('admin', 'analyst')
        """,
    ),
    db.step(
      "create_grid",
      """
        create table grid (
          id bigserial primary key,
          name text not null unique,
          south numeric(9, 6) not null,
          west numeric(9, 6) not null,
          square_degrees numeric(9, 6) not null,
          row_count integer not null,
          column_count integer not null)
        """,
    ),
    // model/wind.stet says what's in `field`. Links aren't saved, so a corrected wind can't leave a
    // stale one behind.
    db.step(
      "create_wind",
      """
        create table wind (
          grid_id bigint not null references grid,
          hour timestamptz not null,
          field bytea not null,
          primary key (grid_id, hour))
        """,
    ),
    db.step(
      "create_monitor",
      """
        create table monitor (
          id bigserial primary key,
          added_by bigint not null references account,
          name text not null,
          latitude numeric(9, 6) not null,
          longitude numeric(9, 6) not null);
        create index monitor_by_account on monitor (added_by)
        """,
    ),
    db.step(
      "create_reading",
      """
        create table reading (
          monitor_id bigint not null references monitor on delete cascade,
          taken_at timestamptz not null,
          pm25 numeric(6, 2) not null,
          primary key (monitor_id, taken_at))
        """,
    ),
    db.step(
      "create_smoke_report",
      """
        create table smoke_report (
          id bigserial primary key,
          added_by bigint not null references account,
          added_at timestamptz not null default now(),
          seen_at timestamptz not null,
          latitude numeric(9, 6) not null,
          longitude numeric(9, 6) not null,
          note text not null);
        create index smoke_report_by_time on smoke_report (seen_at, id);
        create index smoke_report_by_account on smoke_report (added_by, added_at)
        """,
    ),
    // The key of region_square keeps a square out of a second region of its grid.
    db.step(
      "create_region",
      """
        create table region (
          id bigserial primary key,
          grid_id bigint not null references grid,
          name text not null,
          unique (grid_id, name),
          unique (grid_id, id));
        create table region_square (
          grid_id bigint not null,
          region_id bigint not null,
          square_row integer not null,
          square_column integer not null,
          primary key (grid_id, square_row, square_column),
          foreign key (grid_id, region_id) references region (grid_id, id) on delete cascade);
        create index region_square_by_region on region_square (region_id)
        """,
    ),
    db.step(
      "index_smoke_report_by_sighting",
      """
        create index concurrently if not exists smoke_report_by_sighting
        on smoke_report (added_by, seen_at, latitude, longitude)
        """,
    ),
    // A unique index won't do, since older databases have repeats, and those still count.
    db_rules.on_insert(
      "smoke_report_is_new",
      "smoke_report",
      """
        not exists (
          select 1 from smoke_report other
          where other.added_by = new.added_by and other.seen_at = new.seen_at
            and other.latitude = new.latitude and other.longitude = new.longitude
            and other.id <> new.id)
        """,
      message: "this account already has a report of that place and moment",
    ),
  ]
}
