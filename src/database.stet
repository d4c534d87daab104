// The tables. `stet test` checks every statement in the program against them.
import server/db { Tx }
import server/idempotency_sql
import server/owned

pub type Migrations {}

// At startup the server runs any of these that it hasn't run before. To change a table, add a step
// at the end, and never edit one that has run.
pub Migrations is db.Schema {
  steps = [
    // Another app has another id, so neither starts on the other's database. Only change it if you
    // copy this project to begin a new app.
    db.app_id("952638857675cd9a"),
    idempotency_sql.create_table,
    owned.create_memberships_table,
    db.step(
      "create_account",
      """
        create table account (
          id bigserial primary key,
          name text not null,
          role text not null,
          token_hash bytea unique);
        insert into account (name, role) values ('admin', 'staff')
        """,
    ),
    db.step("create_story", "create table story (id text primary key, title text not null)"),
    db.step(
      "create_scene_and_choice",
      """
        create table scene (
          story_id text not null references story on delete cascade,
          name text collate "C" not null,
          text text not null,
          primary key (story_id, name));
        alter table story
          add column opening text collate "C",
          add foreign key (id, opening) references scene (story_id, name);
        create table choice (
          id bigserial primary key,
          story_id text not null,
          scene text collate "C" not null,
          leads_to text collate "C" not null,
          label text not null,
          foreign key (story_id, scene) references scene on delete cascade,
          foreign key (story_id, leads_to) references scene on delete cascade);
        create index choice_by_scene on choice (story_id, scene);
        create index choice_by_target on choice (story_id, leads_to)
        """,
    ),
    db.step(
      "create_fact_reveal_and_mention",
      """
        create table fact (
          story_id text not null references story on delete cascade,
          name text collate "C" not null,
          description text not null,
          primary key (story_id, name));
        create table reveal (
          story_id text not null,
          scene text collate "C" not null,
          fact text collate "C" not null,
          primary key (story_id, scene, fact),
          foreign key (story_id, scene) references scene on delete cascade,
          foreign key (story_id, fact) references fact on delete cascade);
        create index reveal_by_fact on reveal (story_id, fact);
        create table mention (
          id bigserial primary key,
          story_id text not null,
          scene text collate "C" not null,
          fact text collate "C" not null,
          line text not null,
          foreign key (story_id, scene) references scene on delete cascade,
          foreign key (story_id, fact) references fact on delete cascade);
        create index mention_by_scene on mention (story_id, scene);
        create index mention_by_fact on mention (story_id, fact)
        """,
    ),
    // Each story numbers its own choices and mentions, since the gaps in a shared sequence count
    // other people's. A story from before this step keeps its ids, and goes on from a round number
    // above them, which neither repeats a deleted id nor tells how far the sequence had got.
    db.step(
      "count_ids_by_story",
      """
        alter table story
          add column last_choice_id bigint not null default 1000000000,
          add column last_mention_id bigint not null default 1000000000;
        alter table story
          alter last_choice_id set default 0,
          alter last_mention_id set default 0;
        alter table choice alter id drop default, drop constraint choice_pkey, add primary key (story_id, id);
        alter table mention alter id drop default, drop constraint mention_pkey, add primary key (story_id, id);
        drop sequence choice_id_seq, mention_id_seq
        """,
    ).block_rollback(),
    // Has Postgres plan for 100 of these rows to a story, and 1 of those to a scene or a fact. If
    // it went by tiny stories, it would see no gain in finding a scene's rows by their own index.
    db.step(
      "plan_for_large_stories",
      """
        alter table choice
          alter story_id set (n_distinct = -0.01),
          alter scene set (n_distinct = 100), alter leads_to set (n_distinct = 100);
        alter table reveal
          alter story_id set (n_distinct = -0.01),
          alter scene set (n_distinct = 100), alter fact set (n_distinct = 100);
        alter table mention
          alter story_id set (n_distinct = -0.01),
          alter scene set (n_distinct = 100), alter fact set (n_distinct = 100)
        """,
    ).ignorable(),
    // The admin's token is a setting. A stored one would outlast a change of that.
    db.step(
      "store_no_token_for_admin",
      """
        update account set token_hash = null where id = 1;
        alter table account add check (id <> 1 or token_hash is null)
        """,
    ).ignorable(),
    // A fact that isn't needed is in the choice's `unless`. An older build would delete a fact that
    // a condition names, and so unlock its choice unnoticed.
    db.step(
      "create_condition",
      """
        create table condition (
          story_id text not null,
          choice bigint not null,
          fact text collate "C" not null,
          is_needed boolean not null,
          primary key (story_id, choice, fact),
          foreign key (story_id, choice) references choice on delete cascade,
          foreign key (story_id, fact) references fact on delete cascade);
        create index condition_by_fact on condition (story_id, fact);
        alter table condition
          alter story_id set (n_distinct = -0.01),
          alter choice set (n_distinct = 100), alter fact set (n_distinct = 100)
        """,
    ).block_rollback(),
    // These indexes still hold every row, but their `where` lets Postgres use each only for a
    // lookup by its own column. They have to be newer than their table's primary key (see
    // `plan_by_keys`).
    db.step(
      "create_choice_only_by_scene",
      "create index concurrently if not exists choice_only_by_scene on choice (story_id, scene) where scene is not null",
    ),
    db.step("drop_choice_by_scene", "drop index concurrently if exists choice_by_scene")
      .ignorable(),
    db.step(
      "create_choice_only_by_target",
      "create index concurrently if not exists choice_only_by_target on choice (story_id, leads_to) where leads_to is not null",
    ),
    db.step("drop_choice_by_target", "drop index concurrently if exists choice_by_target")
      .ignorable(),
    db.step(
      "create_reveal_only_by_fact",
      "create index concurrently if not exists reveal_only_by_fact on reveal (story_id, fact) where fact is not null",
    ),
    db.step("drop_reveal_by_fact", "drop index concurrently if exists reveal_by_fact").ignorable(),
    db.step(
      "create_mention_only_by_scene",
      "create index concurrently if not exists mention_only_by_scene on mention (story_id, scene) where scene is not null",
    ),
    db.step("drop_mention_by_scene", "drop index concurrently if exists mention_by_scene")
      .ignorable(),
    db.step(
      "create_mention_only_by_fact",
      "create index concurrently if not exists mention_only_by_fact on mention (story_id, fact) where fact is not null",
    ),
    db.step("drop_mention_by_fact", "drop index concurrently if exists mention_by_fact")
      .ignorable(),
    db.step(
      "create_condition_only_by_fact",
      "create index concurrently if not exists condition_only_by_fact on condition (story_id, fact) where fact is not null",
    ),
    db.step("drop_condition_by_fact", "drop index concurrently if exists condition_by_fact")
      .ignorable(),
  ]
}

// Postgres looks up what goes with each row that it deletes, and a wrong plan for that reads the
// whole story again each time. Its statistics can't be trusted to choose, since they may say that
// a large table is empty. A connection also keeps those plans, so call this before every delete
// from a table that another refers to, however small.
//
// So this leaves it only indexes, and has it go just by the rows that each would read. The choice
// is then between the lookup's own index and the primary key, which never seems to read fewer. If
// they seem equal, Postgres takes the newer index.
pub fn plan_by_keys(edit tx: Tx) {
  tx.execute("set local enable_seqscan = off")
  tx.execute("set local enable_bitmapscan = off")
  tx.execute("set local random_page_cost = 0")
  tx.execute("set local seq_page_cost = 0")
  tx.execute("set local cpu_operator_cost = 0")
  tx.execute("set local plan_cache_mode = force_generic_plan")
}
