// The tables, and the rules that the database checks before each commit.
import server/db
import server/db_rules
import server/idempotency_sql

pub type Migrations {}

// At startup the server runs any of these that it hasn't run before. To change a table, add a step
// at the end, and never edit one that has run.
pub Migrations is db.Schema {
  steps = [
    // Another app has another id, so neither starts on the other's database. Only change it if you
    // copy this project to begin a new app.
    db.app_id("052da435e46bbf49"),
    idempotency_sql.create_table,
    db.step(
      "create_account",
      """
        create table account (
          id bigserial primary key,
          name text not null,
          role text not null,
          token_hash bytea unique);
        insert into account (name, role) values ('admin', 'admin')
        """,
    ),
    db.step(
      "create_book",
      "create table book (id bigserial primary key, title text not null, author text not null)",
    ),
    // `above` lists the contracts from the publisher's own down to the one that this is under.
    db.step(
      "create_contract",
      """
        create table contract (
          id bigserial primary key,
          book_id bigint not null references book,
          reference text not null,
          licensee text not null,
          above bigint[] not null,
          under bigint generated always as (above[cardinality(above)]) stored,
          unique (book_id, reference),
          unique (book_id, id),
          foreign key (book_id, under) references contract (book_id, id))
        """,
    ),
    db.step(
      "create_grant_record",
      """
        create table grant_record (
          id bigserial primary key,
          contract_id bigint not null references contract,
          exclusive boolean not null,
          royalty_percent numeric(5, 2) not null check (royalty_percent between 0 and 100),
          conditions text not null,
          languages text[] not null check (cardinality(languages) > 0),
          territories text[] not null check (cardinality(territories) > 0),
          formats text[] not null check (cardinality(formats) > 0));
        create index grant_record_by_contract on grant_record (contract_id)
        """,
    ),
    db.step(
      "create_history",
      """
        create table history (
          id bigserial primary key,
          book_id bigint not null references book,
          recorded_at timestamptz not null default clock_timestamp(),
          account_id bigint not null references account,
          kind text not null,
          contract bigint not null references contract,
          rights jsonb not null,
          terms jsonb,
          buyer bigint references contract,
          changed bigint[] not null);
        create index history_by_book on history (book_id, id)
        """,
    ),
    // `above` decides who may share an exclusive right, and which sublicenses a return trims.
    db_rules.always(
      "chain_follows_parent",
      "contract",
      """
        above = coalesce(
          (select parent.above || parent.id from contract parent where parent.id = contract.under),
          array[]::bigint[])
        """,
    ),
    db.step("index_contract_by_parent", "create index contract_by_parent on contract (under)"),
    // A change reads its contracts' chains before it locks their book.
    db_rules.on_update(
      "contract_never_moves",
      "contract",
      "new.id = old.id and new.book_id = old.book_id and new.above = old.above",
    ),
  ]
}
