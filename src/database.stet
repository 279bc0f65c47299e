// Today's tables, and the rules that the database checks before each commit, whoever writes to it.
// The migrations that make them are grouped by subject, and `Migrations`, at the end, puts them in
// order. Never edit one that has run. To change a table or a rule, add another to that list.
import server/db
import server/db_rules
import server/idempotency_sql
import ./dropped_rules

// ## Accounts

// `token_hash` is null while an account has no token.
const create_account: db.Step = db.step(
  "create_account",
  """
    create table account (
      id bigserial primary key,
      name text not null,
      role text not null,
      token_hash bytea unique);
    insert into account (name, role) values ('admin', 'admin')
    """,
)

// Account 1 signs in only by ADMIN_TOKEN. Nobody could revoke a stored token of its own, and an
// older copy of the server would accept one.
const clear_stored_admin_token: db.Step =
  db.step("clear_stored_admin_token", "update account set token_hash = null where id = 1")

// ## Books

const create_book: db.Step = db.step(
  "create_book",
  "create table book (id bigserial primary key, title text not null, author text not null)",
)

// `match_key` is how a book's title and author are read for duplicates and searches. The server
// fills it in (src/books.stet), and the trigger clears one that a hand edit would leave out of
// date. It can be too long for a b-tree.
const add_book_match_key: db.Step = db.step(
  "add_book_match_key",
  """
    alter table book add column match_key text;
    create index book_by_match_key on book using hash (match_key);
    create index book_without_match_key on book (id) where match_key is null;

    create function clear_match_key() returns trigger language plpgsql as $$
    begin
      new.match_key := null;
      return new;
    end $$;

    create trigger clear_match_key before update of title, author on book
      for each row execute function clear_match_key()
    """,
)

// ## Contracts

// `above` lists the contracts from the publisher's own down to the one that this is under.
const create_contract: db.Step = db.step(
  "create_contract",
  """
    create table contract (
      id bigserial primary key,
      book_id bigint not null references book,
      reference text not null,
      licensee text not null,
      above bigint[] not null,
      under bigint generated always as (above[cardinality(above)]) stored,
      unique (book_id, reference),
      unique (book_id, id),
      foreign key (book_id, under) references contract (book_id, id))
    """,
)

const index_contract_by_parent: db.Step =
  db.step("index_contract_by_parent", "create index contract_by_parent on contract (under)")

// `above` decides who may share an exclusive right, and which sublicenses a return trims.
const chain_follows_parent: db.Step = db_rules.always(
  "chain_follows_parent",
  "contract",
  """
    above = coalesce(
      (select parent.above || parent.id from contract parent where parent.id = contract.under),
      array[]::bigint[])
    """,
)

// A change reads its contracts' chains before it locks their book.
const contract_never_moves: db.Step = db_rules.on_update(
  "contract_never_moves",
  "contract",
  "new.id = old.id and new.book_id = old.book_id and new.above = old.above",
)

// ## Records
// A row of `grant_record` says that a contract holds every combination of some codes and days, on
// one set of terms. Together, the steps below give it these columns. Only `id` has a default.
//
// A writer gives all of these:
//   contract_id
//   exclusive, royalty_percent, conditions      The terms.
//   languages, territories, formats             Lists of codes, never empty and with no `*`.
//   first_day, last_day                         Both are included. 1900-01-01 stands for no start,
//                                               and 9999-12-31 for no end.
// The database fills these in:
//   book_id                                     The contract's book.
//   grantor                                     The contract above, or 0 for the publisher.
//   language_bits, territory_bits, format_bits  Each list of codes as a set of bits.
//
// It's indexed by `book_id`, and by `contract_id` and `first_day`. That second index comes from
// `create_expiry`, which drops the one on `contract_id` alone.

const create_grant_record: db.Step = db.step(
  "create_grant_record",
  """
    create table grant_record (
      id bigserial primary key,
      contract_id bigint not null references contract,
      exclusive boolean not null,
      royalty_percent numeric(5, 2) not null check (royalty_percent between 0 and 100),
      conditions text not null,
      languages text[] not null check (cardinality(languages) > 0),
      territories text[] not null check (cardinality(territories) > 0),
      formats text[] not null check (cardinality(formats) > 0));
    create index grant_record_by_contract on grant_record (contract_id)
    """,
)

// The rules about rights compare bits, since comparing the lists themselves is too slow for a large
// book. A code's bit comes from its first and last letters, and a test checks that no two codes of
// a list share one.
const add_grant_record_bits: db.Step = db.step(
  "add_grant_record_bits",
  """
    create function code_bits(codes text[]) returns bit(676) language plpgsql immutable as $$
    declare bits bit(676) := 0::bit(676); code text;
    begin
      foreach code in array codes loop
        bits := set_bit(bits, (ascii(code) % 32 - 1) * 26 + ascii(right(code, 1)) % 32 - 1, 1);
      end loop;
      return bits;
    end $$;

    alter table grant_record
      add column book_id bigint,
      add column grantor bigint,
      add column language_bits bit(676),
      add column territory_bits bit(676),
      add column format_bits bit(676);

    create function fill_grant_record() returns trigger language plpgsql as $$
    begin
      select book_id, coalesce(under, 0) into strict new.book_id, new.grantor
        from contract where id = new.contract_id;
      new.language_bits := code_bits(new.languages);
      new.territory_bits := code_bits(new.territories);
      new.format_bits := code_bits(new.formats);
      return new;
    end $$;

    create trigger fill before insert or update on grant_record
      for each row execute function fill_grant_record();
    update grant_record set contract_id = contract_id;
    create index grant_record_by_book on grant_record (book_id)
    """,
)

// The bits would miss the rights of a list that had a wildcard or a null.
const add_codes_are_spelled_out: db.Step = db.step(
  "add_codes_are_spelled_out",
  """
    alter table grant_record add constraint codes_are_spelled_out
      check (('*' <> all(languages || territories || formats)) is true) not valid
    """,
)

const validate_codes_are_spelled_out: db.Step = db.step(
  "validate_codes_are_spelled_out",
  "alter table grant_record validate constraint codes_are_spelled_out",
)

// The two defaults here are gone: `drop_default_days` removes them. A build from before dates would
// take every record to be for all days, and save it again that way, so it must not start.
const add_grant_record_days: db.Step = db.step(
  "add_grant_record_days",
  """
    alter table grant_record
      add column first_day date not null default '1900-01-01',
      add column last_day date not null default '9999-12-31',
      add constraint days_are_in_order
        check ('1900-01-01' <= first_day and first_day <= last_day and last_day <= '9999-12-31')
    """,
).block_rollback()

// A copy from before dates that's still running saves records without their days, and defaults
// would make them perpetual. All that it can still save is a return that leaves no records in the
// contracts that it changes, which is right whatever their days were.
const drop_default_days: db.Step = db.step(
  "drop_default_days",
  "alter table grant_record alter first_day drop default, alter last_day drop default",
)

// ## The three rules about rights
// Each is checked once for each book that a transaction writes to. Each names `grant_record` just
// once, since it's checked again for each mention.
//
// Comparing every pair of a book's records would be too slow, so each rule first gathers them into
// pools, whose records all have the same languages and formats.

// No contract holds a right twice on one day.
//
// Here a pool's records have the same contract too, so two of them overlap exactly if they share a
// territory and a day. The sweep looks for that on each day that one begins or ends: a territory
// that's held twice counts twice in the sum, but cancels out of the `bit_xor`. Records of different
// pools are compared in pairs, but only if the pools themselves meet.
const contract_holds_right_once_a_day: db.Step = db_rules.always(
  "contract_holds_right_once_a_day",
  "book",
  """
    not exists (
      with pool as materialized (
        select min(r.id) as id, r.contract_id, r.language_bits, r.format_bits,
          min(r.first_day) as first_day, max(r.last_day) as last_day,
          bit_or(r.territory_bits) as territory_bits, array_agg(r.territory_bits) as places,
          array_agg(r.first_day) as firsts, array_agg(r.last_day) as lasts
        from grant_record r where r.book_id = book.id
        group by r.contract_id, r.language_bits, r.format_bits),
      sweep as (
        select sum(edge.step * bit_count(x.bits)) over (partition by pool.id order by edge.on_day)
          > bit_count(bit_xor(x.bits) over (partition by pool.id order by edge.on_day))
          as has_overlap
        from pool, unnest(pool.places, pool.firsts, pool.lasts) x (bits, first_day, last_day),
          lateral (values (x.first_day, 1), (x.last_day + 1, -1)) edge (on_day, step))
      select 1 from sweep where sweep.has_overlap
      union all
      select 1 from pool a join pool b on a.contract_id = b.contract_id and a.id < b.id
      where a.first_day <= b.last_day and b.first_day <= a.last_day
        and bit_count(a.language_bits & b.language_bits) > 0
        and bit_count(a.territory_bits & b.territory_bits) > 0
        and bit_count(a.format_bits & b.format_bits) > 0
        and exists (
          select 1 from unnest(a.places, a.firsts, a.lasts) x (bits, first_day, last_day),
            unnest(b.places, b.firsts, b.lasts) y (bits, first_day, last_day)
          where x.first_day <= y.last_day and y.first_day <= x.last_day
            and bit_count(x.bits & y.bits) > 0))
    """,
)

// On no day does a sublicense cover more than the contract above it, and it's exclusive only where
// that is.
//
// Here a pool's records have the same contract, exclusivity and days too, so it covers every
// combination of its codes and days, and `size` counts those. No contract holds a right twice, so a
// grantor's pools don't overlap. A sublicense's pool is therefore inside them exactly if what it
// shares with each adds up to its size. An exclusive pool counts only the grantor's exclusive ones.
const sublicense_stays_inside_each_day: db.Step = db_rules.always(
  "sublicense_stays_inside_each_day",
  "book",
  """
    not exists (
      with pool as materialized (
        select min(r.id) as id, r.contract_id, r.grantor, r.exclusive, r.first_day, r.last_day,
          r.language_bits, r.format_bits, bit_or(r.territory_bits) as territory_bits,
          bit_count(r.language_bits) * bit_count(bit_or(r.territory_bits))
            * bit_count(r.format_bits) * (r.last_day - r.first_day + 1) as size
        from grant_record r where r.book_id = book.id
        group by r.contract_id, r.grantor, r.exclusive, r.language_bits, r.format_bits,
          r.first_day, r.last_day)
      select 1 from pool sub
      left join pool held on held.contract_id = sub.grantor
        and (held.exclusive or not sub.exclusive)
        and sub.first_day <= held.last_day and held.first_day <= sub.last_day
        and bit_count(sub.language_bits & held.language_bits) > 0
      where sub.grantor <> 0
      group by sub.id, sub.size
      having sub.size is distinct from sum(
        bit_count(sub.language_bits & held.language_bits)
        * bit_count(sub.territory_bits & held.territory_bits)
        * bit_count(sub.format_bits & held.format_bits)
        * (least(sub.last_day, held.last_day) - greatest(sub.first_day, held.first_day) + 1)))
    """,
)

// On no day do two unrelated contracts hold a right that either has exclusively.
//
// Sublicenses stay inside the contracts above them. So if two unrelated contracts shared such a
// right, so would the two where their chains of title part, which have the same grantor. Only those
// are compared, so here a pool's records have the same grantor and exclusivity.
//
// The sweep finds a territory that an exclusive pool has twice on one day, which counts twice in
// the sum but cancels out of the `bit_xor`. Records of different pools are compared in pairs, but
// only if the pools meet and one is exclusive.
const exclusive_is_not_shared_on_any_day: db.Step = db_rules.always(
  "exclusive_is_not_shared_on_any_day",
  "book",
  """
    not exists (
      with pool as materialized (
        select min(r.id) as id, r.grantor, r.exclusive, r.language_bits, r.format_bits,
          min(r.first_day) as first_day, max(r.last_day) as last_day,
          bit_or(r.territory_bits) as territory_bits, array_agg(r.territory_bits) as places,
          array_agg(r.first_day) as firsts, array_agg(r.last_day) as lasts
        from grant_record r where r.book_id = book.id
        group by r.grantor, r.exclusive, r.language_bits, r.format_bits),
      sweep as (
        select sum(edge.step * bit_count(x.bits)) over (partition by pool.id order by edge.on_day)
          > bit_count(bit_xor(x.bits) over (partition by pool.id order by edge.on_day))
          as has_overlap
        from pool, unnest(pool.places, pool.firsts, pool.lasts) x (bits, first_day, last_day),
          lateral (values (x.first_day, 1), (x.last_day + 1, -1)) edge (on_day, step)
        where pool.exclusive)
      select 1 from sweep where sweep.has_overlap
      union all
      select 1 from pool a join pool b on a.grantor = b.grantor
      where a.exclusive and (a.id < b.id or not b.exclusive)
        and a.first_day <= b.last_day and b.first_day <= a.last_day
        and bit_count(a.language_bits & b.language_bits) > 0
        and bit_count(a.territory_bits & b.territory_bits) > 0
        and bit_count(a.format_bits & b.format_bits) > 0
        and exists (
          select 1 from unnest(a.places, a.firsts, a.lasts) x (bits, first_day, last_day),
            unnest(b.places, b.firsts, b.lasts) y (bits, first_day, last_day)
          where x.first_day <= y.last_day and y.first_day <= x.last_day
            and bit_count(x.bits & y.bits) > 0))
    """,
)

// ## Expiries

// `expiry` has each day on which a contract holds some right that it doesn't hold on the next. The
// database keeps it up to date, whoever writes a record.
//
// A contract's records never overlap. So one's rights can only carry on in those that begin the day
// after it ends, and they all do if what it shares with each adds up to all that it has.
//
// Writers take turns on the contract's row, so that the last of them sees all of its records. The
// function's plans are kept while the table grows, so they have to use `grant_record_by_start`.
const create_expiry: db.Step = db.step(
  "create_expiry",
  """
    create table expiry (
      last_day date not null,
      contract_id bigint not null references contract,
      primary key (last_day, contract_id));
    create index expiry_by_contract on expiry (contract_id);
    create index grant_record_by_start on grant_record (contract_id, first_day);
    drop index grant_record_by_contract;

    create function find_expiries() returns trigger language plpgsql
      set enable_seqscan = off as $$
    declare ids bigint[] := array(select distinct contract_id from touched);
    begin
      perform from contract where id = any(ids) order by id for no key update;
      delete from expiry where contract_id = any(ids);
      insert into expiry
      select distinct last_day, contract_id from grant_record ending
      where contract_id = any(ids) and last_day < '9999-12-31'
        and bit_count(language_bits) * bit_count(territory_bits) * bit_count(format_bits) > (
          select coalesce(sum(
            bit_count(ending.language_bits & renewal.language_bits)
            * bit_count(ending.territory_bits & renewal.territory_bits)
            * bit_count(ending.format_bits & renewal.format_bits)), 0)
          from grant_record renewal
          where renewal.contract_id = ending.contract_id
            and renewal.first_day = ending.last_day + 1
            and bit_count(ending.language_bits & renewal.language_bits) > 0);
      return null;
    end $$;

    create trigger expiries_of_inserted after insert on grant_record
      referencing new table as touched execute function find_expiries();
    create trigger expiries_of_deleted after delete on grant_record
      referencing old table as touched execute function find_expiries();
    create trigger expiries_of_replaced after update on grant_record
      referencing old table as touched execute function find_expiries();
    create trigger expiries_of_updated after update on grant_record
      referencing new table as touched execute function find_expiries()
    """,
)

// ## History

// An entry for each change (src/history.stet). `changed` lists the contracts that it touched.
const create_history: db.Step = db.step(
  "create_history",
  """
    create table history (
      id bigserial primary key,
      book_id bigint not null references book,
      recorded_at timestamptz not null default clock_timestamp(),
      account_id bigint not null references account,
      kind text not null,
      contract bigint not null references contract,
      rights jsonb not null,
      terms jsonb,
      buyer bigint references contract,
      changed bigint[] not null);
    create index history_by_book on history (book_id, id)
    """,
)

// ## The order of the migrations

pub type Migrations {}

// At startup the server runs any of these that it hasn't run before, so a new one goes at the end.
pub Migrations is db.Schema {
  steps = [
    // Another app has another id, so neither starts on the other's database. Only change it if you
    // copy this project to begin a new app.
    db.app_id("052da435e46bbf49"),
    idempotency_sql.create_table,
    create_account,
    create_book,
    create_contract,
    create_grant_record,
    create_history,
    chain_follows_parent,
    index_contract_by_parent,
    contract_never_moves,
    add_grant_record_bits,
    dropped_rules.contract_holds_right_once,
    dropped_rules.sublicense_stays_inside,
    dropped_rules.exclusive_is_not_shared,
    add_codes_are_spelled_out,
    validate_codes_are_spelled_out,
    add_book_match_key,
    add_grant_record_days,
    contract_holds_right_once_a_day,
    sublicense_stays_inside_each_day,
    exclusive_is_not_shared_on_any_day,
    db_rules.drop("contract_holds_right_once"),
    db_rules.drop("sublicense_stays_inside"),
    db_rules.drop("exclusive_is_not_shared"),
    create_expiry,
    clear_stored_admin_token,
    drop_default_days,
  ]
}
