// Loads and saves a book's register. Nothing else reads or writes its records.
import error
import sql { Row }
import time { Date }
import server/db { Tx }
import ./access { Agent, Manager }
import ./codes { SavedScope }
import ./history
import ./register { Chain, Grant, Grants, Register, Terms, holds }
import ./scopes { Right, Scope }

// Each request loads all of a book's records, so this bounds its work.
const max_records = 5_000

data StoredRecord is Row { chain: Chain, terms: Terms, saved: SavedScope }
data NewRecord is Row { contract_id: Int, terms: Terms, saved: SavedScope }

pub fn load(manager: Manager, edit tx: Tx, book_id: Int) -> Register {
  load_from(access.records(manager), manager.caller, edit tx, book_id)
}

// Has every right and whether it's exclusive, but no royalties or conditions. That's enough for an
// agent's questions (register.answers_ignore_royalties).
pub fn load_masked(agent: Agent, edit tx: Tx, book_id: Int) -> Register {
  load_from(access.masked_records(agent), agent, edit tx, book_id)
}

fn load_from(
  records: sql.Rows<access.Record>,
  agent: Agent,
  edit tx: Tx,
  book_id: Int,
) -> Register {
  stored = tx.all<StoredRecord>("""
    select contract.above || contract.id as chain,
      exclusive, royalty_percent, conditions, languages, territories, formats, first_day, last_day
    from {records} record join {access.contracts(agent)} on contract.id = contract_id
    where contract.book_id = {book_id} order by record.id
    """)

  var grants = Grants()
  for record in take stored {
    // Leaving such a record out would show its rights as free.
    scope =
      record.saved.scope() else fail error.other("book {book_id} has a record with an unknown code")

    grants.get_or_insert(Grant { chain: record.chain, terms: record.terms }, []).push(scope)
  }

  Register(grants)
}

// The register after a change, and the contracts whose rights it changed.
pub data Outcome { register: Register, changed: List<Int> }

// Makes one change to a book's register, and adds `request` to its history. The book stays locked
// until the transaction ends, so each change sees all those before it.
pub fn change(
  manager: Manager,
  edit tx: Tx,
  book_id: Int,
  request: history.Request,
  apply: fn(edit Register) fails error.Error,
) -> Outcome {
  // The book is read only once it's locked.
  claim before load(_, _, loaded_id) { lock(_, _, loaded_id) returned _ }

  // After it's saved, it's read again, and has exactly the rights and terms that it should.
  claim after save(_, _, _, _) returned _ { load(_, _, book_id) called }
  claim if succeeds {
    last load(_, _, book_id) returned saved and every grant: Grant, right: Right {
      holds(saved.grants, grant, right) == holds(result.register.grants, grant, right)
    }
  }

  lock(manager, edit tx, book_id)
  before = load(manager, edit tx, book_id)
  var after = copy before
  apply(edit after)
  if after.record_count() > max(max_records, before.record_count()) {
    fail error.conflict("A book has at most {max_records} records.", code: "too_many_records")
  }

  changed = register.changed_contracts(before, after).keys().sorted()
  save(manager, edit tx, after, changed)

  // The database's rules can't tell that a right was lost, and it would then be sold again.
  if not register.changed_contracts(after, load(manager, edit tx, book_id)).is_empty() {
    fail error.other("book {book_id} didn't read back as it was saved")
  }

  history.add(manager, edit tx, book_id, request, changed)
  Outcome { register: after, changed }
}

fn lock(manager: Manager, edit tx: Tx, book_id: Int) {
  books = access.books_to_change(manager)
  _ = error.found(tx.one<Int>("select id from {books} where id = {book_id} for no key update"))
}

fn save(manager: Manager, edit tx: Tx, after: Register, changed: [Int]) {
  var rows = List<NewRecord>()
  for grant, records in after.grants {
    if not changed.has(grant.contract()) { continue }
    for scope in records {
      rows.push(NewRecord {
        contract_id: grant.contract(),
        terms: copy grant.terms,
        saved: codes.to_saved(scope),
      })
    }
  }

  records = access.records_to_change(manager)
  tx.execute("delete from {records} where contract_id = any({changed})")
  _ = tx.insert_all(records, rows)
}

// ## Where rights end

// A day on which a contract holds some right that it doesn't hold on the next.
pub data End { last_day: Date, contract_id: Int }
pub End is Row

data NearbyRecord is Row { contract_id: Int, end_day: Date, saved: SavedScope }

// Returns the contract's records that end on that day or begin on the next, for each of `ends`. Its
// records never overlap, so no others bear on what expires.
pub fn load_around(agent: Agent, edit tx: Tx, ends: [End]) -> Map<End, List<Scope>> {
  (ids, days) = (ends.map(end => end.contract_id), ends.map(end => end.last_day))
  stored = tx.all<NearbyRecord>("""
    select contract_id, end_day, languages, territories, formats, first_day, last_day
    from unnest({ids}::bigint[], {days}::date[]) wanted (contract_id, end_day)
      join {access.masked_records(agent)} record using (contract_id)
    where last_day = end_day or first_day = end_day + 1
    """)

  var nearby = Map<End, List<Scope>>()
  for record in stored {
    scope = record.saved.scope()
      else fail error.other("contract {record.contract_id} has a record with an unknown code")

    nearby.get_or_insert(End { last_day: record.end_day, contract_id: record.contract_id }, [])
      .push(scope)
  }

  nearby
}
