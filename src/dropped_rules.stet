// None of these rules is in force. A migration can't be removed once it has run, so a new database
// still adds each, and then drops it. Today's rules are in src/database.stet.
import server/db
import server/db_rules

pub const contract_holds_right_once: db.Step = db_rules.always(
  "contract_holds_right_once",
  "book",
  """
    not exists (
      with pool as materialized (
        select min(r.id) as id, r.contract_id, r.language_bits, r.format_bits,
          bit_or(r.territory_bits) as territory_bits,
          sum(bit_count(r.territory_bits)) > bit_count(bit_or(r.territory_bits)) as has_overlap
        from grant_record r where r.book_id = book.id
        group by r.contract_id, r.language_bits, r.format_bits)
      select 1 from pool where pool.has_overlap
      union all
      select 1 from pool a join pool b on a.contract_id = b.contract_id and a.id < b.id
      where bit_count(a.language_bits & b.language_bits) > 0
        and bit_count(a.territory_bits & b.territory_bits) > 0
        and bit_count(a.format_bits & b.format_bits) > 0)
    """,
)

pub const sublicense_stays_inside: db.Step = db_rules.always(
  "sublicense_stays_inside",
  "book",
  """
    not exists (
      with pool as materialized (
        select min(r.id) as id, r.contract_id, r.grantor, r.exclusive,
          r.language_bits, r.format_bits, bit_or(r.territory_bits) as territory_bits,
          bit_count(r.language_bits) * bit_count(bit_or(r.territory_bits))
            * bit_count(r.format_bits) as size
        from grant_record r where r.book_id = book.id
        group by r.contract_id, r.grantor, r.exclusive, r.language_bits, r.format_bits)
      select 1 from pool sub
      left join pool held on held.contract_id = sub.grantor
        and (held.exclusive or not sub.exclusive)
        and bit_count(sub.language_bits & held.language_bits) > 0
      where sub.grantor <> 0
      group by sub.id, sub.size
      having sub.size is distinct from sum(
        bit_count(sub.language_bits & held.language_bits)
        * bit_count(sub.territory_bits & held.territory_bits)
        * bit_count(sub.format_bits & held.format_bits)))
    """,
)

pub const exclusive_is_not_shared: db.Step = db_rules.always(
  "exclusive_is_not_shared",
  "book",
  """
    not exists (
      with pool as materialized (
        select min(r.id) as id, r.grantor, r.exclusive, r.language_bits, r.format_bits,
          bit_or(r.territory_bits) as territory_bits,
          sum(bit_count(r.territory_bits)) > bit_count(bit_or(r.territory_bits)) as has_overlap
        from grant_record r where r.book_id = book.id
        group by r.grantor, r.exclusive, r.language_bits, r.format_bits)
      select 1 from pool where pool.exclusive and pool.has_overlap
      union all
      select 1 from pool a join pool b on a.grantor = b.grantor
      where a.exclusive and (a.id < b.id or not b.exclusive)
        and bit_count(a.language_bits & b.language_bits) > 0
        and bit_count(a.territory_bits & b.territory_bits) > 0
        and bit_count(a.format_bits & b.format_bits) > 0)
    """,
)
