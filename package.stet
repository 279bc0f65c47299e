stet 55 sha384:26ddffcae810c9e652173bd82c143449b901fbec22662ef3d37be99e9c436ea6b13803723d2f2c6d0cbd96cded67af8a

// All that this program may access. If its code needs more, stet check says what to add.
limits src/main.stet
  may listen on ($HOST or 127.0.0.1):($PORT or 8080)
  may connect to $DATABASE_URL

  // One file says which rows a statement can reach. Plain SQL can reach any (stet doc POSTGRES).
  only src/access may use server/tables

  // One file adds the routes, so that each refuses a query name that it doesn't take.
  only src/routes may use verbs.Verbs.read, verbs.Verbs.query, verbs.Verbs.change, verbs.Verbs.write

  // Every change to a register takes its book's lock, in src/storage.
  only src/storage may use src/access.records, src/access.masked_records, src/access.records_to_change, src/register.Register.new
  only src/books may use src/access.books_at_startup
  only src/main may use db.all_read_committed
  nobody may use db.unchecked
