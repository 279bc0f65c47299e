// Handing out, replacing and revoking accounts' tokens.
import json
import sim
import tasks
import server/scenarios { kill, start, wait }
import server/test_db
import /src/database
import /src/helpers/desk { add_user, admin, with_desk, with_token }
import /src/helpers/hand_edits { by_hand, saved_rows }
import /src/helpers/notation { open }
import /src/helpers/replies { expect_conflict, statuses_of }
import /src/helpers/writes { writes }
import /src/main { admin_token, with_server, with_upgrade }

with main

test "only admins hand out tokens, and a token ends when it's replaced or revoked" {
  with_server(() => {
    (mia, abe) = (add_user("mia", "manager"), add_user("abe", "agent"))
    expect admin().get("/accounts").text_at("items.2.role") == "agent"
    expect mia.get("/books").status() == 200 and abe.get("/books").status() == 200
    expect mia.post("/accounts/2/token", "").status() == 403

    expect admin().post("/accounts/2/token", "").status() == 201
    expect admin().delete("/accounts/3/token").status() == 204
    expect mia.get("/books").status() == 401 and abe.get("/books").status() == 401
  })
}

// Accounts 1 and 2 are admins, and each has a stored token.
fn save_old_tokens() {
  by_hand().send("update account set token_hash = sha256('the first token') where id = 1")
  by_hand().send(
    "insert into account (name, role, token_hash) values ('eve', 'admin', sha256('the second token'))"
  )
}

test "account 1 signs in only by ADMIN_TOKEN, and nobody is told that its token has ended" {
  with_upgrade(database.before_clearing_admin_token, save_old_tokens, () => {
    eve = with_token("eve", "the second token")
    mia = add_user("mia", "manager")
    for method in ["DELETE", "POST"] {
      for caller in [admin(), eve] {
        refused = caller.call(method, "/accounts/1/token", "")
        expect_conflict(refused, "admin_token")
        expect refused.contains("ADMIN_TOKEN") and refused.contains("restart")
      }

      expect mia.call(method, "/accounts/1/token", "").status() == 403
    }

    expect with_token("first", "the first token").get("/accounts").status() == 401
    expect test_db.rows("select id from account where id = 1 and token_hash is null").size == 1
    expect eve.get("/accounts").status() == 200 and admin().get("/accounts").status() == 200
    expect admin().delete("/accounts/2/token").status() == 204
    expect eve.get("/accounts").status() == 401
  })
}

test "a revocation that repeats an idempotency key ends the token that the account has now" {
  with_server(() => {
    _ = add_user("mia", "manager")
    keyed = admin().with_header("idempotency-key", "k")
    expect keyed.delete("/accounts/2/token").status() == 204
    mia = with_token("mia", admin().post("/accounts/2/token", "").text_at("token"))
    expect keyed.delete("/accounts/2/token").status() == 204
    expect mia.get("/books").status() == 401
  })
}

// An older copy of the server stores a token for any account, as a hand edit does.
type TokenStep = replace | revoke | store_by_hand | restart
type TokenSteps = List<TokenStep> where it.size <= 12

test "once an admin is told that an account's token has ended, no earlier one signs in" (
  steps: TokenSteps,
) {
  set_time_limit(2m)
  with_server(() => {
    for name in ["eve", "ivo"] {
      _ = admin().post("/accounts", json.object().text("name", name).text("role", "admin").finish())
    }

    // Each token that there has been, with its account and whether it should sign in.
    var tokens: List<(Text, Int, Bool)> = [(admin_token, 1, true)]
    for at, step in steps {
      id = Sim.below(3) + 1
      caller = sim.one_of([admin(), admin().with_header("idempotency-key", "{step.name} {id}")])
      var new: Text? = none
      match step {
        :replace | :revoke => {
          reply = caller.call(
            if step == :replace { "POST" } else { "DELETE" },
            "/accounts/{id}/token",
            "",
          )
          if id == 1 and reply.status() == 409 { continue }
          expect reply.status() == if step == :replace { 201 } else { 204 }
          if step == :replace { new = reply.text_at("token") }
          for edit token in tokens {
            if token.1 == id { token.2 = false }
          }
        }
        :store_by_hand => {
          stored = "stored token {at}"
          by_hand().send(
            "update account set token_hash = sha256(convert_to({stored}, 'UTF8')) where id = {id}"
          )
          new = stored
          for edit token in tokens[1..] {
            if token.1 == id { token.2 = false }
          }
        }
        :restart => {
          kill()
          start([])
        }
      }

      if new is some(token) { tokens.push((token, id, id != 1)) }
      for (token, _, signs_in) in tokens {
        status = with_token("holder", token).get("/accounts").status()
        expect status == if signs_in { 200 } else { 401 }
      }
    }
  })
}

// ## A token that ends while it's in use

test "an admin can't outlast a revocation by replacing their own token at that moment" {
  with_desk(desk => {
    eve = add_user("eve", "admin")
    [revoked, replaced] = desk.race(2, at => {
      if at == 0 { admin().delete("/accounts/4/token") } else { eve.post("/accounts/4/token", "") }
    }) else panic("there are two replies")

    expect revoked.status() == 204 and replaced.status() is 201 | 401
    last = if replaced.status() == 201 { with_token("eve", replaced.text_at("token")) } else { eve }
    expect last.get("/accounts").status() == 401
  })
}

test "of two admins who revoke each other at once, only one succeeds" {
  with_desk(desk => {
    admins = [add_user("eve", "admin"), add_user("ivo", "admin")]
    statuses = statuses_of(desk.race(2, at => admins[at].delete("/accounts/{5 - at}/token")))
    expect statuses.sorted() == [204, 401]
    expect admins.map(it => it.get("/accounts").status() == 200) == statuses.map(it => it == 204)
  })
}

test "once an admin is told that a token has ended, nothing more is saved with it" {
  set_time_limit(5m)
  (role, method, path, body) = each(writes)
  ending = each("DELETE", "POST")

  // A body that's held back puts the revocation between the sign-in and the write.
  delay = each(0s, 1s)
  with_desk(desk => {
    _ = (desk.license("Adler", "de / AT DE / audio", open), desk.contract("Biene"))
    eve = add_user("eve", role).with_slow_body(delay)
    desk.open_connections(2)
    outcomes = simulate(only: [], () => tasks.map_index(2, at => {
      reply = if at == 0 {
        admin().call(ending, "/accounts/4/token", "")
      } else {
        eve.call(method, path, body)
      }

      (reply.status(), saved_rows())
    }))

    expect outcomes[0].0 is 201 | 204 and outcomes[1].0 is 201 | 204 | 401
    expect outcomes[0].1 == saved_rows()
  })
}

test "a revocation isn't answered before a change that's waiting for its book" {
  with_desk(desk => {
    adler = desk.license("Adler", "de / DE / audio")
    desk.open_connections(2)
    _ = tasks.map_index(3, at => match at {
      0 => by_hand().lock_books(2s)
      1 => {
        wait(500ms)
        expect desk.take_back(adler, "* / * / *").status() == 201
      }
      else => {
        wait(1s)
        expect admin().delete("/accounts/2/token").status() == 204
        expect test_db.rows("select id from grant_record").is_empty()
      }
    })
  })
}
