// These tests run the real server beside an empty database, on a simulated network and clock.
import json
import keys { FakeKeys }
import tasks
import server/db { Schema }
import server/scenarios {
  Reply, TestClient, anonymous, as_user, becomes_true, day, kill, start, wait,
}
import server/test_db

with scenarios

const admin_token: Str = "the admin's token for tests"

// The test database accepts any client, so its password is empty.
with Keys, KeyChecks =
  FakeKeys.with_keys([("DATABASE_URL", "".bytes), ("ADMIN_TOKEN", admin_token.bytes)])

fn with_server(scene: fn()) { test_db.run(main, database.Migrations.steps, scene) }

fn with_token(name: Str, token: Str) -> TestClient {
  as_user(name).with_header("authorization", "Bearer {token}")
}

fn admin() -> TestClient { with_token("admin", admin_token) }

fn add_member(name: Str) -> TestClient {
  body = json.object().text("name", name).text("role", "member").finish()
  id = admin().post("/accounts", body).int_at("id")
  with_token(name, admin().post("/accounts/{id}/token", "").text_at("token"))
}

test "only staff add books" {
  with_server(() => {
    book = `{"title":"The Salt Road","author":"Ida Marsh"}`
    expect anonymous().post("/books", book).status() == 401
    expect add_member("ann").post("/books", book).status() == 403
    expect admin().post("/books", book).text_at("title") == "The Salt Road"
    expect admin().post("/books", `{"title":"","author":"Ida Marsh"}`).status() == 400
  })
}
