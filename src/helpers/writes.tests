// A request for each route that writes, for the tests that go through them all.
import json
import ./notation { audio_in_austria, open, sole }

// Each is its least role, method, path and body.
pub const writes: List<(Text, Text, Text, Text)> = [
  ("admin", "POST", "/accounts", `{"name":"Eve again","role":"admin"}`),
  ("admin", "POST", "/accounts/2/token", `{}`),
  ("admin", "DELETE", "/accounts/2/token", `{}`),
  ("manager", "POST", "/books", `{"title":"Another","author":"Ida Marsh"}`),
  ("manager", "POST", "/books/1/contracts", `{"reference":"Corvo","licensee":"Corvo"}`),
  ("manager", "POST", "/contracts/2/grants", "\{{audio_in_austria},\"terms\":{json.encode(open)}}"),
  ("manager", "POST", "/contracts/1/returns", "\{{audio_in_austria}}"),
  ("manager", "POST", "/contracts/1/resales", "\{{audio_in_austria},\"buyer\":2}"),
  (
    "manager",
    "POST",
    "/contracts/1/amendments",
    "\{{audio_in_austria},\"terms\":{json.encode(sole)}}",
  ),
]
