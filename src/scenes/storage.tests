// Records that don't load, or don't read back as they were saved.
import /src/helpers/desk { with_desk }
import /src/helpers/hand_edits { by_hand }
import /src/helpers/notation { sole }
import /src/main
import /src/register { Terms }

with main

test "a stored record that can't be read is an error, and never shows its rights as free" {
  with_desk(desk => {
    _ = desk.license("Adler", "en / GB / audio")
    by_hand().send("update grant_record set territories = array['UK']")

    expect desk.agent.get("/books/{desk.book}/free").status() == 500
    expect desk.grant(desk.contract("Biene"), "en / GB / audio").status() == 500
  })
}

// A trigger stands in for a slip in saving. None of these breaks a rule that the database checks.
test "a change that doesn't read back as it was saved is undone" {
  slip = each(["lose", "widen", "reprice"])
  with_desk(desk => {
    adler = desk.license("Adler", "de / AT DE / audio")
    by_hand().send("""
      create function slip() returns trigger language plpgsql as $$
      begin
        case new.conditions
          when 'lose' then return null;
          when 'widen' then new.territories := new.territories || array['LU'];
          when 'reprice' then new.royalty_percent := 9;
          else null;
        end case;
        return new;
      end $$
      """)
    by_hand().send(
      "create trigger a_slip before insert on grant_record for each row execute function slip()"
    )

    expect desk.grant(adler, "de / CH / audio", Terms { ..sole, conditions: slip }).status() == 500
    expect desk.held(adler) == ["sole 8.00: de / AT DE / audio"]
    expect desk.history_size() == 1
    expect desk.grant(adler, "de / CH / audio").status() == 201
  })
}
