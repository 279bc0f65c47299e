// Dated licenses that several tests begin with.
import /src/register { Terms }
import ./desk { Desk }
import ./notation { french, sole }
import ./replies { changed_by }

// Adds Adler, Berg and Lauscher, who is under Adler. Only Adler has rights yet.
pub fn german_contracts(desk: Desk) -> (Int, Int, Int) {
  adler = desk.license("Adler", "de / AT DE / ebook audio @ 2027-01-01..2033-12-31")
  (adler, desk.contract("Berg"), desk.contract("Lauscher", under: adler))
}

// Berg follows Adler, Lauscher sublicenses the audio, and Adler then hands some of it back.
pub fn german_deals(desk: Desk) -> (Int, Int, Int) {
  (adler, berg, lauscher) = german_contracts(desk)
  expect desk.grant(berg, "de / DE / audio @ 2034-01-01..2040-12-31").status() == 201
  expect desk.grant(lauscher, "de / AT DE / audio @ 2028-01-01..2032-12-31").status() == 201
  expect changed_by(desk.take_back(adler, "de / AT / audio @ 2030-07-01..")) == [adler, lauscher]
  (adler, berg, lauscher)
}

const dearer = Terms { ..sole, royalty_percent: 10 }

// Roux holds one right from 2027 to 2031, and its royalty rises in 2030.
pub fn rising_royalty(desk: Desk) -> Int {
  roux = desk.license("Roux", french(["2027-01-01..2028-02-28"]))
  expect desk.grant(roux, french(["2028-03-01..2029-12-31"])).status() == 201
  expect desk.held(roux)
    == ["sole 8.00: {french(["2027-01-01..2028-02-28", "2028-03-01..2029-12-31"])}"]
  expect desk.grant(roux, french(["2028-02-29..2028-02-29"])).status() == 201
  expect desk.held(roux) == ["sole 8.00: {french(["2027-01-01..2029-12-31"])}"]
  expect desk.grant(roux, french(["2030-01-01..2031-12-31"]), dearer).status() == 201
  roux
}

// Petit sublicenses from Roux across the rise, and Roux then resells a year that spans it to Blanc.
pub fn french_deals(desk: Desk) -> (Int, Int, Int) {
  roux = rising_royalty(desk)
  petit = desk.license("Petit", french(["2028-01-01..2031-12-31"]), under: roux)
  blanc = desk.contract("Blanc")
  expect desk.resell(roux, blanc, french(["2029-07-01..2030-06-30"])).status() == 201
  (roux, petit, blanc)
}
