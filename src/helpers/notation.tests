// Short ways to write rights and terms in a test.
import /src/codes { Rights }
import /src/register { Percent, Terms }

// Reads a short form of some rights, such as "de / AT DE / audio ebook". Days may follow, as in
// "de / DE / audio @ 2027-01-01..2033-12-31", and either date may be left out.
pub fn rights(text: Str) -> Rights {
  (listed, days) = text.cut('@')
  [languages, territories, formats] = listed.split('/')
      .map(part => part.words().map(word => Text(word)))
    else panic("rights have three parts")
  [from, until] = (days else "..").trim()
      .split_text("..")
      .map(date => if date.is_empty() { none } else { some(Text(date)) })
    else panic("days have two ends")
  Rights { languages, territories, formats, from, until }
}

// Writes records in that short form.
pub fn shown(records: [Rights]) -> Text {
  records
    .map(it => {
      listed = [it.languages, it.territories, it.formats].map(part => part.join(" ")).join(" / ")
      if it.from is none and it.until is none { return listed }
      "{listed} @ {it.from else ""}..{it.until else ""}"
    })
    .join(" + ")
}

// Writes one French right for each of these spans of days.
pub fn french(days: [Str]) -> Text { days.map(span => "fr / FR / ebook @ {span}").join(" + ") }

pub const audio_in_austria: Str =
  `"rights":{"languages":["de"],"territories":["AT"],"formats":["audio"]}`

pub const sole = Terms { exclusive: true, royalty_percent: 8 }
pub const open = Terms { exclusive: false, royalty_percent: 8 }

pub fn sole_at(royalty_percent: Percent) -> Terms { Terms { ..sole, royalty_percent } }
