// The names of languages, territories and formats. Each has just one spelling, and there are no
// regions, or "UK" could be sold to one licensee, "GB" to a second and "Europe" to a third.
import bitset { BitSet }
import error
import json { Json }
import sql { Row }
import time { Date }
import ./dates
import ./scopes { Scope }

// ISO 639-1, without the codes that group others ("bh" and "no"). The two Chinese scripts are
// licensed separately, so they take the place of "zh".
const language_codes: Str = """
  aa ab ae af ak am an ar as av ay az ba be bg bi bm bn bo br bs ca ce ch co cr cs cu cv cy da de
  dv dz ee el en eo es et eu fa ff fi fj fo fr fy ga gd gl gn gu gv ha he hi ho hr ht hu hy hz ia
  id ie ig ii ik io is it iu ja jv ka kg ki kj kk kl km kn ko kr ks ku kv kw ky la lb lg li ln lo
  lt lu lv mg mh mi mk ml mn mr ms mt my na nb nd ne ng nl nn nr nv ny oc oj om or os pa pi pl ps
  pt qu rm rn ro ru rw sa sc sd se sg si sk sl sm sn so sq sr ss st su sv sw ta te tg th ti tk tl
  tn to tr ts tt tw ty ug uk ur uz ve vi vo wa wo xh yi yo za zh-Hans zh-Hant zu
  """

// ISO 3166-1, and "XK" for Kosovo.
const territory_codes: Str = """
  AD AE AF AG AI AL AM AO AQ AR AS AT AU AW AX AZ BA BB BD BE BF BG BH BI BJ BL BM BN BO BQ BR BS
  BT BV BW BY BZ CA CC CD CF CG CH CI CK CL CM CN CO CR CU CV CW CX CY CZ DE DJ DK DM DO DZ EC EE
  EG EH ER ES ET FI FJ FK FM FO FR GA GB GD GE GF GG GH GI GL GM GN GP GQ GR GS GT GU GW GY HK HM
  HN HR HT HU ID IE IL IM IN IO IQ IR IS IT JE JM JO JP KE KG KH KI KM KN KP KR KW KY KZ LA LB LC
  LI LK LR LS LT LU LV LY MA MC MD ME MF MG MH MK ML MM MN MO MP MQ MR MS MT MU MV MW MX MY MZ NA
  NC NE NF NG NI NL NO NP NR NU NZ OM PA PE PF PG PH PK PL PM PN PR PS PT PW PY QA RE RO RS RU RW
  SA SB SC SD SE SG SH SI SJ SK SL SM SN SO SR SS ST SV SX SY SZ TC TD TF TG TH TJ TK TL TM TN TO
  TR TT TV TW TZ UA UG UM US UY UZ VA VC VE VG VI VN VU WF WS XK YE YT ZA ZM ZW
  """

const format_codes: Str = "hardcover paperback large_print ebook audio"

// A code's number is its position here. Only names are saved, so a list may gain one anywhere.
const language_axis: Axis = Axis("languages", language_codes)
const territory_axis: Axis = Axis("territories", territory_codes)
const format_axis: Axis = Axis("formats", format_codes)

// Stands for all the codes of an axis.
pub const wildcard: Str = "*"

type Axis { field: Text, codes: List<Text>, numbers: Map<Text, Size> }

fn Axis.new(field: Str, words: Str) -> Axis {
  var axis = Axis { field, codes: [], numbers: Map() }
  for code in words.words() {
    axis.numbers[code] = axis.codes.size
    axis.codes.push(code)
  }

  axis
}

fn Axis.all(self) -> BitSet { BitSet.new().complement(@codes.size) }

fn Axis.read(self, codes: [Text]) -> BitSet {
  if codes is [only] and only == wildcard { return @all() }
  if codes.is_empty() {
    fail error.with_field(error.bad_request("can't be empty"), @field)
  }

  var found = BitSet.new()
  for at, code in codes {
    number = @numbers.get(code)
      else fail error.with_field(error.bad_request("isn't a known code"), "{@field}[{at}]")
    found.add(number)
  }

  found
}

// The reverse of `spell`. It's none if a code is unknown.
fn Axis.numbers_of(self, codes: [Text]) -> BitSet? {
  var found = BitSet.new()
  for code in codes { found.add(try @numbers.get(code)) }
  found
}

fn Axis.spell(self, numbers: BitSet) -> List<Text> {
  numbers.list().map(number => copy @codes[number])
}

fn Axis.abbreviate(self, numbers: BitSet) -> List<Text> {
  if numbers.count() == @codes.size { [wildcard] } else { @spell(numbers) }
}

// ## Lists of codes

// Codes that are spelled out, with no wildcard.
pub data Codes { languages: List<Text>, territories: List<Text>, formats: List<Text> }
pub Codes is Json
pub Codes is Row

pub fn all() -> Codes {
  Codes {
    languages: language_axis.codes,
    territories: territory_axis.codes,
    formats: format_axis.codes,
  }
}

pub fn spell(scope: Scope) -> Codes {
  Codes {
    languages: language_axis.spell(scope.languages),
    territories: territory_axis.spell(scope.territories),
    formats: format_axis.spell(scope.formats),
  }
}

// ## A scope as it's sent and shown

// A list may be just the wildcard, and a date that's left out is an open end.
pub data Rights {
  languages: List<Text>,
  territories: List<Text>,
  formats: List<Text>,
  from: Text? = none,
  until: Text? = none,
}

// A null is refused, since reading it as none would make a license that never ends.
pub Rights is Json { null_is_none = false }

// Fails with 400 if a list is empty or has an unknown code, or if a date is wrong.
pub fn Rights.scope(self) -> Scope {
  Scope {
    languages: language_axis.read(@languages),
    territories: territory_axis.read(@territories),
    formats: format_axis.read(@formats),
    days: dates.read(@from, @until),
  }
}

pub fn abbreviate(scope: Scope) -> Rights {
  Rights {
    languages: language_axis.abbreviate(scope.languages),
    territories: territory_axis.abbreviate(scope.territories),
    formats: format_axis.abbreviate(scope.formats),
    from: dates.start_of(scope.days),
    until: dates.end_of(scope.days),
  }
}

// ## A scope as it's saved

// Its codes are spelled out, so that a new code never widens an old grant.
pub data SavedScope { codes: Codes, first_day: Date, last_day: Date }
pub SavedScope is Row

pub fn to_saved(scope: Scope) -> SavedScope {
  SavedScope {
    codes: spell(scope),
    first_day: dates.date_of(scope.days.from),
    last_day: dates.date_of(scope.days.until),
  }
}

// It's none if a hand edit has misspelt a code, which the database can't tell.
pub fn SavedScope.scope(self) -> Scope? {
  Scope {
    languages: try language_axis.numbers_of(@codes.languages),
    territories: try territory_axis.numbers_of(@codes.territories),
    formats: try format_axis.numbers_of(@codes.formats),
    days: dates.between(@first_day, @last_day),
  }
}
