// What an observer measures.
import csv
import json { Json }
import sql { Row }
import unicode
import server/http
import ./schedule { Time }

// The name in a new campaign or measurement. Older builds stored some that this refuses.
pub type Star = Text
  where it.char_count() <= 100 and not it.chars.all(is_ignored),
    "must be a name of 1 to 100 characters",
    it.chars.all(char => char.is_space() or not is_control(char)), "can't have a control character"

// The name in a search, which can find those older ones too.
pub type SoughtStar = Text
  where it.char_count() <= 100 and it.chars.any(char => not char.is_space()),
    "must be a name of 1 to 100 characters",
    not it.has('\0'), "can't have a NUL"

// Two names are of the same star if they have the same key. Keys are stored, so a change here needs
// a migration like respell_star_keys.
pub fn star_key(name: Str) -> Text {
  var key = ""
  for char in unicode.name_key(name).chars {
    if is_ignored(char) { continue }
    if key == "v0" and char.is_digit() { key.truncate(1) }  // That was a leading zero.
    key.push_char(if is_dash(char) { '-' } else { char })
  }

  key
}

fn is_ignored(char: Char) -> Bool {
  char.is_space()
    or char is '\u{ad}' | '\u{feff}'
    or char is '\u{200b}'..='\u{200f}' | '\u{202a}'..='\u{202e}' | '\u{2060}'..='\u{2069}'
}

fn is_dash(char: Char) -> Bool { char is '\u{2010}'..='\u{2015}' | '\u{2212}' }
fn is_control(char: Char) -> Bool { char is '\0'..='\u{1f}' | '\u{7f}'..='\u{9f}' }

// The filters, by the codes that the AAVSO uses for them. The list is closed, so that a misspelled
// code is refused and doesn't just fail to match.
pub type Filter =
  // Johnson-Cousins and near infrared
  | u
  | b
  | v
  | r
  | i
  | j
  | h
  | k
  // Sloan
  | su
  | sg
  | sr
  | si
  | sz
  // Strömgren
  | stu
  | stv
  | stb
  | sty
  // a color camera's channels
  | tb
  | tg
  | tr
  // unfiltered, with a V or an R zero point
  | cv
  | cr
  // hydrogen alpha, and estimates by eye
  | ha
  | vis

pub Filter is Json { casing = :upper }
pub Filter is Row { casing = :upper }
pub Filter is http.Query { casing = :upper }
pub Filter is csv.Csv { casing = :upper }

// These are exact, so a measurement that's just at a campaign's limit counts.
pub type Magnitudes = Decimal(6)
pub type Magnitude = Magnitudes where -30 <= it <= 40
pub type Uncertainty = Magnitudes where 0 < it <= 10

// One observer's measurement of a star. It has no id, so that matching can't depend on when it was
// uploaded.
pub data Measurement is Json, Row {
  observer_id: Int,
  filter: Filter,
  taken_at: Time,
  magnitude: Magnitude,
  uncertainty: Uncertainty,
}
