// What an observer measures.
import csv
import json { Json }
import sql { Row }
import unicode
import server/http
import ./schedule { Time }

pub type Star = Text
  where it.char_count() <= 100 and it.chars.any(char => not char.is_space()),
    "must be a name of 1 to 100 characters"

// Two names are of the same star if they have the same key.
pub fn star_key(name: Str) -> Text {
  var key = ""
  for char in unicode.name_key(name).chars {
    if not char.is_space() { key.push_char(char) }
  }

  key
}

// The filters, by the codes that the AAVSO uses for them. The list is closed, so that a misspelled
// code is refused and doesn't just fail to match.
pub type Filter =
  // Johnson-Cousins and near infrared
  | u
  | b
  | v
  | r
  | i
  | j
  | h
  | k
  // Sloan
  | su
  | sg
  | sr
  | si
  | sz
  // Strömgren
  | stu
  | stv
  | stb
  | sty
  // a color camera's channels
  | tb
  | tg
  | tr
  // unfiltered, with a V or an R zero point
  | cv
  | cr
  // hydrogen alpha, and estimates by eye
  | ha
  | vis

pub Filter is Json { casing = :upper }
pub Filter is Row { casing = :upper }
pub Filter is http.Query { casing = :upper }
pub Filter is csv.Csv { casing = :upper }

// These are exact, so a measurement that's just at a campaign's limit counts.
pub type Magnitudes = Decimal(6)
pub type Magnitude = Magnitudes where -30 <= it <= 40
pub type Uncertainty = Magnitudes where 0 < it <= 10

// One observer's measurement of a star. It has no id, so that matching can't depend on when it was
// uploaded.
pub data Measurement is Json, Row {
  observer_id: Int,
  filter: Filter,
  taken_at: Time,
  magnitude: Magnitude,
  uncertainty: Uncertainty,
}
