// What an observer measures.
import json { Json }
import sql { Row }
import ./schedule { Time }

// The filters, by the codes that the AAVSO uses for them. The list is closed, so that a misspelled
// code is refused and doesn't just fail to match.
pub type Filter =
  u | b | v | r | i | j | h | k  // Johnson-Cousins and near infrared
  | su | sg | sr | si | sz  // Sloan
  | stu | stv | stb | sty  // Strömgren
  | tb | tg | tr  // a color camera's channels
  | cv | cr  // unfiltered, with a V or an R zero point
  | ha | vis  // hydrogen alpha, and estimates by eye

pub Filter is Json { casing = :upper }
pub Filter is Row { casing = :upper }

// These are exact, so a measurement that's just at a campaign's limit counts.
pub type Magnitudes = Decimal(6)
pub type Magnitude = Magnitudes where -30 <= it <= 40
pub type Uncertainty = Magnitudes where 0 < it <= 10

// One observer's measurement of a star. It has no id, so that matching can't depend on when it was
// uploaded.
pub data Measurement is Json, Row {
  observer_id: Int,
  filter: Filter,
  taken_at: Time,
  magnitude: Magnitude,
  uncertainty: Uncertainty,
}
