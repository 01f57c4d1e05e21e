// What a team says has become of a pick.

pub type Outcome = open | pulled | missing

// `number` counts one pick's reports, from 1.
pub data Report { outcome: Outcome, number: Int } where number >= 0

// Stands for the latest report of a pick that has had none.
pub const unreported = Report { outcome: :open, number: 0 }
