// What a team says has become of a pick.

pub type Outcome = open | pulled | missing
