// The lists and audits that several modules' tests use.
import csv
import ./audit { Audit }
import ./list_file { BadLine }
import ./sample { SampleSize, Seed }
import ./teams { TeamCount }

// README.md's list and seed.
pub const example: Str = embed "../example/batches.csv"
pub const dice = "3546311556112163624615351222"

pub fn with_header(rows: Str) -> Text { "box,batch,ballots\n{rows}" }

// Returns the line that a list is refused at, or none if it's accepted.
pub fn line_refused(text: Str) -> Int? {
  _ = list_file.parse(text) catch e {
    return match e {
      BadLine(bad) => bad.line
      csv.ParseError(bad) => bad.line
      csv.RecordError(bad) => bad.line
    }
  }

  none
}

// Returns an audit that has had a round for each of these sample sizes.
pub fn audit_of(
  rounds: [SampleSize],
  list: Str = example,
  seed: Seed = dice,
  team_count: TeamCount = 2,
) -> Audit {
  var audit = Audit(list_file.parse(list), seed, team_count)
  for size in rounds { audit.add_round(size) }
  audit
}
