// The example and the audits that several modules' tests use.
import ./audit { Audit }
import ./batch_list
import ./sample { SampleSize, Seed }
import ./teams { TeamCount }

// README.md's list and seed.
pub const example: Str = embed "../example/batches.csv"
pub const dice = "3546311556112163624615351222"

// Returns an audit that has had a round for each of these sample sizes.
pub fn audit_of(
  rounds: [SampleSize],
  list: Str = example,
  seed: Seed = dice,
  team_count: TeamCount = 2,
) -> Audit {
  var audit = Audit(batch_list.parse(list), seed, team_count)
  for size in rounds { audit.add_round(size) }
  audit
}
