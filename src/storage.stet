// What the data folder holds, and the rules that every save keeps.
//
// Every pick and route follows from an audit's terms and the size of each round, so a restart can't
// change one that a team has already been given. Another build could, so a hash of each round's
// routes is saved too. So is each pick's latest report.
part storage/at_report, storage/at_start

import server/rules
import server/saved_state
import server/store
import ./batch_list { Fingerprint }
import ./protocol { NamedPicks }
import ./reports { Report, unreported }
import ./requests/reporting { Receipt, ReplyLimit }
import ./route_hashes { RouteHash }
import ./sample { SampleSize, Seed }
import ./teams { TeamCount }

// What an audit was begun with.
pub data Terms { list: Fingerprint, seed: Seed, team_count: TeamCount }

pub type State {
  terms: Terms? = none,
  round_sizes: List<SampleSize> = [],  // the size of the whole sample after each round
  route_hashes: List<RouteHash> = [],  // one for each round, unless an older build saved it
  reports: store.Table<Int, Report> = store.Table(),  // the latest for each pick that has any
}

pub State is store.Tables

pub State is saved_state.Stored {
  fn rules(before: State, after: State, edit tx: saved_state.Tx) {
    same_terms = before.terms is none or after.terms == before.terms
    kept_terms = tx.keeps_rule("an audit's terms never change", same_terms)
    proved require kept_terms

    (earlier, sizes) = (before.round_sizes, after.round_sizes)
    same_rounds = sizes.first_items(earlier.size) == earlier
    kept_rounds = tx.keeps_rule("a round is never changed or removed", same_rounds)
    proved require kept_rounds

    // No server could start again on a round that adds no picks.
    grows = every at in max(earlier.size, 1)..sizes.size { sizes[at - 1] < sizes[at] }
    kept_growing = tx.keeps_rule("a new round enlarges the sample", grows)
    proved require kept_growing

    hashes = after.route_hashes
    same_routes = hashes.first_items(before.route_hashes.size) == before.route_hashes
    kept_routes = tx.keeps_rule("a round's routes never change", same_routes)
    proved require kept_routes

    has_routes = sizes == earlier or hashes.size == sizes.size
    kept_hashing = tx.keeps_rule("a round is saved with its routes", has_routes)
    proved require kept_hashing

    in_step = after.reports.all_changes(before.reports, (_, earlier_report, report) => {
      report is some(next) and next.number - 1 == (earlier_report?.number else 0)
    })

    kept_step = tx.keeps_rule("a report is replaced only by its pick's next one", in_step)
    proved require kept_step
  }
}

pub const database = saved_state.Database<State>.new()

fn State.latest_report(self, pick: Int) -> Report { @reports.get(pick) else unreported }
