// A UDP server that tells audit teams which ballots to pull. README.md describes its protocol.
import cli
import codec
import io
import net
import serving
import sha256
import system
import tasks
import server/config
import server/saved_state
import ./audit { Audit }
import ./batch_list { BatchList }
import ./checklist { Checklist }
import ./list_file
import ./live { Live, Served }
import ./progress { Progress }
import ./protocol
import ./route_hashes
import ./sample { SampleSize, Seed }
import ./teams { TeamCount }
import ./storage { Terms, database }

const max_list_bytes = 16 << 20

data Options is cli.Cli {
  listen: net.Address,  // where handhelds and observers send their requests
  batches: cli.File,    // the batch list, as CSV with the columns box, batch and ballots
  ballots: Int?,        // how many ballots the list must have, by the center's own records
  boxes: Int?,          // how many boxes the list must have, by the center's own records
  seed: Seed,           // the digits that were rolled in public
  sample: SampleSize,   // how many ballots to pull in all. Raise it to add a round
  teams: TeamCount,     // how many teams pull them
  data: cli.File,       // the folder that remembers this audit
}

data Datagram { sender: net.Peer, bytes: List<u8> }

// Nothing is sent but the replies to requests.
claim never uses Udp except [net.listen_udp, Udp.receive, Udp.close, handle_datagram]

// A round can't be taken back, so only a server that's listening saves one.
claim before storage.save_rounds(_, _, _) { net.listen_udp returned _ }

claim never uses saved_state.Database.change except [
  storage.save_rounds,
  storage.save_report,
  storage.save_pulled,
]

// What's served is the audit that has been saved, in the rounds and routes that it was saved with.
claim before serve(_, progress) {
  audit = progress.audit
  last storage.save_rounds(saved, size, hashes) returned round_sizes
    and audit.sample.picks.size == size
    and audit.round_sizes == round_sizes
    and audit.list.fingerprint == saved.list
    and audit.sample.seed == saved.seed
    and audit.teams.routes.size == saved.team_count
    and route_hashes.of_each_round(audit) == hashes
}

// The outcomes that are served begin as the saved ones, and change only as a report is saved.
claim before serve(_, progress) {
  last storage.load_reports(_) returned saved and progress.latest == saved
}

claim never uses storage.save_report except [live.respond_to]
claim never uses storage.save_pulled except [live.respond_to]
claim never uses Live except [live.respond_to]

// Nothing is saved or served from a list that disagrees with a total on the command line.
claim before storage.save_rounds(_, _, _) {
  last cli.read<Options>(_, _, _, _, _) returned options
    and last load_list(_) returned list
    and has_totals(list, options)
}

claim before serve(_, progress) {
  last cli.read<Options>(_, _, _, _, _) returned options
    and has_totals(progress.audit.list, options)
}

spec fn has_totals(list: BatchList, options: Options) -> Bool {
  (options.ballots is none or options.ballots == list.batches.sum(batch => batch.size))
    and (options.boxes is none or options.boxes == list.boxes.size)
}

fn load_list(file: Path) -> BatchList {
  // Clients hash their own copy of the file, so nothing may tidy its bytes first.
  claim if succeeds {
    any io.read_text(path) returned text {
      path == file and result.fingerprint[..] == sha256.sha256_of(text)
    }
  }

  list_file.parse(io.read_text(file, max_list_bytes)) catch e {
    fail config.exit_error(2, "can't use the batch list: {system.unquoted_line("{e}")}")
  }
}

// A list can be well formed and still have a row too many, or have been cut short.
fn check_totals(list: BatchList, options: Options) {
  claim succeeds == has_totals(list, options)

  var mismatches = List<Text>()
  if options.ballots is some(given) and given != list.ballot_count {
    mismatches.push("--ballots is {given}, but the list has {list.ballot_count}")
  }

  if options.boxes is some(given) and given != list.boxes.size {
    mismatches.push("--boxes is {given}, but the list has {list.boxes.size}")
  }

  if not mismatches.is_empty() {
    fail config.exit_error(2, system.unquoted_line(mismatches.join("; ")))
  }
}

fn totals_line(list: BatchList) -> LogLine {
  "boxes {list.boxes.size}, batches {list.batches.size}, ballots {list.ballot_count}"
}

fn outcomes_line(picks: Checklist) -> LogLine {
  "pulled {picks.count(:pulled)}, missing {picks.count(:missing)}, open {picks.count(:open)}"
}

fn next_datagram(socket: net.Socket) -> tasks.Next<Datagram> {
  claim if result is :ok(datagram) {
    last Udp.receive(_, received) returned :ok(_, sender)
      and datagram.sender == sender
      and datagram.bytes == received
  }

  var bytes = List<u8>()
  match Udp.receive(socket, edit bytes, protocol.max_datagram_size) {
    :ok(_, sender) => :ok(Datagram { sender, bytes })
    :refused | :timed_out => :not_yet
    :closed | :canceled | :malformed => :done
  }
}

fn handle_datagram(socket: net.Socket, datagram: Datagram) {
  // A datagram gets the reply that `respond_to` works out, once, and only its sender gets it.
  claim before live.respond_to(bytes) { bytes == datagram.bytes }
  claim before Udp.reply(_, to, bytes) {
    to == datagram.sender and last live.respond_to(_) returned some(text) and bytes == text
  }

  claim live.respond_to.calls.size == 1
  claim Udp.reply.calls.size == if live.respond_to returned none { 0 } else { 1 }
  claim never uses Udp except [Udp.reply]

  reply = live.respond_to(datagram.bytes) else return
  _ = Udp.reply(socket, datagram.sender, reply)  // If it's lost, the client asks again.
}

// Answers requests until the process is told to stop.
fn serve(socket: net.Socket, take progress: Progress) {
  claim before Served.new(served) { identical(served, old progress) }
  claim Served.new.calls.size <= 1

  with Live = Served(progress) {
    was_told_to_stop = tasks.cancel_when(
      () => {
        tasks.workers<Datagram>(
          limits: tasks.request_limits,
          () => next_datagram(socket),
          datagram => {
            claim handle_datagram.calls.size == 1
            claim before handle_datagram(_, handled) { handled == datagram }

            handle_datagram(socket, datagram)
          },
        )
        tasks.is_canceled()
      },
      () => { _ = Signal.wait_for_term() },
    )
    if not was_told_to_stop { fail config.exit_error(1, "the socket failed") }
  }
}

// Draws every round so far, and then saves this run's terms before any pick is given out. The
// drawing comes first, so that a build with other routes is refused before it adds a round.
fn resume_audit(take list: BatchList, options: Options) -> Audit {
  // No server could start again after saving a round that can't be drawn.
  proved require options.sample <= list.ballot_count
  claim before storage.save_rounds(saved, size, _) {
    saved == Terms { list: old list.fingerprint, seed: options.seed, team_count: options.teams }
      and size == options.sample
  }

  wanted = Terms { list: list.fingerprint, seed: options.seed, team_count: options.teams }
  round_sizes = storage.plan_rounds(wanted, options.sample) catch storage.Conflict(conflict) {
    fail config.exit_error(2, "{conflict}. A new audit needs a new --data folder.")
  }

  var audit = Audit(list, options.seed, options.teams)
  for size in round_sizes { audit.add_round(size) }

  hashes = route_hashes.of_each_round(audit)
  saved_sizes = storage.save_rounds(
    wanted, options.sample, hashes,
  ) catch storage.OtherRoutes(other) {
    fail config.exit_error(2, "{other}. To finish this audit, go back to the earlier build.")
  }

  if saved_sizes != round_sizes { panic("nothing else changes the data while it's open") }

  audit
}

// The exit code is 2 for a bad option or batch list, or a build that would change a route, 3 if the
// data is in use, 4 if it's damaged, and 1 for any other failure.
fn main() {
  options = cli.read<Options>("ballots")
  list = load_list(options.batches.path())
  check_totals(list, options)
  if options.sample > list.ballot_count {
    fail config.exit_error(2, "--sample is more than the list's {list.ballot_count} ballots")
  }

  // This comes before the save, so that a server which can't listen doesn't commit to a round.
  _serving = serving.begin()
  socket = net.listen_udp(options.listen.host, options.listen.port)
  port = LocalPort.of_socket(socket) else panic("a UDP socket that's open has a port")

  with saved_state.Store = database.open_in(options.data.path()) {
    database.upkeep().run(() => {
      audit = resume_audit(list, options)
      Console.line("batch list {system.unquoted_line(codec.hex(audit.list.fingerprint))}")
      Console.line(totals_line(audit.list))
      Console.line("round {audit.round_sizes.size}, with {audit.sample.picks.size} picks in all")
      progress = Progress(audit, storage.load_reports(options.sample))
      Console.line(outcomes_line(progress.by_pick))
      Console.line("listening on {options.listen.line_with_port(port)}")
      serve(socket, progress)
    })
  }
}
