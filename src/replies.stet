// Works out the reply to a datagram, by passing its request to the module in requests/ that answers
// it. Nothing here changes any state. A report is saved first, by live.stet.
part conversations, proofs/conversations

import codec
import ./audit { Audit }
import ./bookmarks
import ./pages { shows_pull }
import ./progress { Progress }
import ./protocol { NamedPicks, Question, Reply, Request, Tag }
import ./reports { Report }
import ./requests/info
import ./requests/missing
import ./requests/next { shows_page }
import ./requests/pick { shows_place }
import ./requests/reporting { Change, Receipt }
import ./requests/status
import ./requests/todo { open_pulls, shows_open_pull }

// Returns none if nothing should be sent. If the datagram has a change, `receipt` is what came of
// saving it. `progress` may have newer reports by now.
pub fn reply_to(progress: Progress, datagram: [u8], receipt: Receipt) -> Text? uses nothing {
  spec audit = progress.audit
  claim never panics
  claim terminates

  // A sender's address can be forged, so larger replies could be used to flood someone else.
  claim if result is some(reply) { reply.size <= datagram.size }

  // A request is refused as the wrong list's exactly when it's based on a different one.
  claim every tag: Tag {
    every request: Request {
      if protocol.carries(datagram, tag, request) {
        result is some(reply)
          and (reply == "ERR\t" + tag + "\twrong_list\n")
            == (request.list != audit.list.fingerprint)
      }
    }
  }

  // Nothing is answered without the whole of the right list's fingerprint.
  claim if result is some(reply) and not reply.starts_with("ERR\t") {
    codec.hex_decoded(datagram.word_list()[2]) is some(list) and list == audit.list.fingerprint[..]
  }

  // A request that's fully padded gets its whole answer, and never `needs_padding`. For PULLED,
  // that also takes `pulled_is_answered_as_saved`.
  claim every tag: Tag {
    every request: Request {
      if protocol.carries(datagram, tag, request) and datagram.size >= protocol.max_datagram_size {
        result == protocol.encode(tag, answer(progress, request, receipt))
      }
    }
  }

  envelope = try protocol.parse(datagram)
  reply: Reply = if envelope.request is some(request) {
    answer(progress, request, receipt)
  } else {
    :refusal(:bad_request)
  }

  text = protocol.encode(envelope.tag, reply)
  if text.size <= datagram.size { return text }
  hint = protocol.encode(envelope.tag, :refusal(:needs_padding))
  if hint.size <= datagram.size { hint } else { none }
}

// Whether a reply is what the question's own module says that it should be.
spec fn is_answer(reply: Reply, progress: Progress, question: Question, receipt: Receipt) -> Bool {
  match question {
    :info => true  // Its numbers are only tested.
    :pick(number) => pick.is_answer(reply, progress, number)
    :next(team, bookmark) => next.is_answer(reply, progress.audit, team, bookmark)
    :todo(team) => todo.is_answer(reply, progress, team)
    :status => status.is_answer(reply, progress)
    :team_status(team) => status.is_answer_for_team(reply, progress, team)
    :missing(after) => missing.is_answer(reply, progress, after)
    :submit(submission) => reporting.is_answer(reply, progress.audit, submission, receipt)
  }
}

fn answer(progress: Progress, request: Request, receipt: Receipt) -> Reply {
  // A request is refused as the wrong list's exactly when it's based on a different one.
  spec has_right_list = request.list == progress.audit.list.fingerprint
  claim (result is :refusal(:wrong_list)) == not has_right_list

  claim if has_right_list { is_answer(result, progress, request.question, receipt) }
  claim if result is :answer(lines) { protocol.is_sendable(lines) }
  claim if result is :refusal(:needs_padding) {
    request.question is :submit(submission) and submission.update is :pulled(_)
  }

  if request.list != progress.audit.list.fingerprint { return :refusal(:wrong_list) }
  match request.question {
    :info => info.answer(progress.audit)
    :pick(number) => pick.answer(progress, number)
    :next(team, bookmark) => next.answer(progress, team, bookmark)
    :todo(team) => todo.answer(progress, team)
    :status => status.answer(progress)
    :team_status(team) => status.answer_for_team(progress, team)
    :missing(after) => missing.answer(progress, after)
    :submit(submission) => reporting.answer(progress, submission, receipt)
  }
}
