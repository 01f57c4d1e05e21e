// Works out the reply to a datagram. Nothing here changes any state, so a request that's lost,
// repeated or late does no harm.
import ./batch_list { BatchList }
import ./protocol { Line, Reply, Request }

// Returns none if nothing should be sent.
pub fn reply_to(list: BatchList, datagram: [u8]) -> Text? uses nothing {
  // A sender's address can be forged, so larger replies could be used to flood someone else.
  claim if result is some(reply) { reply.size <= datagram.size }

  envelope = try protocol.parse(datagram)
  reply: Reply = if envelope.request is some(request) {
    answer(list, request)
  } else {
    :refusal(:bad_request)
  }

  text = protocol.encode(envelope.tag, reply)
  if text.size <= datagram.size { return text }
  hint = protocol.encode(envelope.tag, :refusal(:needs_padding))
  if hint.size <= datagram.size { hint } else { none }
}

fn answer(list: BatchList, request: Request) -> Reply {
  // A request is refused as the wrong list's exactly when it's based on a different one.
  claim (result is :refusal(:wrong_list)) == (request.list != list.fingerprint)

  if request.list != list.fingerprint { return :refusal(:wrong_list) }
  match request.question {
    :info => :answer(summary(list))
  }
}

fn summary(list: BatchList) -> List<Line> {
  [
    ["boxes", "{list.boxes.size}"],
    ["batches", "{list.batches.size}"],
    ["ballots", "{list.ballot_count}"],
  ]
}
