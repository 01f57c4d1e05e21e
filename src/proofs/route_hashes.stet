// A round's hash is of its whole text, from which each pull can be read back.
part of route_hashes

// SHA-256 is only specified for texts below this size, which is far beyond any audit's.
spec fn has_read(hash: Sha256, text: [u8]) -> Bool { text.size >= 1 << 60 or hash.has_input(text) }

proof fn line_reads_back(audit: Audit, team: Size, at: Size) {
  require team < audit.teams.routes.size and at < audit.teams.routes[team].size

  pull = audit.teams.routes[team][at]
  fields = fields_of(audit.list, team, at, pull)
  claim fields.size == 9 and fields.join("\t").parts('\t') == fields
  claim not fields.join("\t").has('\n')
  claim fields[0].parse_digits(10) == team + 1 and fields[1].parse_digits(10) == at + 1

  batch = audit.list.batches[pull.location.batch]
  protocol.name_is_one_field(audit.list.boxes[batch.box])
  protocol.name_is_one_field(batch.name)
  protocol.fields_read_back(fields)
}

// Whether a line is that of one of a route's pulls in this round.
spec fn is_line_of(line: [u8], list: BatchList, team: Int, route: [Pull], round: Int) -> Bool {
  any at, pull in route {
    pull.round == round and fields_of(list, team, at, pull).join("\t") == line
  }
}

proof fn route_text_has_its_lines(
  audit: Audit,
  team: Size,
  done: Size,
  round: Int,
  rest: [u8],
  line: [u8],
) {
  require team < audit.teams.routes.size and done <= audit.teams.routes[team].size

  route = audit.teams.routes[team][..done]
  claim (route_text(audit.list, team, route, round) + rest).parts('\n').has(line)
    == (is_line_of(line, audit.list, team, route, round) or rest.parts('\n').has(line))

  if route.last() is some(pull) {
    last_line = fields_of(audit.list, team, done - 1, pull).join("\t")
    line_reads_back(audit, team, done - 1)
    after = if pull.round == round { last_line + "\n" + rest } else { rest }
    route_text_has_its_lines(audit, team, done - 1, round, after, line)
  }
}

proof fn round_text_has_its_lines(audit: Audit, count: Size, round: Int, rest: [u8], line: [u8]) {
  require count <= audit.teams.routes.size

  routes = audit.teams.routes[..count]
  claim (round_text(audit.list, routes, round) + rest).parts('\n').has(line)
    == (rest.parts('\n').has(line)
      or any team, route in routes { is_line_of(line, audit.list, team, route, round) })

  if routes.last() is some(route) {
    route_text_has_its_lines(audit, count - 1, route.size, round, rest, line)
    after = route_text(audit.list, count - 1, route, round) + rest
    round_text_has_its_lines(audit, count - 1, round, after, line)
  }
}
