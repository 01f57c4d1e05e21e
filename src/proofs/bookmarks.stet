// Each fact in a bookmark's check can be read back out of the text that's hashed.
part of bookmarks

proof fn checked_text_reads_back(audit: Audit, team: Size, done: Size) {
  require team < audit.teams.routes.size and 1 <= done <= audit.teams.routes[team].size

  terms = checked_text(audit, team, done).cut('[').0
  rest = checked_text(audit, team, done).cut('[').1 else ""
  (sizes, place) = (rest.cut(']').0, rest.cut(']').1 else "")
  claim terms.parts(' ') == [
    codec.hex_of(audit.list.fingerprint),
    audit.sample.seed,
    decimal(audit.teams.routes.size),
    "",
  ]
  claim sizes == comma_separated(rounds_begun(audit, team, done))
  claim place.parts(' ') == ["", decimal(team), decimal(done)]

  codec.hex_digits_match_bytes(audit.list.fingerprint)
  sizes_read_back(rounds_begun(audit, team, done))
  number_reads_back(audit.teams.routes.size, 0)
  number_reads_back(team, 0)
  number_reads_back(done, 0)
  prove place == " " + decimal(team) + " " + decimal(done)
  spec list = codec.hex_of(audit.list.fingerprint)
  spec team_count = decimal(audit.teams.routes.size)
  prove terms == list + " " + audit.sample.seed + " " + team_count + " "
  three_words("", decimal(team), decimal(done))
  three_words(list, audit.sample.seed, team_count)
  parts_join(list + " " + audit.sample.seed + " " + team_count, ' ', "")
}

proof fn sizes_read_back(sizes: [SampleSize]) {
  require sizes.size >= 1
  claim not comma_separated(sizes).has(']')
  claim comma_separated(sizes).text_parts(", ") == sizes.map(size => signed_decimal(size))

  if sizes.size > 1 { sizes_read_back(sizes[..sizes.size - 1]) }
}

proof fn three_words(a: [u8], b: [u8], c: [u8]) {
  require not a.has(' ') and not b.has(' ') and not c.has(' ')
  claim (a + " " + b + " " + c).parts(' ') == [a, b, c]
}
