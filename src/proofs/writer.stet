// Lemmas for writer.stet.
part of writer

// What census.stet proves about codes also holds of the lines that spell them.
proof fn text_has_same_counts(
  body: [List<u8>],
  codes: [Code],
  texts: [List<u8>],
  closing: [census.Line],
  code: Code,
) {
  require body.size == codes.size, texts.size == closing.size
  require every at, line in body { lines.has_code(line, codes[at]) and codes[at].block() != '9' }
  require every at, line in texts { census.spells(line, closing[at]) }
  claim lines_with(body + texts, code) == census.occurrences(codes, closing, code)
  claim (body + texts).count(line => is_count_of(line, code))
    == closing.count(line => line is :count(listed, _) and listed == code)

  lists.counts_match(
    texts,
    closing,
    line => lines.has_code(line, code),
    line => line.code() == code,
  )
  lists.counts_match(
    texts,
    closing,
    line => is_count_of(line, code),
    line => line is :count(listed, _) and listed == code,
  )
  count_range(body, line => is_count_of(line, code))
}
