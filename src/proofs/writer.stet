// Lemmas for writer.stet.
part of writer

// What census.stet proves about codes also holds of the lines that spell them.
proof fn text_has_same_counts(
  body: [List<u8>],
  codes: [Code],
  texts: [List<u8>],
  closing: [census.Line],
  code: Code,
) {
  require body.size == codes.size, texts.size == closing.size
  require every at, line in body { lines.has_code(line, codes[at]) and codes[at].block() != '9' }
  require every at, line in texts { census.spells(line, closing[at]) }
  claim lines_with(body + texts, code) == census.occurrences(codes, closing, code)
  claim (body + texts).count(line => lists(line, code))
    == closing.count(line => line is :count(listed, _) and listed == code)

  counts_match(body, codes, line => lines.has_code(line, code), each => each == code)
  counts_match(texts, closing, line => lines.has_code(line, code), line => line.code() == code)
  counts_match(
    texts,
    closing,
    line => lists(line, code),
    line => line is :count(listed, _) and listed == code,
  )
  count_range(body, line => lists(line, code))
}

proof fn counts_match<A: Exact, B: Exact>(
  left: [A],
  right: [B],
  f: fn(A) -> Bool,
  g: fn(B) -> Bool,
) {
  require left.size == right.size, every at, item in left { f(item) == g(right[at]) }
  claim left.count(f) == right.count(g)

  if left.size > 0 {
    counts_match(left[..left.size - 1], right[..left.size - 1], f, g)
  }
}

proof fn just_the_tail_counts<T: Exact>(head: [T], tail: [T], test: fn(T) -> Bool) {
  require every item in head { not test(item) }
  require every item in tail { test(item) }
  claim (head + tail).count(test) == tail.size
}
