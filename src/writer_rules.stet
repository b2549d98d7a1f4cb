// What a written register has to look like. Only claims use this.
part of writer

spec fn block_of(line: [u8]) -> Block { line.get(1) else 0 }

spec fn is_opener(line: [u8]) -> Bool { line is ['|', _, '0', '0', '1', '|', ..] }

spec fn is_closer(line: [u8]) -> Bool { line is ['|', _, '9', '9', '0', '|', ..] }

spec fn is_in_census(line: [u8]) -> Bool { block_of(line) == '9' }

// Whether a line is neither an opener, a closer nor part of the census.
spec fn is_content(line: [u8]) -> Bool {
  not (is_opener(line) or is_closer(line) or is_in_census(line))
}

spec fn openers_in(file: [List<u8>], block: Block) -> Int {
  file.count(line => is_opener(line) and block_of(line) == block and not is_in_census(line))
}

// How many lines at the end are in this block.
spec fn last_run(file: [List<u8>], block: Block) -> Int {
  last = file.last() else return 0
  if block_of(last) == block { last_run(file[..file.size - 1], block) + 1 } else { 0 }
}

// A closer counts its block's lines, including itself.
spec fn has_block_total(earlier: [List<u8>], line: [u8]) -> Bool {
  block = block_of(line)
  not is_closer(line)
    or lines.is_numbered(line, Code([block, '9', '9', '0']), last_run(earlier, block) + 1)
}

// A block ends just where there's a closer, and its opener says 1 if that comes straight away.
spec fn may_precede(line: [u8], next_block: Block, next_is_closer: Bool) -> Bool {
  block = block_of(line)
  is_closer(line) == (next_block != block)
    and (not is_opener(line)
      or lines.is_numbered(line, Code([block, '0', '0', '1']), Int(next_is_closer)))
}

spec fn is_framed_at(file: [List<u8>], at: Int) -> Bool {
  0 <= at < file.size - 1
    and has_block_total(file[..at], file[at])
    and may_precede(file[at], block_of(file[at + 1]), is_closer(file[at + 1]))
}

spec fn lines_with(file: [List<u8>], code: Code) -> Int {
  file.count(line => lines.has_code(line, code))
}

// Whether this is a 9900 line about that code.
spec fn is_count_of(line: [u8], code: Code) -> Bool {
  lines.has_code(line, census.count_code) and lines.has_code(line[5..], code)
}

// The census lists each code that a line has, once and with its exact count, and no other code.
spec fn has_exact_counts(file: [List<u8>]) -> Bool {
  every code: Code {
    file.count(line => is_count_of(line, code)) == Int(lines_with(file, code) > 0)
      and every line in file {
        if is_count_of(line, code) { lines.is_numbered(line[5..], code, lines_with(file, code)) }
      }
  }
}

// The last two lines count block 9 and the whole file.
spec fn has_exact_totals(file: [List<u8>]) -> Bool {
  file.size >= 2
    and lines.is_numbered(file[file.size - 2], census.block_total_code, file.count(is_in_census))
    and lines.is_numbered(file[file.size - 1], census.file_total_code, file.size)
}
