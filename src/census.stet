// Block 9, which ends a register by counting its lines, including block 9's own.
import ./lines { Code }

pub const opener_code = Code(['9', '0', '0', '1'])
pub const count_code = Code(['9', '9', '0', '0'])
pub const block_total_code = Code(['9', '9', '9', '0'])
pub const file_total_code = Code(['9', '9', '9', '9'])

pub type Line = opener | count(Code, Int) | block_total(Int) | file_total(Int)

pub fn Line.code(self) -> Code {
  match self {
    :opener => opener_code
    :count(_, _) => count_code
    :block_total(_) => block_total_code
    :file_total(_) => file_total_code
  }
}

pub fn Line.text(self) -> List<u8> {
  claim spells(result, self)

  match self {
    :opener => lines.with_number(opener_code, 0)
    :count(code, count) => concat(["|", count_code.value, lines.with_number(code, count)])
    :block_total(total) => lines.with_number(block_total_code, total)
    :file_total(total) => lines.with_number(file_total_code, total)
  }
}

pub spec fn spells(text: [u8], line: Line) -> Bool {
  match line {
    :opener => lines.is_numbered(text, opener_code, 0)
    :count(code, count) =>
      lines.has_code(text, count_code) and lines.is_numbered(text[5..], code, count)
    :block_total(total) => lines.is_numbered(text, block_total_code, total)
    :file_total(total) => lines.is_numbered(text, file_total_code, total)
  }
}

// How many lines of the finished file have this code.
pub spec fn occurrences(body: [Code], census: [Line], code: Code) -> Int {
  body.count(each => each == code) + census.count(line => line.code() == code)
}

// Returns the census for a file whose other lines have these codes.
pub fn census_of(body: [Code]) -> List<Line> {
  require every code in body { code.block() != '9' }

  // Every count is right, and no code is left out or listed twice.
  claim every line in result {
    if line is :count(code, count) { count == occurrences(body, result, code) and count > 0 }
  }

  claim every code: Code {
    result.count(line => line is :count(listed, _) and listed == code)
      == if occurrences(body, result, code) > 0 { 1 } else { 0 }
  }

  claim result.size >= 3 and result[0] is :opener
  claim result[result.size - 2] is :block_total(total) and total == result.size
  claim result[result.size - 1] is :file_total(total) and total == body.size + result.size

  counts = final_counts(body)
  var census: List<Line> = [:opener]
  for code, count in counts {
    invariant census.size >= 1 and census[0] is :opener
    invariant census.size == 1 + counts.size - _rest.size()
    invariant every line in census {
      if line is :count(listed, number) { counts.get(listed) == number }
    }

    invariant every other: Code {
      census.count(line => line.code() == other)
        == Int(other == opener_code) + if other == count_code { census.size - 1 } else { 0 }
    }

    invariant every other: Code {
      census.count(line => line is :count(listed, _) and listed == other)
        == Int(counts.has(other) and not _rest.has(other))
    }

    census.push(:count(code, count))
  }

  size = census.size + 2
  census.push(:block_total(size))
  census.push(:file_total(body.size + size))
  census
}

// Returns how many lines will have each code, once the census has been added.
fn final_counts(body: [Code]) -> Map<Code, Int> {
  require every code in body { code.block() != '9' }
  claim every code: Code {
    (result.get(code) else 0) == body.count(each => each == code) + own_lines(code, result.size)
  }

  claim every _, count in result { count > 0 }

  var counts = Map<Code, Int>()
  for at, code in body {
    invariant every other: Code {
      (counts.get(other) else 0) == body[..at].count(each => each == other)
    }

    invariant every other, count in counts { count > 0 and other.block() != '9' }

    counts.increment(code)
  }

  // There's a 9900 line for each code so far, for 9900 itself, and for the two that follow.
  counts[opener_code] = 1
  counts[count_code] = counts.size + 3
  counts[block_total_code] = 1
  counts[file_total_code] = 1
  counts
}

// How many lines have this code in a census that lists so many codes.
spec fn own_lines(code: Code, listed: Int) -> Int {
  if code == count_code { return listed }
  Int(code == opener_code or code == block_total_code or code == file_total_code)
}
