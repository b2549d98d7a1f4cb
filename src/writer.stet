// Writes records as a complete register, with fresh openers, closers and census.
part writer_rules, proofs/writer

import ./census
import ./lines { Block, Code }
import ./proofs/lists
import ./records { Record }

// Returns the register's lines, without their line endings.
pub fn write(take records: List<Record>) -> List<List<u8>> {
  require every record in records { is_writable(record.code) }

  // Every record is written unchanged and in order, and nothing is added but the frame.
  claim result.filter(is_content) == (old records).map(record => record.text).filter(is_content)
  claim every block: Block {
    openers_in(result, block)
      == (old records).count(record => record.code == Code([block, '0', '0', '1']))
  }

  // The blocks' totals and the census are true of these very lines.
  claim every at, line in result { is_in_census(line) or is_framed_at(result, at) }
  claim has_exact_counts(result) and has_exact_totals(result)

  with_census(in_blocks(records))
}

fn is_writable(code: Code) -> Bool {
  code.block() != '9' and code != lines.closer_of(code.block())
}

fn in_blocks(take records: List<Record>) -> List<List<u8>> {
  proved require every record in records { is_writable(record.code) }
  claim result.filter(is_content) == (old records).map(record => record.text).filter(is_content)
  claim every block: Block {
    openers_in(result, block)
      == (old records).count(record => record.code == Code([block, '0', '0', '1']))
  }

  claim every at, line in result { has_block_total(result[..at], line) }
  claim every at in 1..result.size {
    may_precede(result[at - 1], block_of(result[at]), is_closer(result[at]))
  }

  claim if result.last() is some(last) { is_closer(last) }

  blocks = records.map(record => record.code.block())
  var body = List<List<u8>>(), block_start = 0
  for at, record in take records {
    invariant body.filter(is_content)
      == (old records)[..at].map(each => each.text).filter(is_content)
    invariant every other: Block {
      openers_in(body, other)
        == (old records)[..at].count(each => each.code == Code([other, '0', '0', '1']))
    }

    invariant every done, line in body { has_block_total(body[..done], line) }
    invariant every done in 1..body.size {
      may_precede(body[done - 1], block_of(body[done]), is_closer(body[done]))
    }

    invariant if body.last() is some(last) {
      if at < blocks.size { may_precede(last, blocks[at], false) } else { is_closer(last) }
    }

    invariant if at < blocks.size { last_run(body, blocks[at]) == body.size - block_start }

    block = blocks[at]
    ends_block = blocks.get(at + 1) != block
    if record.code == lines.opener_of(block) {
      body.push(lines.with_number(record.code, Int(ends_block)))
    } else {
      body.push(record.into_text())
    }

    // The closer counts itself, and block 0's counts the header too.
    if ends_block {
      body.push(lines.with_number(lines.closer_of(block), body.size + 1 - block_start))
      block_start = body.size
    }
  }

  body
}

// The codes are read back from the lines, so that the census counts just what's written.
fn with_census(take body: List<List<u8>>) -> List<List<u8>> {
  claim old body == result[..(old body).size] and result.size > (old body).size
  claim every at, line in result { is_in_census(line) == (at >= (old body).size) }
  claim has_exact_counts(result)
  claim has_exact_totals(result)

  codes = body.map(line => lines.code_of(line) else panic("every line has a code"))
  closing = census.census_of(codes)
  texts = closing.map(line => line.text())
  prove every code: Code {
    lines_with(body + texts, code) == census.occurrences(codes, closing, code)
      and (body + texts).count(line => is_count_of(line, code))
        == closing.count(line => line is :count(listed, _) and listed == code)
  } by {
    text_has_same_counts(body, codes, texts, closing, code)
  }

  proof lists.just_the_tail_counts(body, texts, is_in_census)
  body + texts
}
