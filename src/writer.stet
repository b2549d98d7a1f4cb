// Writes records as a complete register, with fresh openers, closers and census.
import ./census
import ./lines { Code }
import ./records { Record }

// Passes each line to `emit`, without a line ending.
pub fn write<E>(records: [Record], emit: fn([u8]) fails E) {
  var written = List<Code>()
  for block_records in records.chunks_by(record => record.code.block()) {
    block = block_records[0].code.block()
    opener = lines.opener_of(block)
    for at, record in block_records {
      if record.code == opener {
        is_empty = at == block_records.size - 1
        emit("|{opener}|{Int(is_empty)}|")
      } else {
        emit(record.text)
      }

      written.push(record.code)
    }

    // The closer counts itself, and block 0's counts the header too.
    closer = lines.closer_of(block)
    emit("|{closer}|{block_records.size + 1}|")
    written.push(closer)
  }

  for line in census.census_of(written) { emit(line.text()) }
}
