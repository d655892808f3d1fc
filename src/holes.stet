// Finds the holes in a sparse file. The standard library can't ask the system where they are, so
// they're recognized as blocks of zeros.

// No disk has smaller blocks, so every hole is made of whole ones.
const block_size = 512
const zeros: [u8; block_size] = [0; block_size]

pub data Span { start: Size, end: Size }

// Whether a file takes up less room than its size. `blocks` counts 512 bytes each, as in `stat`.
pub fn is_sparse(size: Int, blocks: Int) -> Bool { blocks < size.ceil_div(512) }

// Returns the next run of blocks at or after `from` that have data, or none if only zeros are left.
pub fn next_data(chunk: [u8], from: Size) -> Span? {
  require from <= chunk.size

  // Only zeros are ever skipped, so a hole can't swallow any of a scan.
  claim match result {
    some(data) => from <= data.start < data.end <= chunk.size
      and every i in from..data.start { chunk[i] == 0 }
    none => every i in from..chunk.size { chunk[i] == 0 }
  }

  var start = from
  while start < chunk.size and is_blank(chunk, start) { start = block_end(chunk, start) }
  if start == chunk.size { return none }

  var end = block_end(chunk, start)
  while end < chunk.size and not is_blank(chunk, end) { end = block_end(chunk, end) }
  Span { start, end }
}

fn block_end(chunk: [u8], start: Size) -> Size { min(start + block_size, chunk.size) }

fn is_blank(chunk: [u8], start: Size) -> Bool {
  require start <= chunk.size

  block = chunk[start..block_end(chunk, start)]
  block == zeros[..block.size]
}

test "the spans cover just the blocks that have data" (marks: List<u16>, size: u16) {
  var chunk = List.filled(Int(size), u8(0)), expected = Set<Int>(), covered = Set<Int>()
  for mark in marks {
    if mark < size {
      chunk[mark] = 1
      expected.add(Int(mark) / 512)
    }
  }

  var from: Size = 0
  while next_data(chunk, from) is some(data) {
    for at in data.start..data.end by 512 { covered.add(at / 512) }
    from = data.end
  }

  expect covered == expected
}
