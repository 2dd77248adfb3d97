// Turns the starts of words into the lines and columns that a reader would count.
part proofs/places

import ./openings { Openings }
import ./scan_rules { byte_at, column_after, line_after, takes_column }
import ./words { Block, Scan, block_size }

// Both start at 1. An accented letter is one column, however it's stored.
pub data Place { line: Int, column: Int }

// For each block of a text, this has the line that it starts in, and the columns already used
// there.
pub type Places { by_block: List<Place> }

// Says whether a plain count gets to this place after the bytes before `end`.
pub spec fn Place.is_after(self, text: [u8], end: Int) -> Bool {
  @line == line_after(text, end) and @column == column_after(text, end)
}

// Says whether the blocks have the text's line ends and columns.
pub spec fn has_layout(blocks: [Block], text: [u8]) -> Bool {
  every index, block in blocks { is_layout(block, text, index * block_size) }
}

spec fn is_layout(block: Block, text: [u8], at: Int) -> Bool {
  every k in 0..block_size {
    has_bit(block.line_ends, k) == (byte_at(text, at + k) == '\n')
      and has_bit(block.columns, k) == takes_column(text, at + k)
  }
}

pub proof fn scan_has_layout(scan: Scan, text: [u8], openings: Openings) {
  require scan.is_of(text, openings)
  claim has_layout(scan.blocks, text)
}

pub spec fn Places.is_of(self, text: [u8], blocks: Int) -> Bool {
  blocks <= @by_block.size
    and every index in 0..blocks { @by_block[index].is_after(text, index * block_size) }
}

pub fn Places.new() -> Places { Places { by_block: [] } }

pub simd fn Places.measure(edit self, blocks: [Block]) {
  claim every text: List<u8> {
    if has_layout(blocks, text) { @is_of(text, blocks.size) }
  }

  var place = Place { line: 1, column: 0 }
  @by_block.grow_to(blocks.size, place)
  for index, block in blocks {
    invariant every text: List<u8> {
      if has_layout(blocks, text) {
        @is_of(text, index) and place.is_after(text, index * block_size)
      }
    }

    proof counts_any_text(place, block, index * block_size, block_size)
    @by_block[index] = place
    place = place.after(block.line_ends, block.columns)
  }
}

// Pass the blocks that were measured.
pub inline fn Places.of_word(self, blocks: [Block], start: Size) -> Place {
  claim every text: List<u8> {
    if has_layout(blocks, text) and @is_of(text, blocks.size) { result.is_after(text, start + 1) }
  }

  (index, last) = (start / block_size, start % block_size)
  so_far = u64.max_value() >> (63 - last)
  (place, block) = (@by_block[index], blocks[index])
  proof counts_any_text(place, block, index * block_size, last + 1)
  place.after(block.line_ends & so_far, block.columns & so_far)
}

inline fn Place.after(self, line_ends: u64, columns: u64) -> Place {
  claim @moves_to(result, line_ends, columns)

  // This avoids a branch, since about half of all words share a block with their line's start.
  in_last_line = (columns >> (line_ends >> 1).bit_width()) >> Int(line_ends != 0)
  Place {
    line: @line + line_ends.count_ones(),
    column: @column * Int(line_ends == 0) + in_last_line.count_ones(),
  }
}
