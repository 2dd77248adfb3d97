// Turns the starts of words into the lines and columns that a reader would count.
import ./words { Block, block_size }

// Both start at 1. An accented letter is one column, however it's stored.
pub data Place { line: Int, column: Int }

// For each block of a text, this has the line that it starts in, and the columns already used
// there.
pub type Places { by_block: List<Place> }

pub fn Places.new() -> Places { Places { by_block: [] } }

pub simd fn Places.measure(edit self, blocks: [Block]) {
  var place = Place { line: 1, column: 0 }
  @by_block.grow_to(blocks.size, place)
  for index, block in blocks {
    @by_block[index] = place
    place = place.after(block.line_ends, block.columns)
  }
}

// Pass the blocks that were measured.
pub inline fn Places.of_word(self, blocks: [Block], start: Size) -> Place {
  block = blocks[start / block_size]
  so_far = u64.max_value() >> (63 - start % block_size)
  @by_block[start / block_size].after(block.line_ends & so_far, block.columns & so_far)
}

inline fn Place.after(self, line_ends: u64, columns: u64) -> Place {
  // This avoids a branch, since about half of all words share a block with their line's start.
  in_last_line = (columns >> (line_ends >> 1).bit_width()) >> Int(line_ends != 0)
  Place {
    line: @line + line_ends.count_ones(),
    column: @column * Int(line_ends == 0) + in_last_line.count_ones(),
  }
}
