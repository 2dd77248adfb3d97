// Why counting a block's bits gives the same line and column as going a byte at a time.
part of places

spec fn last_line(line_ends: u64, columns: u64) -> u64 {
  (columns >> (line_ends >> 1).bit_width()) >> Int(line_ends != 0)
}

spec fn columns_used(line_ends: u64, columns: u64) -> Int {
  last_line(line_ends, columns).count_ones()
}

spec fn Place.moves_to(self, to: Place, line_ends: u64, columns: u64) -> Bool {
  to.line == @line + line_ends.count_ones()
    and to.column == (if line_ends == 0 { @column } else { 0 }) + columns_used(line_ends, columns)
}

spec fn first_bits(mask: u64, count: Int) -> u64 {
  require 0 <= count <= 64

  if count == 0 { 0 } else { mask & (u64.max_value() >> (64 - count)) }
}

proof fn counts_any_text(place: Place, block: Block, at: Int, count: Int) {
  require at >= 0, 0 <= count <= 64
  claim every text: List<u8> {
    every to: Place {
      if is_layout(block, text, at)
          and place.is_after(text, at)
          and place.moves_to(
            to,
            first_bits(block.line_ends, count),
            first_bits(block.columns, count),
          ) {
        to.is_after(text, at + count)
      }
    }
  } by {
    counts_bytes(block, text, at, count)
  }
}

proof fn counts_bytes(block: Block, text: [u8], at: Int, count: Int) {
  require at >= 0, 0 <= count <= 64, is_layout(block, text, at)
  decreases count
  claim line_after(text, at + count)
    == line_after(text, at) + first_bits(block.line_ends, count).count_ones()
  claim column_after(text, at + count)
    == (if first_bits(block.line_ends, count) == 0 { column_after(text, at) } else { 0 })
      + columns_used(first_bits(block.line_ends, count), first_bits(block.columns, count))

  if count > 0 {
    counts_bytes(block, text, at, count - 1)
    one_more_byte(block.line_ends, block.columns, count - 1)
  }
}

proof fn one_more_bit(mask: u64, at: Int) {
  require 0 <= at < 64
  claim first_bits(mask, at + 1).count_ones()
    == first_bits(mask, at).count_ones() + Int(has_bit(mask, at))
}

proof fn one_more_byte(line_ends: u64, columns: u64, at: Int) {
  require 0 <= at < 64
  claim first_bits(line_ends, at + 1).count_ones()
    == first_bits(line_ends, at).count_ones() + Int(has_bit(line_ends, at))
  claim (first_bits(line_ends, at + 1) == 0)
    == (first_bits(line_ends, at) == 0 and not has_bit(line_ends, at))
  claim columns_used(first_bits(line_ends, at + 1), first_bits(columns, at + 1))
    == if has_bit(line_ends, at) {
      0
    } else {
      columns_used(first_bits(line_ends, at), first_bits(columns, at)) + Int(has_bit(columns, at))
    }

  one_more_bit(line_ends, at)
  (ends, skipped) = (first_bits(line_ends, at), first_bits(line_ends, at).bit_width())
  widths(ends)
  widths(first_bits(line_ends, at + 1))
  prove every k in 0..64 { has_bit(ends, k) == (k < at and has_bit(line_ends, k)) }
  prove every k in 0..64 {
    has_bit(first_bits(line_ends, at + 1), k) == (k <= at and has_bit(line_ends, k))
  }

  if has_bit(line_ends, at) {
    prove first_bits(line_ends, at + 1).bit_width() == at + 1
    prove (first_bits(columns, at + 1) >> at) >> 1 == 0 by bits
  } else {
    prove first_bits(line_ends, at + 1) == ends and skipped <= at
    prove every mask: u64 { last_line(ends, mask) == mask >> skipped } by {
      if ends != 0 {
        prove (mask >> (skipped - 1)) >> 1 == mask >> skipped by bits
      }
    }

    skips(columns, at, skipped)
    prove last_line(ends, first_bits(columns, at)) == first_bits(columns >> skipped, at - skipped)
    prove last_line(ends, first_bits(columns, at + 1))
      == first_bits(columns >> skipped, at - skipped + 1)
    one_more_bit(columns >> skipped, at - skipped)
  }
}

proof fn skips(columns: u64, at: Int, skipped: Int) {
  require 0 <= skipped <= at < 64
  claim first_bits(columns, at) >> skipped == first_bits(columns >> skipped, at - skipped) by bits
  claim first_bits(columns, at + 1) >> skipped
    == first_bits(columns >> skipped, at - skipped + 1) by bits
  claim has_bit(columns >> skipped, at - skipped) == has_bit(columns, at) by bits
}

proof fn widths(mask: u64) {
  claim if mask == 0 { mask.bit_width() == 0 } else { has_bit(mask, mask.bit_width() - 1) }
  claim every k in mask.bit_width()..64 { not has_bit(mask, k) }
  claim (mask >> 1).bit_width() == max(mask.bit_width() - 1, 0)
}
