// The buffer that a glossary is written in. Short pieces are copied a fixed number of bytes at a
// time, so that their sizes need no branch, and the next piece overwrites the excess.
//
// Each `put` takes the offset where the page ends, and returns where it ends afterward. That keeps
// the offset in a register.
import masks { bitmask_x32, first_set_bit }
import ./dictionary { padding }
import ./keys { Key }
import ./places { Place }

// How many bytes are copied at once.
const stride = padding

// These are stored as numbers, since copying a few bytes is a call.
const spaces = "  ".bytes.load_le64_padded()
const times = "  ×".bytes.load_le64_padded()
const at_word = " at".bytes.load_le64_padded()
const star = "    * ".bytes.load_le64_padded()

// Texts in one buffer, which has a stride of zeros at its end. `ends` starts with a 0.
pub type Pieces { bytes: List<u8>, ends: List<Size> }

pub fn Pieces.new(texts: [Text]) -> Pieces {
  var bytes = List<u8>(), ends: List<Size> = [0]
  for text in texts {
    bytes.extend(text)
    ends.push(bytes.size)
  }

  bytes.grow_by(stride, 0)
  Pieces { bytes, ends }
}

pub type Page { bytes: List<u8> }

pub fn Page.new() -> Page { Page { bytes: [] } }

pub fn Page.up_to(self, end: Size) -> [u8] { @bytes[..end] }

// Returns the `size` bytes from `end` on.
inline fn Page.room(edit self, end: Size, size: Size) -> edit [u8] {
  if end + size > @bytes.size { @grow(end + size) }
  @bytes[end..end + size]
}

fn Page.grow(edit self, size: Size) { @bytes.grow_to(size + 4096, 0) }

pub fn Page.put(edit self, end: Size, text: [u8]) -> Size {
  @room(end, text.size).copy_from(text)
  end + text.size
}

pub inline fn Page.put_piece(edit self, end: Size, pieces: Pieces, number: Size) -> Size {
  first = pieces.ends[number]
  size = pieces.ends[number + 1] - first
  if size > stride { return @put(end, pieces.bytes[first..first + size]) }

  @room(end, stride).copy_from(pieces.bytes[first..first + stride])
  end + size
}

// Puts "  cath".
pub inline fn Page.put_word(edit self, end: Size, word: Key) -> Size {
  edit room = @room(end, 18)
  room.store_le16(0, u16.wrap(spaces))
  room.store_le64(2, word.low)
  room.store_le64(10, word.high)
  end + 2 + word.size()
}

// Puts "  ×2 at".
pub inline fn Page.put_count(edit self, end: Size, count: Size) -> Size {
  if count >= numerals.size { return @put(end, "  ×{count} at") }

  edit room = @room(end, 16)
  room.store_le32(0, u32.wrap(times))
  size = write_numeral(edit room, 4, count)
  room.store_le64(size, at_word)
  end + size + 3
}

// Puts " 12:34".
pub inline fn Page.put_place(edit self, end: Size, place: Place) -> Size {
  if max(place.line, place.column) >= numerals.size { return @put_far_place(end, place) }

  edit room = @room(end, 16)
  room[0] = ' '
  colon = write_numeral(edit room, 1, place.line)
  room[colon] = ':'
  end + write_numeral(edit room, colon + 1, place.column)
}

fn Page.put_far_place(edit self, end: Size, place: Place) -> Size {
  edit room = @room(end, 48)
  room[0] = ' '
  colon = write_number(edit room, 1, place.line)
  room[colon] = ':'
  end + write_number(edit room, colon + 1, place.column)
}

fn write_number(edit room: [u8], at: Size, number: Size) -> Size {
  if number < numerals.size { return write_numeral(edit room, at, number) }

  // The last four digits keep their leading zeros.
  end = write_number(edit room, at, number / numerals.size)
  digits = numerals[number % numerals.size]
  room.store_le32(end, (digits << (digits.leading_zeros() / 8 * 8)) | 0x3030_3030)
  end + 4
}

// Each number's digits, with the first in the low byte.
const numerals = List.filled_by(10_000, number => u32("{number}".bytes.load_le64_padded()))

inline fn write_numeral(edit room: [u8], at: Size, number: Size) -> Size {
  digits = numerals[number]
  room.store_le32(at, digits)
  at + (digits.bit_width() + 7) / 8
}

pub inline fn Page.put_line_end(edit self, end: Size) -> Size {
  @room(end, 1)[0] = '\n'
  end + 1
}

// Puts each line in the first `size` bytes of `senses`, with a star before it, and the piece
// numbered `note` in place of its line end.
pub inline fn Page.put_senses(
  edit self,
  start: Size,
  senses: [u8],
  size: Size,
  notes: Pieces,
  note: Size,
) -> Size {
  var end = start, at: Size = 0
  while at < size {
    @room(end, 8).store_le64(0, star)
    end += 6
    loop {
      part = senses[at..at + stride]
      @room(end, stride).copy_from(part)
      line_ends = bitmask_x32(k => part[k] == '\n')
      kept = first_set_bit(u64(line_ends) | (u64(1) << stride))
      (end, at) = (end + kept, at + kept)
      if line_ends != 0 { break }
    }

    end = @put_piece(end, notes, note)
    at += 1
  }

  end
}

test "numbers of every length are written in full" {
  numbers = [1, 9, 10, 99, 100, 999, 1000, 9999, 10_000, 10_203, 12_345_678_901]
  (line, column) = (each(numbers), each(numbers))
  var page = Page()
  end = page.put_place(page.put_count(0, line), Place { line, column })
  expect page.up_to(end) == "  ×{line} at {line}:{column}".bytes
}

test "senses and notes of every length are written in full" {
  (sense, note) = ("s".repeat(each(1..70)), "l".repeat(each(0, 31, 32, 70)) + "\n")
  senses = concat(["{sense}\nb\n", [u8(0); padding]])
  var page = Page()
  end = page.put_senses(0, senses, sense.size + 3, Pieces(["", note]), 1)
  expect page.up_to(end) == "    * {sense}{note}    * b{note}".bytes
}
