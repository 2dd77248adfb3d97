// Finds endings by the letters that they put on, or by name. A table may have one for each
// irregular plural, which is too many to go through for each word.
import ./endings { Ending }

// `endings` is the table that it was made from, and the maps lead to positions in it. `sizes` has
// the size of each key of `by_letters`, once.
pub type EndingIndex {
  pub readonly endings: ProofOnly<List<Ending>>,
  by_letters: Map<List<u8>, List<Size>>,
  sizes: List<Size>,
  first_by_name: Map<Text, Size>,
}
  claim has_letters(@by_letters, @sizes, @endings, @endings.size)
  claim has_names(@first_by_name, @endings, @endings.size)

spec fn has_letters(
  by_letters: Map<List<u8>, List<Size>>,
  sizes: [Size],
  endings: [Ending],
  count: Int,
) -> Bool {
  count <= endings.size
    and (every _, positions in by_letters {
      every at in positions { at < count }
    })
    and every at in 0..count {
      (any size in sizes { size == endings[at].to.size })
        and by_letters.get(endings[at].to.bytes) is some(positions)
        and any each in positions { each == at }
    }
}

spec fn has_names(first_by_name: Map<Text, Size>, endings: [Ending], count: Int) -> Bool {
  count <= endings.size
    and (every name, first in first_by_name { is_first_named(endings, first, name) })
    and every at in 0..count { first_by_name.has(endings[at].name) }
}

pub spec fn is_first_named(endings: [Ending], first: Int, name: Str) -> Bool {
  0 <= first < endings.size
    and endings[first].name == name
    and every earlier in 0..first { endings[earlier].name != name }
}

pub fn EndingIndex.new(endings: [Ending]) -> EndingIndex {
  claim result.endings == endings

  var by_letters = Map<List<u8>, List<Size>>(), sizes = List<Size>()
  var first_by_name = Map<Text, Size>()
  for at, ending in endings {
    invariant has_letters(by_letters, sizes, endings, at) and has_names(first_by_name, endings, at)

    by_letters.get_or_insert(ending.to.bytes, []).push(at)
    sizes.push_unique(ending.to.size)
    _ = first_by_name.get_or_insert(ending.name, at)
  }

  EndingIndex { endings: proof_only(endings), by_letters, sizes, first_by_name }
}

// Returns the position of each ending that puts on the word's last letters, in no particular order.
pub fn EndingIndex.fitting(self, word: [u8]) -> List<Size> {
  claim every at in result { at < @endings.size }
  claim every at, ending in @endings {
    if word.ends_with(ending.to.bytes) {
      any each in result { each == at }
    }
  }

  var found = List<Size>()
  for index, size in @sizes {
    invariant every at, ending in @endings {
      if word.ends_with(ending.to.bytes)
          and any done in @sizes[..index] { done == ending.to.size } {
        any each in found { each == at }
      }
    }

    if size <= word.size and @by_letters.get(word[word.size - size..]) is some(positions) {
      found.extend(positions)
    }
  }

  found
}

// Returns the position of the first ending that has this name.
pub fn EndingIndex.first_named(self, name: Str) -> Size? {
  claim if result is some(first) { is_first_named(@endings, first, name) }

  @first_by_name.get(name)
}

test "it finds just the endings that put on a word's last letters" {
  index = EndingIndex(endings.parse("plural | >od en> ci>cŵn >d\npast | u>odd\nplural | a>od"))
  expect index.fitting("cathod").sorted() == [0, 1, 3, 5]
  expect index.fitting("cŵn").sorted() == [1, 2] and index.fitting("ŵn") == [1]
  expect ["plural", "past", "od"].map(name => index.first_named(name)) == [0, 4, none]
}
