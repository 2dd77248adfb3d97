// A table of every short word that the dictionary and the changes can make, with how it stands with
// one reader. It's made once, and all cores read it. It answers for a word with one form or none,
// which is nearly every word that a reader has to learn, and leaves the rest to be traced back.
import masks { bitmask_x16, clear_first_set_bit, first_set_bit }
import ./keys { Key, no_key }
import ./language { Language }
import ./reader { Reader, Standing }

pub type Kind = formless | as_printed | changed | traced

// A word that's :as_printed or :changed has one form, and `lesson` is its FormId. `label` is the
// change's position plus 1, or 0 for none. Of a :traced word, the table only says whether it's
// :known, and `lesson` is a number of the word's own, which is below `traced_count`.
pub data Entry { lesson: u32 = 0, label: u16 = 0, kind: Kind, standing: Standing }

// A word that isn't in a complete table.
pub const stranger = Entry { kind: :formless, standing: :untraced }

pub data Slot { key: Key, entry: Entry }

const empty_slot = Slot { key: no_key, entry: stranger }

// How many tags are compared at once.
const group_size = 16

// The example's changes make about three words of each form. If a table of changes makes more than
// this, the lexicon is left empty to save memory, and every word is traced back.
const usual_words_per_form = 16

// A word is in the first free slot from its home, which is below `homes`. A slot's tag is a byte of
// its key's hash, or 0 if it's free, so a search seldom reads a slot that it doesn't want. The last
// group of slots is always free.
pub type Lexicon {
  pub readonly is_complete: Bool,
  pub readonly slots: List<Slot>,
  pub readonly traced_count: Size = 0,
  tags: List<u8>,
  homes: Size,
}

pub simd fn Lexicon.new(
  language: Language,
  reader: Reader,
  words_per_form: Size = usual_words_per_form,
) -> Lexicon {
  forms = language.dictionary.forms
  if language.changed_count > words_per_form * forms.count() or language.changes.size > 0xffff {
    return Lexicon.with_room(0, is_complete: false)
  }

  var standings = List.filled(forms.count(), Standing.new), formless = List<Key>()
  for word in reader.known {
    if forms.number_of(word) is some(form) {
      standings[form] = :known
    } else if Key.of(word) is some(key) {
      formless.push(key)
    }
  }

  // Unchanged words are the commonest, so they go in first, and stay nearest their homes.
  var made = Lexicon.with_room(forms.count() + language.changed_count + formless.size, true)
  for form, standing in standings {
    key = Key.of(forms.at(form)) else continue
    made.add(key, Entry { lesson: u32(form), kind: :as_printed, standing })
  }

  for at, change in language.changes {
    for form in language.forms_to_try(change) {
      rest = forms.at(form).bytes.strip_prefix(change.from) else continue
      if Key.of_parts(change.to, rest) is some(key) and key != no_key {
        entry = Entry {
          lesson: form,
          label: u16(at + 1),
          kind: :changed,
          standing: standings[form],
        }

        made.add(key, entry)
      }
    }
  }

  // Listing a word that has forms doesn't make them known.
  for key in formless {
    if made.find(key) == stranger { made.add(key, Entry { kind: :formless, standing: :known }) }
  }

  made
}

fn Lexicon.with_room(words: Size, is_complete: Bool) -> Lexicon {
  homes = words + words / 4 + 1
  size = homes + 4 * group_size
  Lexicon { is_complete, slots: List.filled(size, empty_slot), tags: List.filled(size, 0), homes }
}

inline fn Lexicon.add(edit self, key: Key, entry: Entry) {
  at = @position(key)
  if @tags[at] != 0 {
    edit shared = @slots[at].entry
    if shared.kind is not :traced {
      shared = Entry { lesson: u32(@traced_count), kind: :traced, standing: shared.standing }
      @traced_count += 1
    }

    if entry.standing is not :known { shared.standing = :new }
    return
  }

  @tags[at] = tag_of(key.hash())
  @slots[at] = Slot { key, entry }
  @tags.grow_to(at + 1 + group_size, 0)
  @slots.grow_to(at + 1 + group_size, empty_slot)
}

inline fn tag_of(hash: u64) -> u8 { u8.wrap(hash >> 32) | 1 }

inline fn Lexicon.home(self, hash: u64) -> Size { Int(hash.mul_high(u64(@homes))) }

// Returns a bit for each slot of the group from `at` that has this tag.
inline fn Lexicon.tagged(self, at: Size, tag: u8) -> u64 {
  group = @tags[at..at + group_size]
  u64(bitmask_x16(k => group[k] == tag))
}

// Returns the slot that has the key, or else the free one where it belongs.
inline fn Lexicon.position(self, key: Key) -> Size {
  hash = key.hash()
  var at = @home(hash)
  loop {
    var left = @tagged(at, tag_of(hash))
    while left != 0 {
      if @slots[at + first_set_bit(left)].key.matches(key) { return at + first_set_bit(left) }
      left = clear_first_set_bit(left)
    }

    free = @tagged(at, 0)
    if free != 0 { return at + first_set_bit(free) }
    at += group_size
  }
}

pub inline fn Lexicon.find(self, key: Key) -> Entry {
  at = @position(key)
  if @tags[at] == 0 { stranger } else { @slots[at].entry }
}

// Where a search for a key starts, and the tag that it looks for.
pub type Probe { home: Size, tag: u8 }

pub const no_probe = Probe { home: 0, tag: 0 }

// Also starts to fetch the tags that `guess` will read.
pub inline fn Lexicon.probe(self, key: Key) -> Probe {
  hash = key.hash()
  home = @home(hash)
  @tags.prefetch(home)
  @tags.prefetch(home + group_size - 1)
  Probe { home, tag: tag_of(hash) }
}

// Returns the slot that most likely has the key, with no branch, and starts to fetch it. If there's
// no likely one, it returns the first, which is cheap to read since it's read so often.
pub inline fn Lexicon.guess(self, probe: Probe) -> Size {
  matching = @tagged(probe.home, probe.tag)
  slot = (probe.home + first_set_bit(matching)) * Int(matching != 0)
  @slots.prefetch(slot)
  slot
}
