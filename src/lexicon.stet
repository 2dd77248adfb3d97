// A table of every short word that the dictionary and the changes can make, with how well one
// reader knows it. It's made once, and all cores read it. It answers for a word with one way or
// none, which is nearly every word that a reader has to learn, and leaves the rest to be traced
// back. Those include any word that has a clipped form, as na has 'na, since it may follow an
// apostrophe.
//
// Endings make too many words to list, so it's left empty for a group that has any.
part proofs/lexicon

import masks { bitmask_x16, clear_first_set_bit, first_set_bit }
import ./keys { Key, no_key }
import ./language { Language }
import ./reader { Reader, Standing }
import ./ways { Way, has_clipped_form, is_clipped_form, is_way_of }

pub type Kind =
  | formless    // The word has no ways.
  | as_printed  // Its one way is a form as it stands.
  | changed     // Its one way is a form with a change.
  | traced      // It has to be traced back.

// How well the reader knows a word, whatever comes before it. `standing` is that of a word with one
// way, unless the word before calls for its change.
pub table Familiarity | standing: Standing {
  may_be_new          | :new             // It has no ways, or one that the reader may not know.
  known_changed       | :probably_known  // They know every way, but the first may need a change.
  known_as_printed    | :known           // They know every way, and one is the word as it stands.
}

// What can be told of a word from its spelling alone. It isn't a variant, since taking one apart
// would put branches in the loops over every word.
pub type Lookup {
  pub readonly kind: Kind,
  pub readonly familiarity: Familiarity,
  pub readonly change: u16 = 0,  // A :changed word's change, as a position in the table of changes.

  // A :traced word's serial number, or any other's FormId. No word needs both, and a wider slot
  // makes the table slower to build and to read.
  form_or_serial: u32 = 0,
}

// Returns the FormId of a word that's :as_printed or :changed.
pub inline fn Lookup.form(self) -> u32 {
  if @kind is :traced { 0 } else { @form_or_serial }
}

// Says whether a kind, a form and a change tell the truth about the word, by the same measure as
// tracing it back.
pub spec fn is_kind_of(kind: Kind, form: Int, change: Int, word: Str, language: Language) -> Bool {
  (dictionary, changes) = (language.dictionary, language.changes)
  match kind {
    :formless => every way: Way {
      not is_way_of(way, word, dictionary, changes, language.endings)
    }
    :as_printed | :changed => (any way: Way {
      is_way_of(way, word, dictionary, changes, language.endings)
    })
      and every way: Way {
        if is_way_of(way, word, dictionary, changes, language.endings) {
          dictionary.forms.all.get(form) == way.form.bytes
            and way.ending is none
            and is_change_of(kind, change, way.change)
        }
      }
    :traced => true
  }
}

// Says whether a word with one way has the change `expected`, or has none if that's none.
spec fn is_change_of(kind: Kind, change: Int, expected: Size?) -> Bool {
  if expected is some(at) { kind is :changed and change == at } else { kind is :as_printed }
}

// Says whether the lookup is right. Its familiarity is exact, except that a :traced word's may be
// too low.
pub spec fn Lookup.is_for(self, word: Str, language: Language, reader: Reader) -> Bool {
  is_known = knows_well(word, language, reader)
  is_kind_of(@kind, @form(), @change, word, language) and match @familiarity {
    :may_be_new => not is_known or @kind is :traced
    :known_changed => is_known and @kind is not :as_printed
    :known_as_printed =>
      is_known and @kind is not :changed and language.dictionary.forms.all.has(word.bytes)
  }
}

// Says whether the word has ways, and the reader knows them all.
pub spec fn knows_well(word: Str, language: Language, reader: Reader) -> Bool {
  (dictionary, changes) = (language.dictionary, language.changes)
  (any way: Way { is_way_of(way, word, dictionary, changes, language.endings) })
    and every way: Way {
      if is_way_of(way, word, dictionary, changes, language.endings) {
        reader.knows(way, language.endings)
      }
    }
}

// Says whether the reader knows the word's clipped form, if it has one.
pub spec fn knows_clipped(word: Str, language: Language, reader: Reader) -> Bool {
  every form: Text {
    if is_clipped_form(form.bytes, word.bytes) and language.dictionary.forms.all.has(form.bytes) {
      reader.known.has(form)
    }
  }
}

// Says whether the lookup is still right if the word comes straight after an apostrophe.
pub spec fn Lookup.allows_for_clipping(
  self,
  word: Str,
  language: Language,
  reader: Reader,
) -> Bool {
  (@kind is :traced or not has_clipped_form(word, language.dictionary))
    and (@familiarity is :may_be_new or knows_clipped(word, language, reader))
}

// A word that isn't in a complete table.
pub const stranger = Lookup { kind: :formless, familiarity: :may_be_new }

// A word that the table can't have, because it's too long or the table was left empty.
pub const to_trace = Lookup { kind: :traced, familiarity: :may_be_new }

pub data Slot { key: Key, lookup: Lookup }

const empty_slot = Slot { key: no_key, lookup: stranger }

// How many tags are compared at once.
const group_size = 16

// The example's changes make about three words of each form. If a table of changes makes more than
// this, the lexicon is left empty to save memory, and every word is traced back.
const usual_words_per_form = 16

// A word is in the first free slot from its home, which is below `homes`. A slot's tag is a byte of
// its key's hash, or 0 if it's free, so a search seldom reads a slot that it doesn't want. The last
// group of slots is always free. `lookups` is the plain map that the table stands for.
pub type Lexicon {
  pub readonly lookups: ProofOnly<SpecMap<Key, Lookup>> = proof_only(SpecMap<Key, Lookup>()),
  pub readonly traced_keys: ProofOnly<List<Key>> = proof_only([]),
  pub readonly is_complete: Bool,
  pub readonly slots: List<Slot>,
  pub readonly traced_count: Size = 0,
  tags: List<u8>,
  homes: Size,
}
  claim every slot in @slots { slot == empty_slot or @lookups.get(slot.key) == slot.lookup }
  claim is_table(@tags, @slots, @homes, @lookups)

  // No two :traced words have the same serial number.
  claim @traced_keys.size == @traced_count and every key, lookup in @lookups {
    lookup.kind is not :traced or @traced_keys.get(lookup.form_or_serial) == key
  }

pub spec fn Lexicon.lookup_of(self, key: Key) -> Lookup { @lookups.get(key) else stranger }

// Says whether the table is empty, or else has the right answer for every short word.
pub spec fn Lexicon.is_for(self, language: Language, reader: Reader) -> Bool {
  (every key, _ in @lookups { @is_complete and key.is_spelling() }) and every key: Key {
    every word: Text {
      if @is_complete and key.spells(word.bytes) and word != "" {
        @lookup_of(key).is_for(word, language, reader)
          and @lookup_of(key).allows_for_clipping(word, language, reader)
      }
    }
  }
}

pub simd fn Lexicon.new(
  language: Language,
  reader: Reader,
  words_per_form: Size = usual_words_per_form,
) -> Lexicon {
  claim result.is_for(language, reader)

  forms = language.dictionary.forms
  if not language.endings.is_empty()
      or language.changed_count > words_per_form * forms.count()
      or language.changes.size > 0xffff {
    return Lexicon.with_room(0, is_complete: false)
  }

  known = known_forms(language, reader)
  clipped = language.forms_to_try("'")
  var made = Lexicon.with_room(forms.count() + language.changed_count + clipped.size, true)

  // Unchanged words go in first. They're the commonest, so they should be nearest their homes, and
  // one that's :known_as_printed stays so when a change makes it of another known form.
  for form in 0..forms.count() {
    invariant every done in 0..form { covers(made.lookups, language, known, done, none) }

    proof keys.text_is_spelled(forms.all[form])
    made.add_source(Key.of(forms.at(form)), form, none, language, known)
  }

  for at, change in language.changes {
    // Every word comes of some form, and every word that the earlier changes make is there.
    invariant made.is_complete and is_sound(made.lookups, language, known)
    invariant covers_all(made.lookups, language, known, at)

    tried = language.forms_to_try(change.from)
    for index, form in tried {
      invariant covers_all(made.lookups, language, known, at)
      invariant every done in tried[..index] { covers(made.lookups, language, known, done, at) }

      rest = forms.at(form).bytes.strip_prefix(change.from) else continue
      proof changed_is_spelled(language, form, at)
      made.add_source(Key.of_parts(change.to, rest), form, at, language, known)
    }
  }

  spec unclipped = made.lookups
  for index, form in clipped {
    // What was right for a bare word still is, and the clipped forms so far are allowed for.
    invariant made.is_complete and only_traces_more(made.lookups, unclipped)
    invariant every done in clipped[..index] { covers_clipped(made.lookups, language, known, done) }

    bare = forms.at(form).bytes.strip_prefix("'") else continue
    proof keys.text_is_spelled(forms.all[form])
    if Key.of(bare) is some(key) { made.add_clipped(key, known[form]) }
  }

  proof answers_every_word(made, unclipped, language, reader, known)
  made
}

// Returns whether the reader knows each form.
fn known_forms(language: Language, reader: Reader) -> List<Bool> {
  claim are_known_forms(result, language, reader)

  forms = language.dictionary.forms
  var known = List.filled(forms.count(), false)
  for word, _ in reader.known {
    invariant every id, form in forms.all {
      every each: Text {
        if each.bytes == form {
          known[id] == (reader.known.has(each) and not _rest.has(each))
        }
      }
    }

    if forms.number_of(word) is some(form) { known[form] = true }
  }

  known
}

// Adds the word that's made of a form by this change, or by none, if it has a key.
inline fn Lexicon.add_source(
  edit self,
  key: Key?,
  form: Size,
  change: Size?,
  language: Language,
  known: [Bool],
) {
  proved require applies(language, form, change)
  proved require if key is some(short) {
    short.spells(made_word(language, form, change))
  } else {
    made_word(language, form, change).size > keys.longest
  }

  proved require is_sound(@lookups, language, known)
  claim is_sound(@lookups, language, known) and covers(@lookups, language, known, form, change)
  claim covers_more(@lookups, old @lookups, language, known)

  if key is some(short) and short != no_key {
    (kind, if_known) = match change {
      none => (Kind.as_printed, Familiarity.known_as_printed)
      some(_) => (Kind.changed, Familiarity.known_changed)
    }

    familiarity: Familiarity = if known[form] { if_known } else { :may_be_new }
    @add(short, Lookup { kind, familiarity, form_or_serial: u32(form), change: u16(change else 0) })
  }
}

// Makes the word :traced, because it has a clipped form. It only stays known if that form is too.
fn Lexicon.add_clipped(edit self, key: Key, is_known: Bool) {
  claim every other: Key {
    other == key or @lookups.get(other) == (old @lookups).get(other)
  }

  claim @lookups.get(key) is some(lookup)
    and lookup.kind is :traced
    and (lookup.familiarity is :may_be_new
      or (is_known and lookup.familiarity == (old self).lookup_of(key).familiarity))

  if @find(key) == stranger { @add(key, stranger) }
  @add(key, Lookup {
    ..stranger,
    familiarity: if is_known { :known_as_printed } else { :may_be_new },
  })
}

fn Lexicon.with_room(words: Size, is_complete: Bool) -> Lexicon {
  claim result.is_complete == is_complete and every key: Key { not result.lookups.has(key) }

  homes = words + words / 4 + 1
  size = homes + 4 * group_size
  Lexicon { is_complete, slots: List.filled(size, empty_slot), tags: List.filled(size, 0), homes }
}

// A word that's added twice becomes :traced.
inline fn Lexicon.add(edit self, key: Key, lookup: Lookup) {
  proved require lookup.kind is not :traced
  claim every other: Key {
    other == key or @lookups.get(other) == (old @lookups).get(other)
  }

  claim @lookups.has(key)
    and if (old @lookups).get(key) is some(was) {
      @lookups[key].kind is :traced
        and @lookups[key].familiarity
          == if lookup.familiarity is :may_be_new { :may_be_new } else { was.familiarity }
    } else {
      @lookups[key] == lookup
    }

  at = @position(key)
  if @tags[at] != 0 {
    edit shared = @slots[at].lookup
    if shared.kind is not :traced {
      shared = Lookup {
        kind: :traced,
        familiarity: shared.familiarity,
        form_or_serial: u32(@traced_count),
      }

      @traced_count += 1
      @traced_keys = proof_only(@traced_keys + [key])
    }

    if lookup.familiarity is :may_be_new { shared.familiarity = :may_be_new }
    @lookups = proof_only(@lookups.with_entry(key, @slots[at].lookup))
    return
  }

  @lookups = proof_only(@lookups.with_entry(key, lookup))
  @tags[at] = tag_of(key.hash())
  @slots[at] = Slot { key, lookup }
  @tags.grow_to(at + 1 + group_size, 0)
  @slots.grow_to(at + 1 + group_size, empty_slot)
}

inline fn tag_of(hash: u64) -> u8 { u8.wrap(hash >> 32) | 1 }

inline fn home_of(hash: u64, homes: Size) -> Size { Int(hash.mul_high(u64(homes))) }

// Returns a bit for each slot of the group from `at` that has this tag.
inline fn Lexicon.tagged(self, at: Size, tag: u8) -> u64 {
  claim at + group_size <= @tags.size
  claim every k in 0..64 {
    has_bit(result, k) == (k < group_size and @tags[at + k] == tag)
  }

  group = @tags[at..at + group_size]
  u64(bitmask_x16(k => group[k] == tag))
}

// Returns the slot that has the key, or else the free one where it belongs.
inline fn Lexicon.position(self, key: Key) -> Size {
  claim result < @tags.size and is_reached(@tags, home_of(key.hash(), @homes), result)
  claim if @tags[result] == 0 { not @lookups.has(key) } else { @slots[result].key == key }

  hash = key.hash()
  var at = home_of(hash, @homes)
  loop {
    invariant is_reached(@tags, home_of(hash, @homes), at)
    invariant every passed in home_of(hash, @homes)..at { @slots[passed].key != key }

    var left = @tagged(at, tag_of(hash))
    while left != 0 {
      invariant every k in 0..64 {
        if has_bit(left, k) { k < group_size and @tags[at + k] != 0 }
      }

      invariant every k in 0..group_size {
        has_bit(left, k) or @tags[at + k] == 0 or @slots[at + k].key != key
      }

      if @slots[at + first_set_bit(left)].key.matches(key) { return at + first_set_bit(left) }
      left = clear_first_set_bit(left)
    }

    free = @tagged(at, 0)
    if free != 0 { return at + first_set_bit(free) }
    at += group_size
  }
}

pub inline fn Lexicon.find(self, key: Key) -> Lookup {
  claim result == @lookup_of(key)

  at = @position(key)
  if @tags[at] == 0 { stranger } else { @slots[at].lookup }
}

// Returns a small number that only this :traced word has. The table's own words come first, and
// then those whose key is a number.
pub inline fn Lexicon.serial_of(self, key: Key) -> Size {
  claim if key.high == u64.max_value() {
    result == @traced_count + key.low
  } else {
    @lookup_of(key).kind is not :traced or @traced_keys.get(result) == key
  }

  if key.number() is some(number) { @traced_count + number } else { @find(key).form_or_serial }
}

// Where a search for a key starts, and the tag that it looks for.
pub type Probe { home: Size, tag: u8 }

pub const no_probe = Probe { home: 0, tag: 0 }

// Also starts to fetch the tags that `guess` will read.
pub inline fn Lexicon.probe(self, key: Key) -> Probe {
  hash = key.hash()
  home = home_of(hash, @homes)
  @tags.prefetch(home)
  @tags.prefetch(home + group_size - 1)
  Probe { home, tag: tag_of(hash) }
}

// Returns the slot that most likely has the key, with no branch, and starts to fetch it. If there's
// no likely one, it returns the first, which is cheap to read since it's read so often.
pub inline fn Lexicon.guess(self, probe: Probe) -> Size {
  matching = @tagged(probe.home, probe.tag)
  slot = (probe.home + first_set_bit(matching)) * Int(matching != 0)
  @slots.prefetch(slot)
  slot
}
