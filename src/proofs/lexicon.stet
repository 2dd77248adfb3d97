// Why the lexicon is right. A source is a form with a change, or with none. The table is sound if
// each word has a source, and it covers a source if that source's word has a lookup that allows
// for it.
part of lexicon

// Says whether a search from `home` gets as far as `at`.
spec fn is_reached(tags: [u8], home: Int, at: Int) -> Bool {
  0 <= home <= at and every passed in home..at { passed < tags.size and tags[passed] != 0 }
}

spec fn is_table(tags: [u8], slots: [Slot], homes: Size, lookups: SpecMap<Key, Lookup>) -> Bool {
  tags.size == slots.size
    and (every at, slot in slots {
      if tags[at] == 0 {
        slot == empty_slot
      } else {
        lookups.get(slot.key) == slot.lookup
          and tags[at] == tag_of(slot.key.hash())
          and is_reached(tags, home_of(slot.key.hash(), homes), at)
      }
    })
    and (every later in 0..slots.size {
      every earlier in 0..later {
        tags[earlier] == 0 or tags[later] == 0 or slots[earlier].key != slots[later].key
      }
    })
    and every key, _ in lookups {
      any at, slot in slots { tags[at] != 0 and slot.key == key }
    }
}

spec fn applies(language: Language, form: Int, change: Size?) -> Bool {
  0 <= form < language.dictionary.forms.all.size
    and if change is some(at) {
      at < language.changes.size
        and language.dictionary.forms.all[form].starts_with(language.changes[at].from.bytes)
    }
}

spec fn made_word(language: Language, form: Int, change: Size?) -> [u8] {
  require applies(language, form, change)

  spelling = language.dictionary.forms.all[form]
  at = change else return spelling
  language.changes[at].to.bytes + spelling[language.changes[at].from.size..]
}

spec fn makes(language: Language, form: Int, change: Size?, key: Key) -> Bool {
  opaque

  applies(language, form, change)
    and key != no_key
    and key.spells(made_word(language, form, change))
}

spec fn is_sound(lookups: SpecMap<Key, Lookup>, language: Language, known: [Bool]) -> Bool {
  every key, lookup in lookups {
    match lookup.kind {
      :formless => false
      :as_printed => makes(language, lookup.form(), none, key)
        and known.get(lookup.form()) is some(is_known)
        and lookup.familiarity == if is_known { :known_as_printed } else { :may_be_new }
      :changed => makes(language, lookup.form(), Size(lookup.change), key)
        and known.get(lookup.form()) is some(is_known)
        and lookup.familiarity == if is_known { :known_changed } else { :may_be_new }
      :traced => any form: Size {
        any change: Size? {
          makes(language, form, change, key)
            and (lookup.familiarity != :known_as_printed or change is none)
        }
      }
    }
  }
}

spec fn covers(
  lookups: SpecMap<Key, Lookup>,
  language: Language,
  known: [Bool],
  form: Int,
  change: Size?,
) -> Bool {
  every key: Key {
    if makes(language, form, change, key) {
      lookups.get(key) is some(lookup)
        and if lookup.kind is :traced {
          lookup.familiarity is :may_be_new or known.get(form) == true
        } else {
          lookup.form() == form and is_change_of(lookup.kind, lookup.change, change)
        }
    }
  }
}

// Says whether every source with no change, or one of the first `count`, is covered.
spec fn covers_all(
  lookups: SpecMap<Key, Lookup>,
  language: Language,
  known: [Bool],
  count: Int,
) -> Bool {
  every change: Size? {
    every form in 0..language.dictionary.forms.all.size {
      if (change else -1) < count { covers(lookups, language, known, form, change) }
    }
  }
}

spec fn covers_more(
  now: SpecMap<Key, Lookup>,
  before: SpecMap<Key, Lookup>,
  language: Language,
  known: [Bool],
) -> Bool {
  every form: Size {
    every change: Size? {
      if covers(before, language, known, form, change) {
        covers(now, language, known, form, change)
      }
    }
  }
}

// Says whether the only differences are words that are now :traced, and no better known than
// before.
spec fn only_traces_more(now: SpecMap<Key, Lookup>, before: SpecMap<Key, Lookup>) -> Bool {
  every key: Key {
    now.get(key) == before.get(key)
      or (key.is_spelling()
        and now.get(key) is some(lookup)
        and lookup.kind is :traced
        and (lookup.familiarity is :may_be_new
          or lookup.familiarity == (before.get(key) else stranger).familiarity))
  }
}

// Says whether the bare word's lookup allows for this form, if it's a clipped one.
spec fn covers_clipped(
  lookups: SpecMap<Key, Lookup>,
  language: Language,
  known: [Bool],
  form: Int,
) -> Bool {
  every key: Key {
    if language.dictionary.forms.all.get(form) is some(spelling)
        and spelling.starts_with("'".bytes)
        and key.spells(spelling[1..]) {
      lookups.get(key) is some(lookup)
        and lookup.kind is :traced
        and (lookup.familiarity is :may_be_new or known.get(form) == true)
    }
  }
}

spec fn are_known_forms(known: [Bool], language: Language, reader: Reader) -> Bool {
  known.size == language.dictionary.forms.all.size
    and every id, form in language.dictionary.forms.all {
      every word: Text {
        if word.bytes == form { known[id] == reader.known.has(word) }
      }
    }
}

proof fn changed_is_spelled(language: Language, form: Int, at: Size) {
  require applies(language, form, at)
  claim keys.is_spelled(made_word(language, form, at))

  keys.text_is_spelled(language.changes[at].to.bytes)
}

proof fn answers_every_word(
  made: Lexicon,
  unclipped: SpecMap<Key, Lookup>,
  language: Language,
  reader: Reader,
  known: [Bool],
) {
  require language.endings.is_empty(), made.is_complete, only_traces_more(made.lookups, unclipped)
  require is_sound(unclipped, language, known)
  require covers_all(unclipped, language, known, language.changes.size)
  require every form in 0..language.dictionary.forms.all.size {
    covers_clipped(made.lookups, language, known, form)
  }

  require are_known_forms(known, language, reader)
  claim made.is_for(language, reader)

  prove every key, _ in made.lookups { key.is_spelling() }
  prove every key: Key {
    every word: Text {
      if key.spells(word.bytes) and word != "" {
        made.lookup_of(key).is_for(word, language, reader)
      }
    }
  } by {
    if key.spells(word.bytes) and word != "" {
      if unclipped.has(key) {
        answers_with_ways(unclipped, key, word, language, reader, known)
      } else {
        has_no_ways(unclipped, key, word, language, known)
      }
    }
  }
}

proof fn answers_with_ways(
  lookups: SpecMap<Key, Lookup>,
  key: Key,
  word: Text,
  language: Language,
  reader: Reader,
  known: [Bool],
) {
  require language.endings.is_empty(), lookups.has(key), key.spells(word.bytes), word != ""
  require is_sound(lookups, language, known), are_known_forms(known, language, reader)
  require covers_all(lookups, language, known, language.changes.size)
  claim lookups[key].is_for(word, language, reader)

  (dictionary, changes, lookup) = (language.dictionary, language.changes, lookups[key])
  ways_are_sources(language, key, word)
  sources_are_ways(language, key, word)
  prove any way: Way { is_way_of(way, word, dictionary, changes, language.endings) }
}

proof fn has_no_ways(
  lookups: SpecMap<Key, Lookup>,
  key: Key,
  word: Text,
  language: Language,
  known: [Bool],
) {
  require language.endings.is_empty(), not lookups.has(key), key.spells(word.bytes), word != ""
  require covers_all(lookups, language, known, language.changes.size)
  claim every way: Way {
    not is_way_of(way, word, language.dictionary, language.changes, language.endings)
  }

  ways_are_sources(language, key, word)
}

proof fn ways_are_sources(language: Language, key: Key, word: Text) {
  require language.endings.is_empty(), key.spells(word.bytes), word != ""
  claim every way: Way {
    if is_way_of(way, word, language.dictionary, language.changes, language.endings) {
      (way.change else -1) < language.changes.size
        and any form, spelling in language.dictionary.forms.all {
          spelling == way.form.bytes and makes(language, form, way.change, key)
        }
    }
  }
}

proof fn sources_are_ways(language: Language, key: Key, word: Text) {
  require key.spells(word.bytes)
  claim every form: Size {
    every change: Size? {
      if makes(language, form, change, key) {
        any way: Way {
          is_way_of(way, word, language.dictionary, language.changes, language.endings)
        }
      }
    }
  } by {
    if makes(language, form, change, key) {
      way = Way { form: language.dictionary.forms.at(form), change }
      prove is_way_of(way, word, language.dictionary, language.changes, language.endings)
    }
  }
}
