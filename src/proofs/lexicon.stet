// Why the lexicon is right. A source is a form with a change, or with none. The table is sound if
// each entry has a source, and it covers a source if that source's word has an entry that allows
// for it.
part of lexicon

// Says whether a search from `home` gets as far as `at`.
spec fn is_reached(tags: [u8], home: Int, at: Int) -> Bool {
  0 <= home <= at and every passed in home..at { passed < tags.size and tags[passed] != 0 }
}

spec fn is_table(tags: [u8], slots: [Slot], homes: Size, entries: SpecMap<Key, Entry>) -> Bool {
  tags.size == slots.size
    and (every at, slot in slots {
      if tags[at] == 0 {
        slot == empty_slot
      } else {
        entries.get(slot.key) == slot.entry
          and tags[at] == tag_of(slot.key.hash())
          and is_reached(tags, home_of(slot.key.hash(), homes), at)
      }
    })
    and (every later in 0..slots.size {
      every earlier in 0..later {
        tags[earlier] == 0 or tags[later] == 0 or slots[earlier].key != slots[later].key
      }
    })
    and every key, _ in entries {
      any at, slot in slots { tags[at] != 0 and slot.key == key }
    }
}

spec fn applies(language: Language, form: Int, change: Size?) -> Bool {
  0 <= form < language.dictionary.forms.all.size
    and if change is some(at) {
      at < language.changes.size
        and language.dictionary.forms.all[form].starts_with(language.changes[at].from.bytes)
    }
}

spec fn made_word(language: Language, form: Int, change: Size?) -> [u8] {
  require applies(language, form, change)

  spelling = language.dictionary.forms.all[form]
  at = change else return spelling
  language.changes[at].to.bytes + spelling[language.changes[at].from.size..]
}

spec fn makes(language: Language, form: Int, change: Size?, key: Key) -> Bool {
  opaque

  applies(language, form, change)
    and key != no_key
    and key.spells(made_word(language, form, change))
}

spec fn is_sound(entries: SpecMap<Key, Entry>, language: Language, standings: [Standing]) -> Bool {
  every key, entry in entries {
    match entry.kind {
      :formless => false
      :as_printed(form) =>
        makes(language, form, none, key) and standings.get(form) == entry.standing
      :changed(form, change) => makes(language, form, Size(change), key)
        and standings.get(form) is some(standing)
        and entry.standing == if standing is :known { :probably_known } else { standing }
      :traced(_) => any form: Size {
        any change: Size? {
          makes(language, form, change, key) and (entry.standing != :known or change is none)
        }
      }
    }
  }
}

spec fn is_known_at(standings: [Standing], form: Int) -> Bool {
  standings.get(form) is some(:known | :probably_known)
}

spec fn covers(
  entries: SpecMap<Key, Entry>,
  language: Language,
  standings: [Standing],
  form: Int,
  change: Size?,
) -> Bool {
  every key: Key {
    if makes(language, form, change, key) {
      entries.get(key) is some(entry)
        and if entry.kind is :traced(_) {
          not entry.standing.counts_as_known() or is_known_at(standings, form)
        } else {
          entry.kind.is_source(form, change)
        }
    }
  }
}

// Says whether every source with no change, or one of the first `count`, is covered.
spec fn covers_all(
  entries: SpecMap<Key, Entry>,
  language: Language,
  standings: [Standing],
  count: Int,
) -> Bool {
  every change: Size? {
    every form in 0..language.dictionary.forms.all.size {
      if (change else -1) < count { covers(entries, language, standings, form, change) }
    }
  }
}

spec fn covers_more(
  now: SpecMap<Key, Entry>,
  before: SpecMap<Key, Entry>,
  language: Language,
  standings: [Standing],
) -> Bool {
  every form: Size {
    every change: Size? {
      if covers(before, language, standings, form, change) {
        covers(now, language, standings, form, change)
      }
    }
  }
}

// Says whether the only differences are words that are now :traced, and no better known than
// before.
spec fn only_traces_more(now: SpecMap<Key, Entry>, before: SpecMap<Key, Entry>) -> Bool {
  every key: Key {
    now.get(key) == before.get(key)
      or (key.is_spelling()
        and now.get(key) is some(entry)
        and entry.kind is :traced(_)
        and (entry.standing is :new or entry.standing == (before.get(key) else stranger).standing))
  }
}

// Says whether the bare word's entry allows for this form, if it's a clipped one.
spec fn covers_clipped(
  entries: SpecMap<Key, Entry>,
  language: Language,
  standings: [Standing],
  form: Int,
) -> Bool {
  every key: Key {
    if language.dictionary.forms.all.get(form) is some(spelling)
        and spelling.starts_with("'".bytes)
        and key.spells(spelling[1..]) {
      entries.get(key) is some(entry)
        and entry.kind is :traced(_)
        and (not entry.standing.counts_as_known() or is_known_at(standings, form))
    }
  }
}

spec fn are_standings(standings: [Standing], language: Language, reader: Reader) -> Bool {
  standings.size == language.dictionary.forms.all.size
    and every id, form in language.dictionary.forms.all {
      every word: Text {
        if word.bytes == form {
          standings[id] == if reader.known.has(word) { Standing.known } else { :new }
        }
      }
    }
}

proof fn changed_is_spelled(language: Language, form: Int, at: Size) {
  require applies(language, form, at)
  claim keys.is_spelled(made_word(language, form, at))

  keys.text_is_spelled(language.changes[at].to.bytes)
}

proof fn answers_every_word(
  made: Lexicon,
  unclipped: SpecMap<Key, Entry>,
  language: Language,
  reader: Reader,
  standings: [Standing],
) {
  require language.endings.is_empty(), made.is_complete, only_traces_more(made.entries, unclipped)
  require is_sound(unclipped, language, standings)
  require covers_all(unclipped, language, standings, language.changes.size)
  require every form in 0..language.dictionary.forms.all.size {
    covers_clipped(made.entries, language, standings, form)
  }

  require are_standings(standings, language, reader)
  claim made.is_for(language, reader)

  prove every key, _ in made.entries { key.is_spelling() }
  prove every key: Key {
    every word: Text {
      if key.spells(word.bytes) and word != "" {
        made.entry_of(key).is_for(word, language, reader, is_called: false)
      }
    }
  } by {
    if key.spells(word.bytes) and word != "" {
      if unclipped.has(key) {
        answers_with_forms(unclipped, key, word, language, reader, standings)
      } else {
        has_no_forms(unclipped, key, word, language, standings)
      }
    }
  }
}

proof fn answers_with_forms(
  entries: SpecMap<Key, Entry>,
  key: Key,
  word: Text,
  language: Language,
  reader: Reader,
  standings: [Standing],
) {
  require language.endings.is_empty(), entries.has(key), key.spells(word.bytes), word != ""
  require is_sound(entries, language, standings), are_standings(standings, language, reader)
  require covers_all(entries, language, standings, language.changes.size)
  claim entries[key].is_for(word, language, reader, is_called: false)

  (dictionary, changes, entry) = (language.dictionary, language.changes, entries[key])
  forms_are_sources(language, key, word)
  sources_are_forms(language, key, word)
  prove any candidate: Candidate {
    is_form_of(candidate, word, dictionary, changes, language.endings)
  }
}

proof fn has_no_forms(
  entries: SpecMap<Key, Entry>,
  key: Key,
  word: Text,
  language: Language,
  standings: [Standing],
) {
  require language.endings.is_empty(), not entries.has(key), key.spells(word.bytes), word != ""
  require covers_all(entries, language, standings, language.changes.size)
  claim every candidate: Candidate {
    not is_form_of(candidate, word, language.dictionary, language.changes, language.endings)
  }

  forms_are_sources(language, key, word)
}

proof fn forms_are_sources(language: Language, key: Key, word: Text) {
  require language.endings.is_empty(), key.spells(word.bytes), word != ""
  claim every candidate: Candidate {
    if is_form_of(candidate, word, language.dictionary, language.changes, language.endings) {
      (candidate.change else -1) < language.changes.size
        and any form, spelling in language.dictionary.forms.all {
          spelling == candidate.form.bytes and makes(language, form, candidate.change, key)
        }
    }
  }
}

proof fn sources_are_forms(language: Language, key: Key, word: Text) {
  require key.spells(word.bytes)
  claim every form: Size {
    every change: Size? {
      if makes(language, form, change, key) {
        any candidate: Candidate {
          is_form_of(candidate, word, language.dictionary, language.changes, language.endings)
        }
      }
    }
  } by {
    if makes(language, form, change, key) {
      candidate = Candidate { form: language.dictionary.forms.at(form), change }
      prove is_form_of(candidate, word, language.dictionary, language.changes, language.endings)
    }
  }
}
