// Why the lexicon is right. A source is a form and a label, which is 0 for no change. The table is
// sound if each entry has a source, and it covers a source if that source's word has an entry that
// allows for it.
part of lexicon

// Says whether a search from `home` gets as far as `at`.
spec fn is_reached(tags: [u8], home: Int, at: Int) -> Bool {
  0 <= home <= at and every passed in home..at { passed < tags.size and tags[passed] != 0 }
}

spec fn is_table(tags: [u8], slots: [Slot], homes: Size, entries: SpecMap<Key, Entry>) -> Bool {
  tags.size == slots.size
    and (every at, slot in slots {
      if tags[at] == 0 {
        slot == empty_slot
      } else {
        entries.get(slot.key) == slot.entry
          and tags[at] == tag_of(slot.key.hash())
          and is_reached(tags, home_of(slot.key.hash(), homes), at)
      }
    })
    and (every later in 0..slots.size {
      every earlier in 0..later {
        tags[earlier] == 0 or tags[later] == 0 or slots[earlier].key != slots[later].key
      }
    })
    and every key, _ in entries {
      any at, slot in slots { tags[at] != 0 and slot.key == key }
    }
}

spec fn applies(language: Language, form: Int, label: Int) -> Bool {
  0 <= form < language.dictionary.forms.all.size
    and 0 <= label <= language.changes.size
    and (label == 0
      or language.dictionary.forms.all[form].starts_with(language.changes[label - 1].from.bytes))
}

spec fn made_word(language: Language, form: Int, label: Int) -> [u8] {
  require applies(language, form, label)

  spelling = language.dictionary.forms.all[form]
  if label == 0 { return spelling }

  change = language.changes[label - 1]
  change.to.bytes + spelling[change.from.size..]
}

spec fn makes(language: Language, form: Int, label: Int, key: Key) -> Bool {
  opaque

  applies(language, form, label) and key != no_key and key.spells(made_word(language, form, label))
}

spec fn is_sound(entries: SpecMap<Key, Entry>, language: Language, standings: [Standing]) -> Bool {
  every key, entry in entries {
    if entry.kind is :traced {
      any form: Size {
        any label: Size {
          makes(language, form, label, key) and (entry.standing != :known or label == 0)
        }
      }
    } else {
      makes(language, entry.lesson, entry.label, key)
        and standings.get(entry.lesson) is some(standing)
        and entry.standing
          == if entry.label != 0 and standing is :known { :probably_known } else { standing }
        and entry.kind == if entry.label == 0 { Kind.as_printed } else { :changed }
    }
  }
}

spec fn is_known_at(standings: [Standing], form: Int) -> Bool {
  standings.get(form) is some(:known | :probably_known)
}

spec fn covers(
  entries: SpecMap<Key, Entry>,
  language: Language,
  standings: [Standing],
  form: Int,
  label: Int,
) -> Bool {
  every key: Key {
    if makes(language, form, label, key) {
      entries.get(key) is some(entry)
        and if entry.kind is :traced {
          not entry.standing.counts_as_known() or is_known_at(standings, form)
        } else {
          entry.lesson == form and entry.label == label
        }
    }
  }
}

// Says whether every source with a label below `labels` is covered.
spec fn covers_all(
  entries: SpecMap<Key, Entry>,
  language: Language,
  standings: [Standing],
  labels: Int,
) -> Bool {
  every label in 0..labels {
    every form in 0..language.dictionary.forms.all.size {
      covers(entries, language, standings, form, label)
    }
  }
}

spec fn covers_more(
  now: SpecMap<Key, Entry>,
  before: SpecMap<Key, Entry>,
  language: Language,
  standings: [Standing],
) -> Bool {
  every form: Size {
    every label: Size {
      if covers(before, language, standings, form, label) {
        covers(now, language, standings, form, label)
      }
    }
  }
}

// Says whether the only differences are words that are now :traced, and no better known than
// before.
spec fn only_traces_more(now: SpecMap<Key, Entry>, before: SpecMap<Key, Entry>) -> Bool {
  every key: Key {
    now.get(key) == before.get(key)
      or (key.is_spelling()
        and now.get(key) is some(entry)
        and entry.kind is :traced
        and (entry.standing is :new or entry.standing == (before.get(key) else stranger).standing))
  }
}

// Says whether the bare word's entry allows for this form, if it's a clipped one.
spec fn covers_clipped(
  entries: SpecMap<Key, Entry>,
  language: Language,
  standings: [Standing],
  form: Int,
) -> Bool {
  every key: Key {
    if language.dictionary.forms.all.get(form) is some(spelling)
        and spelling.starts_with("'".bytes)
        and key.spells(spelling[1..]) {
      entries.get(key) is some(entry)
        and entry.kind is :traced
        and (not entry.standing.counts_as_known() or is_known_at(standings, form))
    }
  }
}

spec fn are_standings(standings: [Standing], language: Language, reader: Reader) -> Bool {
  standings.size == language.dictionary.forms.all.size
    and every id, form in language.dictionary.forms.all {
      every word: Text {
        if word.bytes == form {
          standings[id] == if reader.known.has(word) { Standing.known } else { :new }
        }
      }
    }
}

proof fn changed_is_spelled(language: Language, form: Int, at: Int) {
  require at >= 0, applies(language, form, at + 1)
  claim keys.is_spelled(made_word(language, form, at + 1))

  keys.text_is_spelled(language.changes[at].to.bytes)
}

proof fn answers_every_word(
  made: Lexicon,
  unclipped: SpecMap<Key, Entry>,
  language: Language,
  reader: Reader,
  standings: [Standing],
) {
  require language.endings.is_empty(), made.is_complete, only_traces_more(made.entries, unclipped)
  require is_sound(unclipped, language, standings)
  require covers_all(unclipped, language, standings, language.changes.size + 1)
  require every form in 0..language.dictionary.forms.all.size {
    covers_clipped(made.entries, language, standings, form)
  }

  require are_standings(standings, language, reader)
  claim made.is_for(language, reader)

  prove every key, _ in made.entries { key.is_spelling() }
  prove every key: Key {
    every word: Text {
      if key.spells(word.bytes) and word != "" {
        made.entry_of(key).is_for(word, language, reader, is_called: false)
      }
    }
  } by {
    if key.spells(word.bytes) and word != "" {
      if unclipped.has(key) {
        answers_with_forms(unclipped, key, word, language, reader, standings)
      } else {
        has_no_forms(unclipped, key, word, language, standings)
      }
    }
  }
}

proof fn answers_with_forms(
  entries: SpecMap<Key, Entry>,
  key: Key,
  word: Text,
  language: Language,
  reader: Reader,
  standings: [Standing],
) {
  require language.endings.is_empty(), entries.has(key), key.spells(word.bytes), word != ""
  require is_sound(entries, language, standings), are_standings(standings, language, reader)
  require covers_all(entries, language, standings, language.changes.size + 1)
  claim entries[key].is_for(word, language, reader, is_called: false)

  (dictionary, changes, entry) = (language.dictionary, language.changes, entries[key])
  forms_are_sources(language, key, word)
  sources_are_forms(language, key, word)
  prove any candidate: Candidate {
    is_form_of(candidate, word, dictionary, changes, language.endings)
  }
}

proof fn has_no_forms(
  entries: SpecMap<Key, Entry>,
  key: Key,
  word: Text,
  language: Language,
  standings: [Standing],
) {
  require language.endings.is_empty(), not entries.has(key), key.spells(word.bytes), word != ""
  require covers_all(entries, language, standings, language.changes.size + 1)
  claim every candidate: Candidate {
    not is_form_of(candidate, word, language.dictionary, language.changes, language.endings)
  }

  forms_are_sources(language, key, word)
}

spec fn label_of(candidate: Candidate) -> Int {
  if candidate.change is some(at) { at + 1 } else { 0 }
}

proof fn forms_are_sources(language: Language, key: Key, word: Text) {
  require language.endings.is_empty(), key.spells(word.bytes), word != ""
  claim every candidate: Candidate {
    if is_form_of(candidate, word, language.dictionary, language.changes, language.endings) {
      label_of(candidate) <= language.changes.size
        and any form, spelling in language.dictionary.forms.all {
          spelling == candidate.form.bytes and makes(language, form, label_of(candidate), key)
        }
    }
  }
}

proof fn sources_are_forms(language: Language, key: Key, word: Text) {
  require key.spells(word.bytes)
  claim every form: Size {
    every label: Size {
      if makes(language, form, label, key) {
        any candidate: Candidate {
          is_form_of(candidate, word, language.dictionary, language.changes, language.endings)
        }
      }
    }
  } by {
    if makes(language, form, label, key) {
      candidate = Candidate { form: language.dictionary.forms.at(form), change: Size.of(label - 1) }
      prove is_form_of(candidate, word, language.dictionary, language.changes, language.endings)
    }
  }
}
