// Writes a story's glossary.
part glossary/long
part glossary/short
part proofs/glossary

import printf
import ./changes { Change }
import ./cues { no_cue }
import ./dictionary { FormId, Span }
import ./glosses { GlossId }
import ./language { Language }
import ./page { Page, Pieces }
import ./places { Place, Places, has_layout }
import ./probing { home, is_between, is_full_between, next_slot }
import ./reader { Standing }
import ./study { Study }
import ./tracer { Tracer, Use }
import ./ways { Gloss, Way }
import ./words { Block }

// The uses of one word with one cue. `first` and `last` are positions in the story's uses.
data Entry { first: u32, last: u32, count: u32 }

// Where a use is, and the position of the next one in its entry.
data Link { place: Place, next: u32 = 0 }

// Both layouts have the same entries.
pub type Layout = long | short

// What follows each gloss's heading. A gloss's span is empty until it's needed.
type GlossLines { text: Text = "", spans: List<Span> = [] }

// The text that entries share, which is made once and then copied.
type Printer {
  afters: Pieces,  // What follows the word in a heading, by CueId.
  notes: Pieces,   // What ends the line of a form that has had each change, and then of any other.
  gloss_lines: GlossLines = GlossLines {},
}

fn Printer.new(language: Language) -> Printer {
  cues = language.cues
  Printer {
    afters: Pieces(List.filled_by(cues.count(), cue => {
      if cue == no_cue { "" } else { " (after {cues.spelling(u32(cue))})" }
    })),
    notes: Pieces(language.changes.map(change => change_note(change) + "\n") + ["\n"]),
  }
}

// Writes one glossary after another, for one Tracer and one Study.
pub type Writer {
  layout: Layout,
  printer: Printer,
  places: Places,
  slots: List<u32> = [],   // A hash table of positions in `entries`, each plus 1.
  links: List<Link> = [],  // One for each use.
  entries: List<Entry> = [],
  by_standing: List<List<u32>>,
}

pub fn Writer.new(language: Language, layout: Layout) -> Writer {
  Writer {
    layout,
    printer: Printer(language),
    places: Places(),
    by_standing: List.filled(Standing.all.size, List<u32>()),
  }
}

// Returns what follows the meaning of a form that has had this change.
fn change_note(change: Change) -> Text { "  [{printf.replace_control_chars(change.label())}]" }

// How many entries ahead a form's senses are fetched from memory.
const lookahead = 8

// Writes `title`, and then a section for each standing that has any words, for the story that the
// tracer read last. Returns where the page ends.
pub simd fn Writer.write(
  edit self,
  title: Str,
  tracer: Tracer,
  study: Study,
  edit page: Page,
) -> Size {
  (found, language) = (tracer.uses(), study.language)
  @printer.gloss_lines.spans.grow_to(tracer.glosses.all.size + 1, Span {})
  @gather(found, tracer.scan.blocks, language)
  var end = page.put(0, title)
  for standing in Standing.all {
    section = @by_standing[Int(standing)][..]
    if section.is_empty() or (standing is :known and study.purpose is not :full_glossary) {
      continue
    }

    end = page.put(end, "\n{standing.heading}\n")
    for index, position in section {
      ahead = found[@entries[section[min(index + lookahead, section.size - 1)]].first]
      language.dictionary.prefetch_senses(ahead.form)
      @printer.gloss_lines.text.bytes.prefetch(@printer.gloss_lines.spans[ahead.gloss].start)

      entry = @entries[position]
      use = found[entry.first]
      end = match @layout {
        :long => @printer.put_long_entry(edit page, end, use, entry, @links, tracer, language)
        :short => @printer.put_short_entry(edit page, end, use, tracer, language)
      }
    }
  }

  end
}

// Puts "  gath (after y)".
inline fn Printer.put_heading(
  self,
  edit page: Page,
  start: Size,
  use: Use,
  tracer: Tracer,
) -> Size {
  end = if use.key.number() is some(number) {
    page.put(page.put(start, "  "), tracer.glosses.numbered_words.at(number))
  } else {
    page.put_word(start, use.key)
  }

  page.put_piece(end, @afters, use.cue)
}

// Returns the position in `Printer.notes` for a word that has one way.
inline fn note_of(use: Use, language: Language) -> Size {
  if use.kind is :changed { use.change } else { language.changes.size }
}

// Makes an entry for each word and cue, and sorts them by standing, in the order of first use.
inline fn Writer.gather(edit self, found: [Use], blocks: [Block], language: Language) {
  claim are_entries(@entries, found, found.size) and are_linked(@links, found, found.size)
  claim are_sections(@by_standing, @entries, found)
  claim every text: List<u8> {
    if has_layout(blocks, text) {
      every at, use in found { @links[at].place.is_after(text, use.start + 1) }
    }
  }

  @places.measure(blocks)
  @links.grow_to(found.size, Link { place: Place { line: 1, column: 1 } })
  @entries.clear()
  for edit section in @by_standing { section.clear() }

  // A long story repeats itself, so its table starts no larger than a usual one's.
  @clear_slots(8 << min(found.size.bit_width(), 11))
  for position, use in found {
    // The uses so far are gathered, and the table can find each of their entries.
    invariant are_entries(@entries, found, position) and are_linked(@links, found, position)
    invariant is_index(@slots, @entries, @entries.size, found)

    spec (entries, links) = (@entries, @links)
    @links[position].place = @places.of_word(blocks, use.start)
    at = @slot_of(use, found, proof_only(@entries.size))
    if @slots[at] != 0 {
      edit entry = @entries[@slots[at] - 1]
      @links[entry.last].next = u32(position)
      entry.last = u32(position)
      entry.count += 1
      proof adds_to_entry(entries, @entries, links, @links, found, position, @slots[at] - 1)
      continue
    }

    language.dictionary.prefetch_form(use.form)
    @printer.gloss_lines.spans.prefetch(use.gloss)
    @by_standing[Int(use.standing)].push(u32(@entries.size))
    @entries.push(Entry { first: u32(position), last: u32(position), count: 1 })
    @slots[at] = u32(@entries.size)
    proof starts_entry(entries, @entries, links, @links, found, position)
    if 4 * @entries.size > @slots.size { @grow_slots(found) }
  }
}

fn Writer.clear_slots(edit self, size: Size) {
  claim @slots.size == size and every slot in @slots { slot == 0 }

  @slots.clear()
  @slots.grow_to(size, 0)
}

fn Writer.grow_slots(edit self, found: [Use]) {
  proved require @slots.size > 0, are_apart(@entries, found)
  claim is_index(@slots, @entries, @entries.size, found)

  @clear_slots(2 * @slots.size)
  for index in 0..@entries.size {
    @slots[@slot_of(found[@entries[index].first], found, proof_only(index))] = u32(index + 1)
  }
}

inline fn hash_of(use: Use) -> u64 { use.key.hash() ^ (u64(use.cue) <<% 54) }

// Returns the slot that has the use's entry, or else the empty one where it belongs. The table
// has the first `count` entries.
inline fn Writer.slot_of(self, use: Use, found: [Use], count: ProofOnly<Int>) -> Size {
  proved require is_index(@slots, @entries, count, found)
  claim result < @slots.size and is_full_between(@slots, home(hash_of(use), @slots.size), result)
  claim if @slots[result] == 0 {
    every index in 0..count { not are_alike(found[@entries[index].first], use) }
  } else {
    are_alike(found[@entries[@slots[result] - 1].first], use)
  }

  start = home(hash_of(use), @slots.size)
  var at = start
  while @slots[at] != 0 {
    invariant every slot in 0..@slots.size {
      if is_between(slot, start, at) {
        @slots[slot] != 0 and not are_alike(found[@entries[@slots[slot] - 1].first], use)
      }
    }

    first = found[@entries[@slots[at] - 1].first]
    if use.key.matches(first.key) & (use.cue == first.cue) { break }
    at = next_slot(at, @slots.size)
  }

  at
}

// Puts the gloss's text, which `make` is only asked for the first time.
inline fn GlossLines.put(
  edit self,
  edit page: Page,
  end: Size,
  id: GlossId,
  make: fn(edit Text),
) -> Size {
  if @spans[id].end == 0 {
    start = @text.size
    make(edit @text)
    @spans[id] = Span { start, end: @text.size }
  }

  page.put(end, @text.bytes[@spans[id].start..@spans[id].end])
}

fn form_of(way: Way, language: Language) -> FormId {
  language.dictionary.forms.number_of(way.form) else panic("a way is a form")
}

// Adds any ending, and then any change.
fn add_notes(edit out: Text, way: Way, language: Language) {
  if way.ending is some(at) { out.add("  [{language.endings[at].label()}]") }
  if way.change is some(at) { out.add(change_note(language.changes[at])) }
}
