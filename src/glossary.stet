// Writes a story's glossary.
import printf
import ./cues { no_cue }
import ./forms { Gloss }
import ./language { Language }
import ./page { Page, Pieces }
import ./places { Places }
import ./reader { Standing }
import ./tracer { Study, Tracer, Use }

// The uses of one word with one cue. They're positions in the story's uses, chained by
// `Writer.next`.
data Listing { first: u32, last: u32, count: u32 }

// Writes one glossary after another, for one Tracer and one Study.
pub type Writer {
  afters: Pieces,                   // By CueId.
  labels: Pieces,                   // By an Entry's label.
  forms_by_gloss: List<Text> = [],  // Each is empty until it's needed.
  places: Places,
  page: Page,
  slots: List<u32> = [],
  next: List<u32> = [],
  listings: List<Listing> = [],
  by_standing: List<List<u32>>,
}

pub fn Writer.new(language: Language) -> Writer {
  cues = language.cues
  Writer {
    afters: Pieces(List.filled_by(cues.count(), cue => {
      if cue == no_cue { "  ×" } else { " (after {cues.spelling(u32(cue))})  ×" }
    })),
    labels: Pieces(List.filled_by(language.changes.size + 1, label => {
      line_end(language, Size.of(label - 1))
    })),
    places: Places(),
    page: Page(),
    by_standing: List.filled(Standing.all.size, List<u32>()),
  }
}

// Returns what follows each sense of a form that has had this change.
fn line_end(language: Language, change: Size?) -> Text {
  at = change else return "\n"
  "  [{printf.replace_control_chars(language.changes[at].label())}]\n"
}

// How many listings ahead a form's senses are fetched from memory.
const lookahead = 8

// Returns `title`, and then a section for each standing that has any words, for the story that the
// tracer read last.
pub simd fn Writer.write(edit self, title: Str, tracer: Tracer, study: Study) -> List<u8> {
  (found, blocks, language) = (tracer.uses(), tracer.scan.blocks[..], study.language)
  @gather(found, language)
  @places.measure(blocks)
  var end = @page.put(0, title)
  for standing in Standing.all {
    section = @by_standing[Int(standing)][..]
    if section.is_empty() or (standing is :known and study.purpose is not :full_glossary) {
      continue
    }

    end = @page.put(end, "\n{standing.heading}\n")
    for index, position in section {
      ahead = @listings[section[min(index + lookahead, section.size - 1)]]
      language.dictionary.prefetch_senses(found[ahead.first].entry.lesson)

      listing = @listings[position]
      use = found[listing.first]
      end = if use.entry.kind is :traced {
        @page.put(@page.put(end, "  "), tracer.glosses.all[use.gloss].word)
      } else {
        @page.put_word(end, use.key)
      }

      end = @page.put_count(@page.put_piece(end, @afters, use.cue), listing.count)
      var at = listing.first
      for _ in 0..listing.count {
        end = @page.put_place(end, @places.of_word(blocks, found[at].start))
        at = @next[at]
      }

      end = @page.put_line_end(end)
      if use.entry.kind is :traced {
        @forms_by_gloss.grow_to(use.gloss + 1, "")
        edit lines = @forms_by_gloss[use.gloss]
        if lines.is_empty() { lines = form_lines(tracer.glosses.all[use.gloss], language) }

        end = @page.put(end, lines)
      } else if use.entry.kind is not :formless {
        (senses, size) = language.dictionary.padded_senses_of(use.entry.lesson)
        end = @page.put_senses(end, senses, size, @labels, use.entry.label)
      }
    }
  }

  @page.up_to(end).list()
}

// Makes a listing for each word and cue, and sorts them by standing, in the order of first use.
inline fn Writer.gather(edit self, found: [Use], language: Language) {
  // This is a hash table of positions in `listings`, each plus 1.
  size = 4 << found.size.bit_width()
  @slots.clear()
  @slots.grow_to(size, 0)
  @next.grow_to(found.size, 0)
  @listings.grow_to(found.size, Listing { first: 0, last: 0, count: 0 })
  for edit section in @by_standing { section.clear() }

  edit slots = @slots[..]
  edit next = @next[..]
  edit listings = @listings[..]
  var count = 0
  for position, use in found {
    var at = Int((use.key.hash() ^ (u64(use.cue) <<% 54)).mul_high(u64(size)))
    while slots[at] != 0 and not is_listed_with(use, found[listings[slots[at] - 1].first]) {
      at = (at + 1) & (size - 1)
    }

    if slots[at] == 0 {
      language.dictionary.prefetch_form(use.entry.lesson)
      listings[count] = Listing { first: u32(position), last: u32(position), count: 1 }
      @by_standing[Int(use.entry.standing)].push(u32(count))
      count += 1
      slots[at] = u32(count)
    } else {
      edit listing = listings[slots[at] - 1]
      next[listing.last] = u32(position)
      listing.last = u32(position)
      listing.count += 1
    }
  }
}

inline fn is_listed_with(use: Use, other: Use) -> Bool {
  use.key.matches(other.key) & (use.cue == other.cue)
}

// Returns a line for each sense of each form, with a star on the likeliest.
fn form_lines(gloss: Gloss, language: Language) -> Text {
  var out = ""
  for index, candidate in gloss.forms {
    star = if index < gloss.likeliest { "*" } else { " " }
    form = language.dictionary.forms.number_of(candidate.form) else panic("a candidate is a form")
    for sense in language.dictionary.senses_of(form).lines() {
      out.add("    {star} {sense}{line_end(language, candidate.change)}")
    }
  }

  out
}
