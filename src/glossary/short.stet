// The short layout, in which an entry is one line, with no count, places or stars.
part of glossary

inline fn Printer.put_short_entry(
  edit self,
  edit page: Page,
  start: Size,
  use: Use,
  tracer: Tracer,
  language: Language,
) -> Size {
  end = @put_heading(edit page, start, use, tracer)
  match use.kind {
    :formless => page.put_line_end(end)
    :as_printed | :changed => {
      senses = language.dictionary.short_senses_of(use.form)
      page.put_piece(page.put(page.put(end, " = "), senses), @notes, note_of(use, language))
    }
    :traced => @gloss_lines.put(edit page, end, use.gloss, (edit out) => {
      add_short_ways(edit out, tracer.glosses.all[use.gloss], language)
    })
  }
}

// Adds the rest of an entry's line. It has every way, likeliest first, since the reader is always
// shown them all (rule 2 in NOTES.md).
fn add_short_ways(edit out: Text, gloss: Gloss, language: Language) {
  for index, way in gloss.ways {
    out.add(if index == 0 { " = " } else { " | " })
    out.add(language.dictionary.short_senses_of(form_of(way, language)))
    add_notes(edit out, way, language)
  }

  out.push('\n')
}
