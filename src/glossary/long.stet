// The long layout, in which an entry has its count and places, and then a line for each sense.
part of glossary

inline fn Printer.put_long_entry(
  edit self,
  edit page: Page,
  start: Size,
  use: Use,
  entry: Entry,
  links: [Link],
  tracer: Tracer,
  language: Language,
) -> Size {
  var end = page.put_count(@put_heading(edit page, start, use, tracer), entry.count)
  var at = entry.first
  for _ in 0..entry.count {
    end = page.put_place(end, links[at].place)
    at = links[at].next
  }

  end = page.put_line_end(end)
  match use.kind {
    :formless => end
    :as_printed | :changed => {
      (senses, size) = language.dictionary.padded_senses_of(use.form)
      page.put_senses(end, senses, size, @notes, note_of(use, language))
    }
    :traced => @gloss_lines.put(edit page, end, use.gloss, (edit out) => {
      add_long_ways(edit out, tracer.glosses.all[use.gloss], language)
    })
  }
}

// Adds a line for each sense of each way's form, with a star on the likeliest.
fn add_long_ways(edit out: Text, gloss: Gloss, language: Language) {
  for index, way in gloss.ways {
    star = if index < gloss.likeliest { "*" } else { " " }
    for sense in language.dictionary.senses_of(form_of(way, language)).lines() {
      out.add("    {star} {sense}")
      add_notes(edit out, way, language)
      out.push('\n')
    }
  }
}
