// Writes a story's glossary.
import printf
import ./language { Language }
import ./places { Place, Places }
import ./reader { Reader, Standing }
import ./tracer { Gloss, GlossId, Use }
import ./words { Scan }

// Returns where each gloss is used, in the order of first use.
fn places_by_gloss(scan: Scan, found: [Use]) -> Map<GlossId, List<Place>> {
  var by_gloss = Map<GlossId, List<Place>>(), places = Places()
  places.measure(scan.blocks)
  for use in found {
    by_gloss.get_or_insert(use.gloss, []).push(places.of_word(scan.blocks, use.start))
  }

  by_gloss
}

// Returns a section for each standing that has any words. Known words are left out unless
// `with_known` is true.
pub fn sections(
  scan: Scan,
  found: [Use],
  glosses: [Gloss],
  language: Language,
  reader: Reader,
  with_known: Bool,
) -> Text {
  // `found` has to be this story's words.
  require if found.last() is some(last) { last.start < scan.folded.size }

  var bodies = List.filled(Standing.all.size, Text())
  for id, used_at in places_by_gloss(scan, found) {
    standing = reader.standing(glosses[id])
    if standing is :known and not with_known { continue }

    edit body = bodies[Int(standing)]
    add_heading(edit body, glosses[id], used_at)
    add_forms(edit body, glosses[id], language)
  }

  var out = ""
  for standing in Standing.all {
    body = bodies[Int(standing)]
    if not body.is_empty() { out.add("\n{standing.heading}\n{body}") }
  }

  out
}

fn add_heading(edit out: Text, gloss: Gloss, used_at: [Place]) {
  out.add("  {gloss.word}")
  if gloss.cue is some(cue) { out.add(" (after {cue})") }
  out.add("  ×{used_at.size} at")
  for place in used_at { out.add(" {place.line}:{place.column}") }
  out.push('\n')
}

// Adds a line for each sense of each form, with a star on the likeliest.
fn add_forms(edit out: Text, gloss: Gloss, language: Language) {
  for index, candidate in gloss.forms {
    star = if index < gloss.likeliest { "*" } else { " " }
    form = language.dictionary.forms.number_of(candidate.form) else panic("a candidate is a form")
    label = if candidate.change is some(at) { "  [{language.changes[at].label()}]" } else { "" }
    for sense in language.dictionary.senses_of(form).lines() {
      out.add("    {star} {sense}{printf.replace_control_chars(label)}\n")
    }
  }
}
