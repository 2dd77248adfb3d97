// Writes a story's glossary.
import printf
import ./cues { CueId, no_cue }
import ./forms { Candidate, Gloss }
import ./keys { Key }
import ./language { Language }
import ./places { Place, Places }
import ./reader { Standing }
import ./tracer { Study, Tracer, Use }

// Returns a section for each standing that has any words, for the story that the tracer read last.
pub fn sections(tracer: Tracer, study: Study) -> Text {
  var entries = Map<(Key, CueId), (Use, List<Place>)>(), places = Places()
  places.measure(tracer.scan.blocks)
  for use in tracer.uses() {
    if use.entry.standing is :known and study.purpose is not :full_glossary { continue }
    place = places.of_word(tracer.scan.blocks, use.start)
    entries.get_or_insert((use.key, use.cue), (use, [])).1.push(place)
  }

  var bodies = List.filled(Standing.all.size, Text())
  for _, (use, used_at) in entries {
    gloss = gloss_of(use, tracer, study.language)
    edit body = bodies[Int(use.entry.standing)]
    body.add("  {gloss.word}")
    if use.cue != no_cue { body.add(" (after {study.language.cues.spelling(use.cue)})") }
    body.add("  ×{used_at.size} at")
    for place in used_at { body.add(" {place.line}:{place.column}") }
    body.push('\n')
    add_forms(edit body, gloss, study.language)
  }

  var out = ""
  for standing in Standing.all {
    body = bodies[Int(standing)]
    if not body.is_empty() { out.add("\n{standing.heading}\n{body}") }
  }

  out
}

fn gloss_of(use: Use, tracer: Tracer, language: Language) -> Gloss {
  if use.entry.kind is :traced { return tracer.glosses.all[use.gloss].gloss }
  if use.entry.kind is :formless {
    return Gloss { word: use.key.spelling(), forms: [], likeliest: 0 }
  }

  change = Size.of(Int(use.entry.label) - 1)
  only = Candidate { form: language.dictionary.forms.at(use.entry.lesson), change }
  Gloss { word: use.key.spelling(), forms: [only], likeliest: 1 }
}

// Adds a line for each sense of each form, with a star on the likeliest.
fn add_forms(edit out: Text, gloss: Gloss, language: Language) {
  for index, candidate in gloss.forms {
    star = if index < gloss.likeliest { "*" } else { " " }
    form = language.dictionary.forms.number_of(candidate.form) else panic("a candidate is a form")
    label = if candidate.change is some(at) { "  [{language.changes[at].label()}]" } else { "" }
    for sense in language.dictionary.senses_of(form).lines() {
      out.add("    {star} {sense}{printf.replace_control_chars(label)}\n")
    }
  }
}
