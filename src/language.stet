// A dictionary and a table of changes, with what's worked out from them once for every story.
import ./changes { Change }
import ./dictionary { Dictionary }
import ./openings { Openings }

pub type Language {
  pub readonly dictionary: Dictionary,
  pub readonly changes: List<Change>,
  pub readonly openings: Openings,
}

pub fn Language.new(take dictionary: Dictionary, take changes: List<Change>) -> Language {
  // The changes alone aren't enough, because one that drops a letter leaves whatever came next.
  var openings = Openings.empty()
  for id in 0..dictionary.forms.count() {
    form = dictionary.forms.at(id)
    for change in changes {
      if form.strip_prefix(change.from) is some(rest) { openings.add(change.to + rest) }
    }
  }

  Language { dictionary, changes, openings }
}
