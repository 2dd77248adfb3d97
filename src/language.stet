// A dictionary and a table of changes, with what's worked out from them once for every story.
import ./changes { Change }
import ./cues { Cues }
import ./dictionary { Dictionary, FormId }
import ./openings { Openings }

// `changed_count` is how many times `each_changed` calls its function.
pub type Language {
  pub readonly dictionary: Dictionary,
  pub readonly changes: List<Change>,
  pub readonly cues: Cues,
  pub readonly openings: Openings,
  pub readonly changed_count: Size,
  forms_by_first_byte: List<List<u32>>,
}
  claim identical(@cues.changes, @changes)

pub fn Language.new(take dictionary: Dictionary, take changes: List<Change>) -> Language {
  var forms_by_first_byte = List.filled(256, List<u32>())
  for form in 0..dictionary.forms.count() {
    forms_by_first_byte[dictionary.forms.at(form)[0]].push(u32(form))
  }

  var made = Language {
    dictionary,
    cues: Cues(changes),
    changes,
    openings: Openings.empty(),
    changed_count: 0,
    forms_by_first_byte,
  }

  // The changes alone aren't enough, because one that drops a letter leaves whatever came next.
  var openings = Openings.empty(), changed_count = 0
  made.each_changed((_, at, rest) => {
    openings.add(made.changes[at].to, rest)
    changed_count += 1
  })

  (made.openings, made.changed_count) = (openings, changed_count)
  made
}

// Calls `visit` with each form, the position of each change that applies to it, and the part of the
// form that the change leaves alone.
pub inline fn Language.each_changed(self, visit: fn(FormId, Size, [u8])) {
  for at, change in @changes {
    (first, last) = if change.from.is_empty() {
      (u8(0), u8(255))
    } else {
      (change.from[0], change.from[0])
    }

    for byte in Int(first)..=Int(last) {
      for form in @forms_by_first_byte[byte] {
        if @dictionary.forms.at(form).bytes.strip_prefix(change.from) is some(rest) {
          visit(form, at, rest)
        }
      }
    }
  }
}
