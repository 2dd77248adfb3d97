// A dictionary and the tables of changes and endings, with what's worked out from them once for
// every story.
import ./changes { Change }
import ./cues { Cues }
import ./dictionary { Dictionary }
import ./ending_index { EndingIndex }
import ./endings { Ending }
import ./openings { Openings }

// `changed_count` is how many words the changes make of the forms. `groups` lists the forms that
// start with each byte, and then all of them.
pub type Language {
  pub readonly dictionary: Dictionary,
  pub readonly changes: List<Change>,
  pub readonly endings: List<Ending>,
  pub readonly ending_index: EndingIndex,
  pub readonly cues: Cues,
  pub readonly openings: Openings,
  pub readonly changed_count: Size,
  groups: List<List<u32>>,
}
  claim identical(@cues.changes, @changes) and @ending_index.endings == @endings
  claim are_groups(@groups, @dictionary.forms.all, @dictionary.forms.all.size)

  // The filter passes every word that a change makes of a form, or with endings, any word at all.
  claim every change in @changes {
    every form in @dictionary.forms.all { passes_changed(@openings, change, form) }
  }

  claim @endings.is_empty() or @openings.is_full()

const every_form = 256

spec fn are_groups(groups: [[u32]], forms: [[u8]], count: Int) -> Bool {
  groups.size == every_form + 1 and count <= forms.size and every form in 0..count {
    forms[form].size > 0
      and (any each in groups[forms[form][0]] { each == form })
      and any each in groups[every_form] { each == form }
  }
}

spec fn passes_changed(openings: Openings, change: Change, form: [u8]) -> Bool {
  not form.starts_with(change.from.bytes)
    or openings.passes(change.to.bytes + form[change.from.size..])
}

pub proof fn Language.passes_changed_form(self, at: Size, form: [u8]) {
  require at < @changes.size,
    @dictionary.forms.all.has(form),
    form.starts_with(@changes[at].from.bytes)
  claim @openings.passes(@changes[at].to.bytes + form[@changes[at].from.size..])
}

pub fn Language.new(
  take dictionary: Dictionary,
  take changes: List<Change>,
  take endings: List<Ending>,
) -> Language {
  claim identical(result.dictionary, dictionary) and identical(result.changes, changes)
  claim result.endings == endings

  forms = dictionary.forms
  var groups = List.filled(every_form + 1, List<u32>())
  for form in 0..forms.count() {
    invariant are_groups(groups, forms.all, form)

    groups[forms.at(form)[0]].push(u32(form))
    groups[every_form].push(u32(form))
  }

  // The changes alone aren't enough, because one that drops a letter leaves whatever came next.
  var openings = Openings.empty(), changed_count = 0
  for at, change in changes {
    invariant every done in changes[..at] {
      every form in forms.all { passes_changed(openings, done, form) }
    }

    group = groups[group_for(change.from)]
    for index, form in group {
      invariant every done in group[..index] {
        done < forms.all.size and passes_changed(openings, change, forms.all[done])
      }

      rest = forms.at(form).bytes.strip_prefix(change.from) else continue
      openings.add(change.to, rest)
      changed_count += 1
    }
  }

  // An ending can reach a short form's opening, or replace it, so then any word may have changed.
  if not endings.is_empty() { openings = Openings.full() }
  (cues, ending_index) = (Cues(changes), EndingIndex(endings))
  Language { dictionary, changes, endings, ending_index, cues, openings, changed_count, groups }
}

inline fn group_for(opening: Str) -> Size {
  if opening.is_empty() { every_form } else { opening[0] }
}

// Returns the FormIds that might have this opening.
pub inline fn Language.forms_to_try(self, opening: Str) -> [u32] {
  from self
  claim every id, form in @dictionary.forms.all {
    if form.starts_with(opening.bytes) {
      any each in result { each == id }
    }
  }

  @groups[group_for(opening)]
}
