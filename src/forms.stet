// Traces a word back to its possible dictionary forms, and ranks them by the word before it.
// Every word here is a spelling.
import ./changes { Change }
import ./dictionary { Dictionary }

// A form that a word may come from. `change` is a position in the table of changes, or none if the
// word stands as it is.
pub data Candidate { form: Text, change: Size? }

// Says whether making the change to `form` gives `word`.
pub spec fn yields(change: Change, form: [u8], word: [u8]) -> Bool {
  form.starts_with(change.from.bytes) and word == change.to.bytes + form[change.from.size..]
}

spec fn explains(candidate: Candidate, word: Str, changes: [Change]) -> Bool {
  match candidate.change {
    none => candidate.form == word
    some(at) => at < changes.size and yields(changes[at], candidate.form.bytes, word.bytes)
  }
}

// Says whether the candidate is in the dictionary, and gives the word.
pub spec fn is_form_of(
  candidate: Candidate,
  word: Str,
  dictionary: Dictionary,
  changes: [Change],
) -> Bool {
  dictionary.forms.all.has(candidate.form.bytes) and explains(candidate, word, changes)
}

// Says whether `form` is the word with an apostrophe in front, as 'na is for na.
pub spec fn is_clipped_form(form: [u8], word: [u8]) -> Bool { form == "'".bytes + word }

pub spec fn has_clipped_form(word: Str, dictionary: Dictionary) -> Bool {
  dictionary.forms.all.has("'".bytes + word.bytes)
}

// The word as it stands counts as coming before the table's first change.
spec fn row(candidate: Candidate) -> Int {
  if candidate.change is some(at) { at } else { -1 }
}

// A clipped form comes before the bare word, and any others go by their rows.
spec fn precedes(first: Candidate, second: Candidate) -> Bool {
  if first.change is none and second.change is none {
    is_clipped_form(first.form.bytes, second.form.bytes)
  } else {
    row(first) < row(second)
  }
}

pub spec fn is_in_table_order(candidates: [Candidate]) -> Bool {
  every later in 0..candidates.size {
    every earlier in 0..later { precedes(candidates[earlier], candidates[later]) }
  }
}

// Returns the one spelling that the change would turn into `word`, if there is one.
fn undo(change: Change, word: Str) -> Text? {
  claim every form: Text {
    yields(change, form.bytes, word.bytes) == (result == some(form))
  }

  change.from + try word.strip_prefix(change.to)
}

// Returns every form that `word` may come from: itself first, and then in the table's order.
pub fn trace_back(word: Str, dictionary: Dictionary, changes: [Change]) -> List<Candidate> {
  // A form is suggested exactly when it's in the dictionary and it gives the word.
  claim every candidate: Candidate {
    result.has(candidate) == is_form_of(candidate, word, dictionary, changes)
  }

  claim is_in_table_order(result)

  var found = List<Candidate>()
  if dictionary.has(word) { found.push(Candidate { form: word, change: none }) }
  for at, change in changes {
    if undo(change, word) is some(form) and dictionary.has(form) {
      found.push(Candidate { form, change: at })
    }
  }

  found
}

// How well a candidate fits the word before it. A lower rank is likelier.
pub table Fit | rank: Int {
  called_for  | 0
  unchanged   | 1
  uncalled    | 2
}

pub fn Candidate.fit(self, before: Text?, changes: [Change]) -> Fit {
  at = @change else return :unchanged
  if before is some(word) and changes[at].cues.has(word) { :called_for } else { :uncalled }
}

pub spec fn is_called_for(candidate: Candidate, before: Text?, changes: [Change]) -> Bool {
  candidate.change is some(at)
    and at < changes.size
    and before is some(word)
    and changes[at].cues.has(word)
}

// The claims' own measure of a fit. Lower is likelier.
pub spec fn grade(candidate: Candidate, before: Text?, changes: [Change]) -> Int {
  if is_called_for(candidate, before, changes) {
    0
  } else if candidate.change is none {
    1
  } else {
    2
  }
}

// Says whether the forms go by fit and then by the table's order, so that none is there twice.
spec fn is_in_order(forms: [Candidate], before: Text?, changes: [Change]) -> Bool {
  every later in 0..forms.size {
    every earlier in 0..later {
      (first, second) =
        (grade(forms[earlier], before, changes), grade(forms[later], before, changes))
      first < second or (first == second and precedes(forms[earlier], forms[later]))
    }
  }
}

// Puts the likeliest candidates first. Those that fit equally well keep their order.
pub fn rank(candidates: [Candidate], before: Text?, changes: [Change]) -> List<Candidate> {
  require every candidate in candidates {
    if candidate.change is some(at) { at < changes.size }
  }

  // The word before never rules a form out.
  claim is_permutation(result, candidates)

  // Changes that it calls for come first, and then the word as it stands.
  claim every later in 0..result.size {
    every earlier in 0..later {
      if is_called_for(result[later], before, changes) {
        is_called_for(result[earlier], before, changes)
      } else if result[later].change is none {
        result[earlier].change is none or is_called_for(result[earlier], before, changes)
      }
    }
  }

  claim if is_in_table_order(candidates) { is_in_order(result, before, changes) }

  candidates.sorted_by(candidate => candidate.fit(before, changes).rank)
}

// A word's possible forms, likeliest first. The first `likeliest` of them fit equally well.
// `is_clipped` says that an apostrophe just before the word may be part of it.
pub data Gloss { word: Text, forms: List<Candidate>, likeliest: Size, is_clipped: Bool = false }
  where likeliest <= forms.size and (likeliest > 0 or forms.is_empty())

// Says whether the gloss has all of its word's forms, and nothing else.
pub spec fn Gloss.is_complete(self, dictionary: Dictionary, changes: [Change]) -> Bool {
  every candidate: Candidate {
    @forms.has(candidate)
      == (is_form_of(candidate, @word, dictionary, changes)
        or (@is_clipped
          and candidate.change is none
          and is_clipped_form(candidate.form.bytes, @word.bytes)
          and dictionary.forms.all.has(candidate.form.bytes)))
  }
}

// Says whether the forms are in order, and `likeliest` covers just those that tie with the first.
pub spec fn Gloss.is_ranked(self, before: Text?, changes: [Change]) -> Bool {
  is_in_order(@forms, before, changes) and every at, form in @forms {
    (at < @likeliest) == (grade(form, before, changes) == grade(@forms[0], before, changes))
  }
}

pub fn Gloss.of(word: Str, candidates: [Candidate], before: Text?, changes: [Change]) -> Gloss {
  claim result.word == word and not result.is_clipped and is_permutation(result.forms, candidates)
  claim if is_in_table_order(candidates) { result.is_ranked(before, changes) }

  // allow(slow-guard): the check loops over one word's few forms, once for each gloss.
  ranked = rank(candidates, before, changes)
  worse = ranked.find_where(form => form.fit(before, changes) != ranked[0].fit(before, changes))
  Gloss { word, forms: ranked, likeliest: worse else ranked.size }
}

// Returns the word's gloss when it comes straight after an apostrophe, or none if the word with one
// in front isn't a form. Call it on the gloss that the word has with no word before.
pub fn Gloss.clipped(self, dictionary: Dictionary, changes: [Change]) -> Gloss? {
  claim (result is not none) == has_clipped_form(@word, dictionary)
  claim if result is some(gloss) { gloss.word == @word and gloss.is_clipped }
  claim if result is some(gloss)
      and not @is_clipped
      and @is_complete(dictionary, changes)
      and @is_ranked(none, changes) {
    gloss.is_complete(dictionary, changes) and gloss.is_ranked(none, changes)
  }

  form = "'" + @word
  if not dictionary.has(form) { return none }

  candidates = [Candidate { form, change: none }] + @forms
  Gloss { ..Gloss.of(@word, candidates, none, changes), is_clipped: true }
}
