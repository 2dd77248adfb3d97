// Traces a word back to its possible dictionary forms, and ranks them by the word before it.
// Every word here is a spelling.
import ./changes { Change }
import ./dictionary { Dictionary }

// A form that a word may come from. `change` is a position in the table of changes, or none if the
// word stands as it is.
pub data Candidate { form: Text, change: Size? }

// Says whether making the change to `form` gives `word`.
spec fn yields(change: Change, form: [u8], word: [u8]) -> Bool {
  form.starts_with(change.from.bytes) and word == change.to.bytes + form[change.from.size..]
}

spec fn explains(candidate: Candidate, word: Str, changes: [Change]) -> Bool {
  match candidate.change {
    none => candidate.form == word
    some(at) => at < changes.size and yields(changes[at], candidate.form.bytes, word.bytes)
  }
}

// Returns the one spelling that the change would turn into `word`, if there is one.
fn undo(change: Change, word: Str) -> Text? {
  claim every form: Text {
    yields(change, form.bytes, word.bytes) == (result == some(form))
  }

  change.from + try word.strip_prefix(change.to)
}

// Returns every form that `word` may come from: itself first, and then in the table's order.
pub fn trace_back(word: Str, dictionary: Dictionary, changes: [Change]) -> List<Candidate> {
  // A form is suggested exactly when it's in the dictionary and it gives the word.
  claim every candidate: Candidate {
    result.has(candidate)
      == (dictionary.forms.all.has(candidate.form.bytes) and explains(candidate, word, changes))
  }

  var found = List<Candidate>()
  if dictionary.has(word) { found.push(Candidate { form: word, change: none }) }
  for at, change in changes {
    if undo(change, word) is some(form) and dictionary.has(form) {
      found.push(Candidate { form, change: at })
    }
  }

  found
}

// How well a candidate fits the word before it. A lower rank is likelier.
pub table Fit | rank: Int {
  called_for  | 0
  unchanged   | 1
  uncalled    | 2
}

pub fn Candidate.fit(self, before: Text?, changes: [Change]) -> Fit {
  at = @change else return :unchanged
  if before is some(word) and changes[at].cues.has(word) { :called_for } else { :uncalled }
}

spec fn is_called_for(candidate: Candidate, before: Text?, changes: [Change]) -> Bool {
  candidate.change is some(at) and before is some(word) and changes[at].cues.has(word)
}

// Puts the likeliest candidates first. Those that fit equally well keep their order.
pub fn rank(candidates: [Candidate], before: Text?, changes: [Change]) -> List<Candidate> {
  require every candidate in candidates {
    if candidate.change is some(at) { at < changes.size }
  }

  // The word before never rules a form out.
  claim is_permutation(result, candidates)

  // Changes that it calls for come first, and then the word as it stands.
  claim every later in 0..result.size {
    every earlier in 0..later {
      if is_called_for(result[later], before, changes) {
        is_called_for(result[earlier], before, changes)
      } else if result[later].change is none {
        result[earlier].change is none or is_called_for(result[earlier], before, changes)
      }
    }
  }

  candidates.sorted_by(candidate => candidate.fit(before, changes).rank)
}

// A word's possible forms, likeliest first. The first `likeliest` of them fit equally well.
pub data Gloss { word: Text, forms: List<Candidate>, likeliest: Size }
  where likeliest <= forms.size and (likeliest > 0 or forms.is_empty())
