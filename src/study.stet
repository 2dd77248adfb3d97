// All that tracing reads, which is the same for every story.
import ./changes { Change }
import ./dictionary { Dictionary }
import ./endings { Ending }
import ./keys { Key }
import ./language { Language }
import ./lexicon { Lexicon }
import ./purpose { Purpose }
import ./reader { Reader }
import ./sieve { Sieve }

pub type Study {
  pub readonly language: Language,
  pub readonly reader: Reader,
  pub readonly purpose: Purpose,
  pub readonly lexicon: Lexicon,
  pub readonly sieve: Sieve,
}
  // Every word that the reader lists is a form, so all that's claimed of forms holds for names too.
  claim every word, _ in @reader.known { @language.dictionary.forms.all.has(word.bytes) }
  claim @lexicon.is_for(@language, @reader)
  claim every key: Key {
    if @sieve.has(key) { @purpose.may_skip(@lexicon.lookup_of(key).familiarity) }
  }

pub fn Study.new(
  take dictionary: Dictionary,
  take changes: List<Change>,
  take endings: List<Ending>,
  take reader: Reader,
  purpose: Purpose,
) -> Study {
  claim identical(result.language.changes, changes)
    and result.language.endings == endings
    and identical(result.reader, reader)
    and result.purpose == purpose

  // The forms are the dictionary's and the reader's, and no others.
  claim every form: Text {
    result.language.dictionary.forms.all.has(form.bytes)
      == (dictionary.forms.all.has(form.bytes) or reader.known.has(form))
  }

  var with_listed = dictionary
  with_listed.add_listed(reader.known)
  language = Language(with_listed, changes, endings)
  lexicon = Lexicon(language, reader)
  sieve = Sieve(lexicon, purpose)
  Study { language, reader, purpose, lexicon, sieve }
}
