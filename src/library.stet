// Works through a library's stories on every core, and passes on the results in the stories' order.
import cores
import io
import printf
import ./glossary
import ./group
import ./language { Language }
import ./reader { Reader }
import ./score { Scored, Scorer }
import ./tracer { Tracer }

// Handing out work costs a few microseconds, which is too much to pay for each story's score.
const stories_per_batch = 16

// What a core keeps from one story to the next.
type Desk { tracer: Tracer, scorer: Scorer }

// The desks that no core is using. There are never more desks than cores.
port type Shelf { spare: List<Desk> = [] }

locked port Desks = Shelf

pub fn Shelf.take_desk(edit self) -> Desk? { @spare.pop() }

pub fn Shelf.put_back(edit self, take desk: Desk) { @spare.push(desk) }

fn at_a_desk<R: Owned, E>(work: fn(edit Desk) -> R fails E) -> R fails E {
  var desk = Desks.take_desk() else Desk { tracer: Tracer(), scorer: Scorer() }
  result = work(edit desk)
  Desks.put_back(desk)
  result
}

pub fn scores(folder: Path, names: [Text], language: Language, reader: Reader) -> List<Scored> {
  // Unlike a map, a fold always fails with the first story that can't be read.
  with Desks = Shelf {} {
    cores.fold(
      names.chunks(stories_per_batch).list(),
      :in_order,
      List<Scored>(),
      batch => at_a_desk((edit desk) => batch.map(name => {
        found = desk.tracer.read(group.read_story(folder, name), language)
        Scored { story: name, score: desk.scorer.score(found, desk.tracer.glosses, reader) }
      })),
      (edit all, take batch) => all.append(batch),
    )
  }
}

pub data OutputLost { cause: io.Error }

pub fn print(text: [u8]) {
  io.write_stdout(text) catch cause { fail OutputLost { cause } }
}

pub fn print_glossaries(
  folder: Path,
  names: [Text],
  language: Language,
  reader: Reader,
  with_known: Bool,
) {
  with Desks = Shelf {} {
    cores.fold(
      List.filled_by(names.size, index => index),
      :in_order,
      (),
      index => at_a_desk((edit desk) => {
        story = group.read_story(folder, names[index])
        found = desk.tracer.read(story, language)
        summary = desk.scorer.score(found, desk.tracer.glosses, reader).summary()
        entries = glossary.sections(
          desk.tracer.scan, found, desk.tracer.glosses, language, reader, with_known,
        )
        gap = if index == 0 { "" } else { "\n" }
        "{gap}== {printf.replace_control_chars(names[index])}: {summary}\n{entries}"
      }),
      (edit _, take text) => print(text),
    )
  }
}
