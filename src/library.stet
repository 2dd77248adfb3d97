// Works through a library's stories on every core, and passes on the results in the stories' order.
import cores
import io
import printf
import ./glossary { Writer }
import ./group
import ./score { Score, Scored, Scorer }
import ./tracer { Study, Tracer }

// Handing out work costs a few microseconds, which is too much to pay for each story's score.
const stories_per_batch = 16

// What a core keeps from one story to the next.
type Desk { tracer: Tracer, scorer: Scorer, writer: Writer }

fn Desk.read(edit self, folder: Path, name: Str, study: Study) -> Score {
  group.read_story(folder, name, story => @tracer.read(story, study))
  @scorer.score(@tracer, study)
}

// The desks that no core is using. There are never more desks than cores.
port type Shelf { spare: List<Desk> = [] }

locked port Desks = Shelf

pub fn Shelf.take_desk(edit self) -> Desk? { @spare.pop() }

pub fn Shelf.put_back(edit self, take desk: Desk) { @spare.push(desk) }

fn at_a_desk<R: Owned, E>(study: Study, work: fn(edit Desk) -> R fails E) -> R fails E {
  var desk = Desks.take_desk()
    else Desk { tracer: Tracer(), scorer: Scorer(), writer: Writer(study.language) }
  result = work(edit desk)
  Desks.put_back(desk)
  result
}

pub fn scores(folder: Path, names: [Text], study: Study) -> List<Scored> {
  // Unlike a map, a fold always fails with the first story that can't be read.
  with Desks = Shelf {} {
    cores.fold(
      names.chunks(stories_per_batch).list(),
      :in_order,
      List<Scored>(),
      batch => at_a_desk(study, (edit desk) => batch.map(name => {
        Scored { story: name, score: desk.read(folder, name, study) }
      })),
      (edit all, take batch) => all.append(batch),
    )
  }
}

pub data OutputLost { cause: io.Error }

pub fn print(text: [u8]) {
  io.write_stdout(text) catch cause { fail OutputLost { cause } }
}

pub fn print_glossaries(folder: Path, names: [Text], study: Study) {
  with Desks = Shelf {} {
    cores.fold(
      List.filled_by(names.size, index => index),
      :in_order,
      (),
      index => at_a_desk(study, (edit desk) => {
        summary = desk.read(folder, names[index], study).summary()
        gap = if index == 0 { "" } else { "\n" }
        title = "{gap}== {printf.replace_control_chars(names[index])}: {summary}\n"
        desk.writer.write(title, desk.tracer, study)
      }),
      (edit _, take text) => print(text),
    )
  }
}
