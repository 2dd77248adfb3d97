// Works through a library's stories on every core, and passes on the results in the stories' order.
import cores
import io
import printf
import ./glossary { Layout, Writer }
import ./group
import ./page { Page }
import ./purpose { Purpose }
import ./score { Score, Scored, Scorer }
import ./study { Study }
import ./tracer { Tracer }

type Part = study | names
type Opened { study: Study? = none, names: List<Text> = [] }

// Reads the group's tables while another core lists its stories, unless some are chosen. A mistake
// in a table is reported ahead of a failure to list.
pub fn open(folder: Path, reader: Str, purpose: Purpose, chosen: [Text]) -> (Study, List<Text>) {
  if not chosen.is_empty() { return (read_study(folder, reader, purpose), chosen.list()) }

  Opened { study, names } = take cores.fold(
    Part.all,
    :in_order,
    Opened {},
    part => match part {
      :study => Opened { study: read_study(folder, reader, purpose) }
      :names => Opened { names: group.story_names(folder) }
    },
    (edit all, take part) => {
      if part.study is none { all.names = take part.names } else { all.study = take part.study }
    },
  )

  (study else panic("the fold read every part"), names)
}

fn read_study(folder: Path, reader: Str, purpose: Purpose) -> Study {
  dictionary = group.read_dictionary(folder)
  changes = group.read_changes(folder)
  endings = group.read_endings(folder)
  listed = group.read_reader(folder, reader, endings)
  Study(dictionary, changes, endings, listed, purpose)
}

// Handing out work costs a few microseconds, which is too much to pay for each story's score.
const stories_per_batch = 16

// What a core keeps from one story to the next. It only has a writer once it's written a glossary.
type Desk { tracer: Tracer, scorer: Scorer, writer: Writer? = none }

fn Desk.read(edit self, folder: Path, name: Str, study: Study) -> Score {
  group.read_story(folder, name, story => @tracer.read(story, study))
  @scorer.score(@tracer, study)
}

// Writes the glossary of the story that was read last, and returns where the page ends.
fn Desk.write(edit self, title: Str, study: Study, layout: Layout, edit page: Page) -> Size {
  if @writer is none { @writer = Writer(study.language, layout) }
  edit writer = @writer else panic("it was made above")
  writer.write(title, @tracer, study, edit page)
}

// The desks and pages that aren't in use. There are never more desks than cores. A page leaves its
// desk to wait for its turn to be printed.
port type Shelf { spare: List<Desk> = [], pages: List<Page> = [] }

locked port Desks = Shelf

pub fn Shelf.take_desk(edit self) -> Desk? { @spare.pop() }

pub fn Shelf.put_back(edit self, take desk: Desk) { @spare.push(desk) }

pub fn Shelf.take_page(edit self) -> Page { @pages.pop() else Page() }

pub fn Shelf.put_back_page(edit self, take page: Page) { @pages.push(page) }

fn at_a_desk<R: Owned, E>(work: fn(edit Desk) -> R fails E) -> R fails E {
  var desk = Desks.take_desk() else Desk { tracer: Tracer(), scorer: Scorer() }
  result = work(edit desk)
  Desks.put_back(desk)
  result
}

pub fn scores(folder: Path, names: [Text], study: Study) -> List<Scored> {
  // Unlike a map, a fold always fails with the first story that can't be read.
  with Desks = Shelf {} {
    cores.fold(
      names.chunks(stories_per_batch).list(),
      :in_order,
      List<Scored>(),
      batch => at_a_desk((edit desk) => batch.map(name => {
        Scored { story: name, score: desk.read(folder, name, study) }
      })),
      (edit all, take batch) => all.append(batch),
    )
  }
}

pub data OutputLost { cause: io.Error }

pub fn print(text: [u8]) {
  io.write_stdout(text) catch cause { fail OutputLost { cause } }
}

pub fn print_glossaries(folder: Path, names: [Text], study: Study, layout: Layout) {
  with Desks = Shelf {} {
    cores.fold(
      List.filled_by(names.size, index => index),
      :in_order,
      (),
      index => at_a_desk((edit desk) => {
        summary = desk.read(folder, names[index], study).summary()
        gap = if index == 0 { "" } else { "\n" }
        title = "{gap}== {printf.replace_control_chars(names[index])}: {summary}\n"
        var page = Desks.take_page()
        end = desk.write(title, study, layout, edit page)
        (page, end)
      }),
      (edit _, take written) => {
        (page, end) = take written
        print(page.up_to(end))
        Desks.put_back_page(page)
      },
    )
  }
}
