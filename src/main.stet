// The darllen command: its arguments, its output and its exit codes.
import cli
import io
import system
import ./glossary { Layout }
import ./group
import ./library { OutputLost }
import ./order_table
import ./purpose { Purpose }
import ./score { Scored }

// Traces the words of Welsh stories to their dictionary forms. GROUP is a folder that holds
// dictionary.txt, changes.txt, any endings.txt, readers/READER.txt and stories/.
// `glossary --short` prints each entry on one line: gath (after y) = cath: cat  [soft c>g]
type Command =
  | order(group: cli.File, reader: Text)  // list the stories, best known first
  // print a glossary for each story, or just those named
  | glossary(group: cli.File, reader: Text, story: List<Text>, GlossaryOptions)

data GlossaryOptions {
  all: Bool,    // list known words too
  short: Bool,  // print each entry on one line, such as: gath (after y) = cath: cat  [soft c>g]
}

Command is cli.Cli
GlossaryOptions is cli.Cli

fn print_glossaries(folder: Path, reader_name: Str, chosen: [Text], options: GlossaryOptions) {
  purpose: Purpose = if options.all { :full_glossary } else { :glossary }
  layout: Layout = if options.short { :short } else { :long }
  (study, names) = library.open(folder, reader_name, purpose, chosen)
  library.print_glossaries(folder, names, study, layout)
}

fn print_order(folder: Path, reader_name: Str) {
  stories = score_all(folder, reader_name)
  library.print(order_table.of(score.reading_order(stories)))
}

// The study is dropped on return, so that the table can have its memory.
fn score_all(folder: Path, reader_name: Str) -> List<Scored> {
  (study, names) = library.open(folder, reader_name, :score, chosen: [])
  library.scores(folder, names, study)
}

fn run(command: Command) {
  match command {
    :order(folder, reader) => print_order(folder.path(), reader)
    :glossary(folder, reader, stories, options) =>
      print_glossaries(folder.path(), reader, stories, options)
  }
}

fn report(exit_code: u8, message: Str) -> u8 {
  io.report(exit_code, "darllen: {system.unquoted_line(message)}")
}

fn main() -> u8 {
  command = cli.read<Command>("darllen") catch e { return cli.report(e) }
  run(command) catch failure {
    return match failure {
      group.BadFile(bad) => report(1, "{bad.file}:{bad.mistake.line}: {bad.mistake.message}")
      group.BadName(bad) => report(2, bad.message())
      io.Error(cause) => report(2, cause.unquoted())
      OutputLost(lost) if lost.cause.reason is :closed => 141  // As after `| head`.
      OutputLost(lost) => report(3, "the output is incomplete: {lost.cause.unquoted()}")
    }
  }

  0
}
