// The darllen command: its arguments, its output and its exit codes.
import cli
import io
import printf
import system
import unicode
import ./group
import ./library { OutputLost }
import ./score { Scored }
import ./tracer { Purpose, Study }

// Traces the words of Welsh stories to their dictionary forms. GROUP is a folder that holds
// dictionary.txt, changes.txt, readers/READER.txt and stories/.
type Command =
  | order(group: cli.File, reader: Text)  // list the stories, best known first
  // print a glossary for each story, or just those named
  | glossary(group: cli.File, reader: Text, story: List<Text>, GlossaryOptions)

data GlossaryOptions {
  all: Bool,  // list known words too
}

Command is cli.Cli
GlossaryOptions is cli.Cli

fn read_study(folder: Path, reader_name: Str, purpose: Purpose) -> Study {
  Study(group.read_language(folder), group.read_reader(folder, reader_name), purpose)
}

fn print_glossaries(folder: Path, reader_name: Str, chosen: [Text], with_known: Bool) {
  study = read_study(folder, reader_name, if with_known { :full_glossary } else { :glossary })
  names = if chosen.is_empty() { group.story_names(folder) } else { chosen.list() }
  library.print_glossaries(folder, names, study)
}

fn print_order(folder: Path, reader_name: Str) {
  study = read_study(folder, reader_name, :score)
  stories = library.scores(folder, group.story_names(folder), study)
  library.print(order_table(score.reading_order(stories)))
}

fn order_table(stories: [Scored]) -> Text {
  var lines: List<List<Text>> = [["#", "Known", "Words", "To learn", "Story"]]
  for index, each in stories {
    name = printf.replace_control_chars(each.story)
    lines.push([
      "{index + 1}",
      each.score.percent(),
      "{each.score.words}",
      "{each.score.to_learn}",
      name,
    ])
  }

  unicode.format_table(lines, [:right, :right, :right, :right, :left])
}

fn run(command: Command) {
  match command {
    :order(folder, reader) => print_order(folder.path(), reader)
    :glossary(folder, reader, stories, options) =>
      print_glossaries(folder.path(), reader, stories, options.all)
  }
}

fn report(exit_code: u8, message: Str) -> u8 {
  io.report(exit_code, "darllen: {system.unquoted_line(message)}")
}

fn main() -> u8 {
  command = cli.read<Command>("darllen") catch e { return cli.report(e) }
  run(command) catch failure {
    return match failure {
      group.BadFile(bad) => report(1, "{bad.file}:{bad.mistake.line}: {bad.mistake.message}")
      io.Error(cause) => report(2, cause.unquoted())
      OutputLost(lost) if lost.cause.reason is :closed => 141  // As after `| head`.
      OutputLost(lost) => report(3, "the output is incomplete: {lost.cause.unquoted()}")
    }
  }

  0
}
