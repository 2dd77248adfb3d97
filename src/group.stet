// Reads a learners' group's folder: dictionary.txt, changes.txt, any endings.txt, readers/NAME.txt
// and stories/.
import io
import ./changes { Change }
import ./dictionary { Dictionary }
import ./endings { Ending }
import ./reader { Reader }
import ./rows { Mistake }
import ./words { NotUtf8 }

// A mistake in one of the group's files. `file` is its name within the folder.
pub data BadFile { file: Text, mistake: Mistake }

// A name from the command line that can't be a file's. `kind` is "story" or "reader".
pub data BadName { name: Text, kind: Text }

pub fn BadName.message(self) -> Text {
  if @name.has('/') {
    "{@name}: name the {@kind} without its folder"
  } else {
    "\"{@name}\" can't be a {@kind}'s name"
  }
}

// Drops any byte-order mark, which isn't a column of the first line.
fn read_text(path: Path) -> Text {
  text = io.read_text(path)
  if text.strip_prefix("\u{feff}") is some(rest) { rest } else { text }
}

pub fn read_dictionary(folder: Path) -> Dictionary {
  dictionary.parse(read_text("{folder}/dictionary.txt")) catch Mistake(mistake) {
    fail BadFile { file: "dictionary.txt", mistake }
  }
}

pub fn read_changes(folder: Path) -> List<Change> {
  changes.parse(read_text("{folder}/changes.txt")) catch Mistake(mistake) {
    fail BadFile { file: "changes.txt", mistake }
  }
}

// A group needn't have any, but a link that leads nowhere is a file that can't be read.
pub fn read_endings(folder: Path) -> List<Ending> {
  path: Path = "{folder}/endings.txt"
  if not io.exists(path) { return [] }
  endings.parse(read_text(path)) catch Mistake(mistake) {
    fail BadFile { file: "endings.txt", mistake }
  }
}

pub fn read_reader(folder: Path, name: Str, all_endings: [Ending]) -> Reader {
  path: Path = "{folder}/readers/{name}.txt"
  if not path.is_valid() { fail BadName { name, kind: "reader" } }
  reader.parse(read_text(path), all_endings) catch Mistake(mistake) {
    fail BadFile { file: "readers/{name}.txt", mistake }
  }
}

// Returns the stories' file names, sorted. Hidden files, which systems leave about, aren't stories.
pub fn story_names(folder: Path) -> List<Text> {
  io.list_names("{folder}/stories").filter(name => not name.starts_with("."))
}

// Passes `scan` the story's bytes, without any byte-order mark. It's left to check that they're
// text.
pub fn read_story(folder: Path, name: Str, scan: fn([u8]) fails NotUtf8) {
  path: Path = "{folder}/stories/{name}"
  if not path.is_valid() { fail BadName { name, kind: "story" } }
  bytes = io.read(path)
  scan(bytes.strip_prefix("\u{feff}") else bytes[..]) catch NotUtf8(_) {
    fail io.error(path, :not_utf8)
  }
}
