// Searches a script and its arguments for what would spoil a rehearsal: a time that it can't keep,
// a path that leads to the original, or two dots. Each of those rules has a module, which only sees
// bytes. This one says which bytes, and in what order the findings come.
import system
import ./absolute_paths { Spellings }
import ./dots
import ./file_times { TimeWord }
import ./snapshots { Snapshot }

pub type Finding =
  | asks_for_time(TimeWord)
  | script_names_folder(spelling: Text)
  | argument_names_folder(argument: Text)
  | script_has_dots(line: Int)
  | argument_has_dots(argument: Text)

// Only a script that begins with #! is text. A compiled program has words and dots of its own.
fn source_of(script: [u8]) -> [u8] {
  if script.starts_with("#!") { script } else { script[..0] }
}

fn bytes_of(arguments: [Text]) -> List<List<u8>> {
  arguments.map(argument => system.raw_name_bytes(argument))
}

fn arguments_where(arguments: [Text], is_found_in: fn([u8]) -> Bool) -> List<Text> {
  arguments.filter(argument => is_found_in(system.raw_name_bytes(argument)))
}

// Each word is listed once, where it first appears.
pub fn for_times(script: [u8], arguments: [Text]) -> List<Finding> {
  words = file_times.words_in(source_of(script))
    + bytes_of(arguments).flat_map(text => file_times.words_in(text))
  Set.of(words).keys().map(word => Finding.asks_for_time(word))
}

// Asks the disk which of their absolute paths lead into `folder`, whose snapshot is `contents`.
pub fn for_spellings(
  script: [u8],
  arguments: [Text],
  folder: Path,
  contents: Snapshot,
) -> Spellings {
  claim if succeeds { absolute_paths.are_spellings_of(result, folder) }

  // No path goes on past a line feed, so none is made of two of these texts.
  texts = [copy script] + bytes_of(arguments)
  Spellings.find(folder, contents, texts.join("\n".bytes))
}

pub spec fn names_folder(script: [u8], arguments: [Text], spellings: Spellings) -> Bool {
  any path in spellings.paths {
    absolute_paths.mentions(script, path, spellings.home) or any argument in arguments {
      absolute_paths.mentions(system.raw_name_bytes(argument), path, spellings.home)
    }
  }
}

// A compiled program is searched too, since a path in it would reach the original just the same.
pub fn for_folder(script: [u8], arguments: [Text], spellings: Spellings) -> List<Finding> {
  claim result.is_empty() == not names_folder(script, arguments, spellings)
  claim every finding in result {
    finding is :script_names_folder(_) | :argument_names_folder(_)
  }

  in_script = spellings.mentioned_in(script)
  in_arguments = arguments_where(arguments, text => spellings.is_any_mentioned_in(text))
  prove names_folder(script, arguments, spellings)
    == not (in_script.is_empty() and in_arguments.is_empty())

  in_script.map(path => Finding.script_names_folder(path))
    + in_arguments.map(argument => Finding.argument_names_folder(argument))
}

pub spec fn has_no_dots(script: [u8], arguments: [Text]) -> Bool {
  (not script.starts_with("#!") or dots.has_none(script))
    and every argument in arguments { dots.has_none(system.raw_name_bytes(argument)) }
}

pub fn for_dots(script: [u8], arguments: [Text]) -> List<Finding> {
  claim result.is_empty() == has_no_dots(script, arguments)
  claim every finding in result { finding is :script_has_dots(_) | :argument_has_dots(_) }

  lines = dots.lines_in(source_of(script))
  in_arguments = arguments_where(arguments, text => not dots.lines_in(text).is_empty())
  lines.map(line => Finding.script_has_dots(line))
    + in_arguments.map(argument => Finding.argument_has_dots(argument))
}
