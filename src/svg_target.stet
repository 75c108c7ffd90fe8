// Decides what `--svg` may do with the path that it's given. Rules 8 and 9 in NOTES.md are kept
// here. This only looks at files, and svg_output.stet does the writing.
import io

pub type Refusal = harbor_file | not_a_drawing(name: Text) | unreadable(io.Error) | report_file

pub Refusal is Shown {
  fn text(self) -> Text {
    match self {
      :harbor_file => "--svg names the harbor's own file"
      :not_a_drawing(name) => "--svg only replaces a drawing, and \"{name}\" isn't one"
      :unreadable(error) => "--svg only replaces a drawing, and can't read {error}"
      :report_file => "--svg would replace the file that the report is going to"
    }
  }
}

// Which of the standard streams have a file open.
pub type Streams = output | error | both

// A path is plain if it names an ordinary file or a new one, and not a link, a pipe or a device.
pub type Target = save(is_plain: Bool) | print(Streams) | refuse(Refusal)

// Whether a path names the harbor's file. `harbor` is none for standard input. This is asked before
// the harbor is read, and leaves a path that can't be looked at to the reader or to `choose`.
pub fn is_harbor_file(path: Path, harbor: Path?) -> Bool {
  {
    if harbor is some(input) { return io.is_same_file(path, input) }

    // A pipe doesn't say which file it came from, but a redirection does.
    Stdin.stat_file() is :ok(input) and io.stat(path) is some(it) and it.is_same_file(input)
  } catch _ {
    false
  }
}

const drawing_start = "<svg"

fn is_empty_or_drawing(path: Path) -> Bool {
  var start = [u8(0); drawing_start.size]
  size = io.open(path).read_at(0, edit start)
  size == 0 or start[..size] == drawing_start.bytes
}

fn reason_to_keep(path: Path) -> Refusal? {
  {
    if io.stat(path)?.kind != :file { return none }
    if not is_empty_or_drawing(path) { return :not_a_drawing(path.display()) }  // Rule 8.
    if io.is_same_file(path, "/dev/stdout") { return :report_file }             // Rule 9.
    none
  } catch e {
    :unreadable(e)
  }
}

// Returns the streams whose file a link leads to, as /dev/stdout can.
fn streams_behind(link: Path) -> Streams? {
  is_output = io.is_same_file(link, "/dev/stdout") catch _ { false }
  is_error = io.is_same_file(link, "/dev/stderr") catch _ { false }
  match (is_output, is_error) {
    (true, true) => :both
    (true, false) => :output
    (false, true) => :error
    (false, false) => none
  }
}

// This has to be asked just before the drawing is written, since whatever pipes the harbor in may
// have been filling the file.
pub fn choose(path: Path) -> Target {
  // Rule 8. An ordinary file never passes on account of its name, but only for what it holds.
  claim if result is :save(_) {
    is_empty_or_drawing(path) returned true
      or any io.stat(given) returned found { identical(given, path) and found?.kind != :file }
  }

  (is_plain, is_link) = {
    kind = io.stat_no_follow(path)?.kind
    (kind is none | some(:file), kind == :link)
  } catch _ {
    (false, false)
  }

  reason = reason_to_keep(path) else return :save(is_plain)

  // A file that mustn't be replaced can still be added to, by a stream that has it open.
  if is_link and streams_behind(path) is some(streams) { :print(streams) } else { :refuse(reason) }
}
