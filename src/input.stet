// Reads the students' files and the assignment, and refuses those that can't be used.
import cli
import io
import system
import ./assignment { Assignment }
import ./course { Course }

const max_file_bytes = 1_000_000

// `read_all` fails for a file that's too large, as it does for one that can't be read.
pub spec fn is_file_refused() -> Bool {
  io.reader_or_stdin failed _
    or io.Reader.read_all failed _
    or any io.Reader.read_all(_, _) returned bytes { bytes.has(0) }
}

// If the file is refused, this says why on standard error, in a line that begins with `lead`.
pub fn read_text(path: Path?, lead: LogLine) -> Text? {
  claim before io.Reader.read_all(_, limit) { limit == 1_000_000 }

  reader = io.reader_or_stdin(path) catch e {
    Log.line("{lead} {e}")
    return none
  }

  name = quoted_line(reader.name)
  bytes = reader.read_all(max_file_bytes) catch e {
    if e.reason is :too_large {
      limit = system.unquoted_line(max_file_bytes.with_commas())
      Log.line("{lead} {name} is larger than {limit} bytes")
    } else {
      Log.line("{lead} {e}")
    }

    return none
  }

  // Any other byte that isn't UTF-8 is only a drawing problem, and does no harm in a comment.
  if bytes.has(0) {
    Log.line("{lead} {name} isn't UTF-8 text")
    return none
  }

  bytes.utf8_lossy()
}

// If the assignment is refused, this says why on standard error.
pub fn read_assignment(file: cli.File, course: Course) -> Assignment? {
  claim (result is none) == (is_file_refused() or assignment.read failed _)

  lead: LogLine = "treegrade: assignment"
  text = try read_text(file.path(), lead)
  assignment.read(text, course) catch e {
    Log.line("{lead} {quoted_line(file.text())}: {system.unquoted_line(e.reason())}")
    return none
  }
}
