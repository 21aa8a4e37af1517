// Writes the mats, then the keys, then the answers. It stops at the first that can't be saved, or
// that would go where an earlier one went. What's already written stays.
import cli
import io
import system
import ./batch { Batch }
import ./hints { HintCount }
import ./lanes { has_wrong_lane }

// These are in the order that they're written.
pub table Output | option: LogLine {
  mats           | "--out"
  keys           | "--key"
  answers        | "--answers"
}

// The files that the options name. Mats with no file are printed, and the others are left out.
pub data Files { out: cli.File?, key: cli.File?, answers: cli.File? }

pub fn Files.file(self, output: Output) -> read cli.File? {
  match output {
    :mats => @out
    :keys => @key
    :answers => @answers
  }
}

// An option that leads to the same file or stream as an earlier output.
pub table Clash | message: LogLine {
  key           | "--key is where the mat goes, so only the mat was written"
  keys          | "--key is where the mats go, so only the mats were written"
  answers       | "--answers is where the mats or the keys go, so the answers weren't written"
}

// A save that failed after the mats were written.
pub data Unfinished { cause: io.Error, unwritten: List<Output> }

pub fn Unfinished.message(self) -> LogLine {
  options = @unwritten.map(output => output.option.unquoted()).join(", ")
  "not written: {system.unquoted_line(options)}; any older copy may not match"
}

spec fn is_written(wanted: Output) -> Bool { Files.save(output: wanted) returned _ }

spec fn is_missing(files: Files, output: Output) -> Bool {
  files.file(output) is not none and not is_written(output)
}

spec fn needs_warning(batch: Batch) -> Bool {
  batch is :single(made) and not has_wrong_lane(made.puzzle)
}

pub fn save_all(files: Files, batch: Batch, hints: HintCount?) {
  // A giveaway is never written without its warning, whatever fails afterward.
  claim after Files.save(_, output) returned _ {
    output != :mats or not needs_warning(batch) or warn_of_giveaway called
  }

  // Only a giveaway that has been written gets the warning, so no pack does.
  claim before warn_of_giveaway() { is_written(:mats) and needs_warning(batch) }

  // Success means that every file was written. A save's failure is only passed on by itself if the
  // mats weren't, since older files may not match new mats.
  claim if succeeds {
    is_written(:mats) and not is_missing(files, :keys) and not is_missing(files, :answers)
  }

  claim if fails io.Error(_) { not is_written(:mats) }
  claim if fails Unfinished(stop) {
    is_written(:mats)
      and stop.unwritten.has(:keys) == is_missing(files, :keys)
      and stop.unwritten.has(:answers) == is_missing(files, :answers)
  }

  // A save makes a new file. So it can join two names that led nowhere, or part its own name from a
  // standard output that's still on the old file. That's why names are compared both before and
  // after. One that can't be looked up is reported the second time, so that it holds nothing up.
  later = [Output.keys, :answers].filter(output => files.file(output) is not none)
  had_clash = later.map(output => files.has_clash(output) catch _ { false })

  files.save(:mats, contents(:mats, batch, hints))
  if batch.is_giveaway() { warn_of_giveaway() }

  for index, output in later {
    {
      if had_clash[index] or files.has_clash(output) { fail clash(output, batch) }
      files.save(output, contents(output, batch, hints))
    } catch io.Error(cause) {
      fail Unfinished { cause, unwritten: later[index..] }
    }
  }
}

fn contents(output: Output, batch: Batch, hints: HintCount?) -> Text {
  match output {
    :mats => batch.draw_mats(hints)
    :keys => batch.draw_keys()
    :answers => batch.draw_answers()
  }
}

fn warn_of_giveaway() {
  Log.line(
    "pizza-cuts: this mat is a giveaway, as its only lanes are the answer's; try another seed"
  )
}

fn clash(output: Output, batch: Batch) -> Clash {
  if output == :answers { :answers } else if batch is :pack(_) { :keys } else { :key }
}

// Whether the output is sent to a file or stream that exists now, and that an earlier output is
// sent to as well.
fn Files.has_clash(self, output: Output) -> Bool {
  path = @destination(output) else return false
  Output.all[..Int(output)].any(earlier => {
    @destination(earlier) is some(taken) and io.is_same_file(taken, path)
  })
}

fn Files.destination(self, output: Output) -> Path? {
  if @file(output) is some(file) { return file.path() }
  if output == :mats { "/dev/stdout" } else { none }
}

// Saves to the output's file, or prints if it has none.
fn Files.save(self, output: Output, text: Str) {
  // Where `save_or_print` prints, a closed pipe ends the program in silence. That won't do once
  // there are new mats.
  if output != :mats and @file(output)?.path() is some(path) and is_piped_stdout(path) {
    io.write_stdout(text)
  } else {
    io.save_or_print(@file(output)?.path(), add => add(text))
  }
}

fn is_piped_stdout(path: Path) -> Bool {
  io.stat(path)?.kind is some(:pipe | :socket) and io.is_same_file(path, "/dev/stdout")
}
