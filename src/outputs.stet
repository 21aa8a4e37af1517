// The files that the command writes, what their names may be, and what to say if some are left out.
import io
import system

// These are in the order that they're written.
pub table Output | option: LogLine {
  mats           | "--out"
  keys           | "--key"
  answers        | "--answers"
}

pub table Format | title: LogLine | ending: LogLine {
  svg            | "SVG"          | ".svg"
  html           | "HTML"         | ".html"
}

pub fn Output.format(self, is_pack: Bool) -> Format {
  match self {
    :mats | :keys => if is_pack { :html } else { :svg }
    :answers => :svg
  }
}

// Returns the format that a browser expects of a file with this name, if it's one of ours.
pub fn format_named(name: Str) -> Format? {
  match name.lower_ascii().cut_last('.').1 else "" {
    "svg" => :svg
    "html" | "htm" => :html
    else => none
  }
}

// A save that failed after the mats were written.
pub data Unfinished { cause: io.Error, unwritten: List<Output> }

pub fn Unfinished.message(self) -> LogLine {
  options = @unwritten.map(output => output.option.unquoted()).join(", ")
  "not written: {system.unquoted_line(options)}; any older copy may not match"
}
