// The files that the command writes, and what their names may be.

// These are in the order that they're written.
pub table Output | option: LogLine {
  mats           | "--out"
  keys           | "--key"
  answers        | "--answers"
}

pub table Format | title: LogLine | ending: LogLine {
  svg            | "SVG"          | ".svg"
  html           | "HTML"         | ".html"
}

pub fn Output.format(self, is_pack: Bool) -> Format {
  match self {
    :mats | :keys => if is_pack { :html } else { :svg }
    :answers => :svg
  }
}

// Returns the format that a browser expects of a file with this name, if it's one of ours.
pub fn format_named(name: Str) -> Format? {
  match name.lower_ascii().cut_last('.').1 else "" {
    "svg" => :svg
    "html" | "htm" => :html
    else => none
  }
}
