// A browser reads a file by its name's ending, so a name mustn't end in the wrong format's.
import ./saving { Files, Output }

table Format | title: LogLine | ending: LogLine {
  svg        | "SVG"          | ".svg"
  html       | "HTML"         | ".html"
}

// Says which option is the first whose name would have a browser misread its file, if there is one.
pub fn problem(files: Files, is_pack: Bool) -> LogLine? {
  for output in Output.all {
    file = files.file(output) else continue
    format = format_saved(output, is_pack)
    if format_named(file.text()) is some(named) and named != format {
      return "{output.option} is saved as {format.title}, so end its name in {format.ending}"
    }
  }

  none
}

fn format_saved(output: Output, is_pack: Bool) -> Format {
  match output {
    :mats | :keys => if is_pack { :html } else { :svg }
    :answers => :svg
  }
}

// Returns the format that a browser expects of a file with this name, if it's one of ours.
fn format_named(name: Str) -> Format? {
  match name.lower_ascii().cut_last('.').1 else "" {
    "svg" => :svg
    "html" | "htm" => :html
    else => none
  }
}
