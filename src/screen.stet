// Turns typed bytes into a clean line, and the game's lines into text.
import unicode
import unicode/wrapping
import ./game { Line }

// What you type is printed again later, so it mustn't carry control characters.
pub fn clean(typed: [u8]) -> Text {
  text = typed.utf8_lossy()
  pieces = unicode.split_where(text, c => c.is_space() or c.is_unsafe_to_print())
  pieces.filter(piece => not piece.is_empty()).join(" ")
}

// The story is indented, so that what you type stands out. With no width, lines aren't wrapped.
pub fn render(lines: [Line], width: Int?) -> Text {
  var page = ""
  for line in lines {
    page.add(match line {
      :heading(text) => "\n{paragraph("~ {text} ~", "  ", "  ", width)}\n"
      :narration(text) => paragraph(text, "  ", "  ", width)
      :speech(speaker, text) => paragraph("{speaker}: {text}", "    ", "      ", width)
      :pause => "\n"
      :aside(text) => paragraph("({text})", "  ", "   ", width)
    })
  }

  page
}

fn paragraph(text: Str, indent: Str, hanging: Str, width: Int?) -> Text {
  columns = width else return "{indent}{text}\n"
  rows =
    wrapping.at_spaces(text, F64(columns - hanging.size), row => F64(unicode.display_width(row)))
  "{indent}{rows.join("\n{hanging}")}\n"
}

expect clean(" a\u{1b}[2J\tb\r".bytes) == "a [2J b" and clean([0xff]) == "\u{fffd}"
expect render([:speech("Osk", "one two three")], 20) == "    Osk: one two\n      three\n"
