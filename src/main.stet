// puff DRAWING
//
// Exits with 1 if the drawing is refused, and with 2 for a wrong option or an unreadable file.
import cli
import io
import system
import ./drawing { Drawing }
import ./layers { Circle, arrange }
import ./parse { parse }

// Puffs up a flat drawing.
data Options {
  drawing: cli.File,  // a text file, with a list of parts and a grid of their letters
}

Options is cli.Cli { drawing as "DRAWING" }

// Each case holds the message for the user.
type Failure = refused(Text) | cannot_start(Text)

fn describe_circle(drawing: Drawing, circle: Circle) -> Text {
  labels = (circle.parts + circle.parts[..1]).map(letter => drawing.label(letter))
  "the overlaps go round in a circle: {labels.join(" in front of ")}"
}

fn run(options: Options) {
  text = io.read_text(options.drawing.path()) catch e { fail Failure.cannot_start("{e}") }
  drawing = parse(text) catch mistake { fail Failure.refused(mistake.message()) }
  _ = arrange(drawing.overlaps) catch circle {
    fail Failure.refused(describe_circle(drawing, circle))
  }

  Console.print("{drawing.cells.width} by {drawing.cells.height} pixels")
}

fn report_error(exit_code: u8, message: Str) -> u8 {
  io.report(exit_code, "puff: {system.unquoted_line(message)}")
}

fn main() -> u8 {
  options = cli.read<Options>("puff") catch e { return cli.report(e) }
  run(options) catch failure {
    return match failure {
      :refused(message) => report_error(1, "{options.drawing.text()}: {message}")
      :cannot_start(message) => report_error(2, message)
    }
  }

  0
}
