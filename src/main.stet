// puff DRAWING FOLDER [--scale N] [--gray H]
//
// Exits with 1 if the drawing is refused, with 2 for a wrong option or an unreadable file, and with
// 3 if a picture can't be saved.
import cli
import io
import system
import ./cut { LostOverlap }
import ./drawing { Drawing, Letter, label_of }
import ./gray { GrayHeight }
import ./layers { Circle }
import ./maps { Maps, is_faithful }
import ./notation { is_read_from }
import ./parse { parse }
import ./ppm
import ./surface { Scale }

// Puffs up a flat drawing, and saves the maps that light it.
data Options {
  drawing: cli.File,  // a text file, with a list of parts and a grid of their letters
  folder: cli.File,   // where to save the pictures
  scale: Scale = 1,   // make each letter N by N pixels
  gray: GrayHeight?,  // make each gray H pixels of height, and cut off what's above 255
}

Options is cli.Cli {
  drawing as "DRAWING", folder as "FOLDER", scale as "-s --scale", gray as "--gray H"
}

// Files are only changed by `save`, and only when `run` has accepted the drawing.
claim never uses files except [files.read, save]
claim never uses save except [run]

// Each case holds the message for the user.
type Failure = refused(Text) | cannot_start(Text) | cannot_save(Text)

const circle_heading = "the overlaps go round in a circle: "

// The message names each part of the circle in turn and no other, and ends with the first again.
spec fn names_circle(message: [u8], drawing: Drawing, parts: [Letter]) -> Bool {
  parts.size > 0
    and message
      == circle_heading
        + parts.flat_map(letter => label_of(drawing, letter) + " in front of ")
        + label_of(drawing, parts[0])
}

fn describe_circle(drawing: Drawing, circle: Circle) -> Text {
  claim names_circle(result, drawing, circle.parts)

  labels = (circle.parts + circle.parts[..1]).map(letter => drawing.label(letter))
  proof joins_labels(labels, drawing, circle.parts)
  "{circle_heading}{labels.join(" in front of ")}"
}

proof fn joins_labels(labels: [[u8]], drawing: Drawing, parts: [Letter]) {
  require labels.size == parts.size + 1
  require every i in 0..parts.size { labels[i] == label_of(drawing, parts[i]) }
  claim labels.join(" in front of ")
    == parts.flat_map(letter => label_of(drawing, letter) + " in front of ") + labels[parts.size]
  decreases parts.size

  if parts.size > 0 {
    joins_labels(labels[..parts.size], drawing, parts[..parts.size - 1])
  }
}

fn describe_lost_overlap(drawing: Drawing, lost: LostOverlap, scale: Scale) -> Text {
  "{drawing.label(lost.front)} can't be shown in front of {drawing.label(lost.back)}, "
    + "which reaches gray 255 at row {lost.y / scale + 1}, column {lost.x / scale + 1} of the grid, "
    + "so choose a larger --gray"
}

fn path_in(folder: Path, name: Str) -> Path { "{folder}/{name}" }

fn save(pictures: Maps, folder: Path, input: Path) {
  // The drawing is never overwritten.
  claim before io.save(path, _, _) { io.is_same_file(path, input) returned false }
  claim never uses files except [files.read, io.make_folders, io.save]

  // Each picture is saved under its own name, and none is left out.
  claim before io.save(path, contents, _) {
    (identical(path, path_in(folder, "height.ppm")) and contents == ppm.encode(pictures.height))
      or (identical(path, path_in(folder, "normal.ppm"))
        and contents == ppm.encode(pictures.normal))
      or (identical(path, path_in(folder, "preview.ppm"))
        and contents == ppm.encode(pictures.preview))
      or (identical(path, path_in(folder, "color.ppm")) and contents == ppm.encode(pictures.color))
  }

  claim if succeeds {
    every name in ["height.ppm", "normal.ppm", "preview.ppm", "color.ppm"] {
      any io.save(path, _, _) returned _ { identical(path, path_in(folder, name)) }
    }
  }

  files = [
    ("height.ppm", pictures.height),
    ("normal.ppm", pictures.normal),
    ("preview.ppm", pictures.preview),
    ("color.ppm", pictures.color),
  ]
  for at, (name, _) in files {
    invariant every i in 0..at {
      io.is_same_file(path_in(folder, files[i].0), input) returned false
    }

    if io.is_same_file(path_in(folder, name), input) {
      fail Failure.cannot_start("saving {name} would overwrite the drawing")
    }
  }

  io.make_folders(folder)
  for (name, picture) in files { io.save(path_in(folder, name), ppm.encode(picture)) }
}

fn run(options: Options) {
  // A drawing that's refused touches no file.
  claim before save(_, _, _) { parse returned _ and maps.make returned _ }
  claim if succeeds { save returned _ }

  // What's saved is faithful to the text of the file that was named, at the scale that was asked
  // for.
  claim before save(pictures, folder, input) {
    identical(folder, options.folder.path())
      and identical(input, options.drawing.path())
      and any io.read_text(path, _) returned text {
        identical(path, input) and any parse(_) returned drawing {
          is_read_from(drawing, text) and is_faithful(pictures, drawing, options.scale)
        }
      }
  }

  // The pictures are made with the gray that was asked for.
  claim before maps.make(_, scale, gray) { scale == options.scale and gray == options.gray }
  claim before save(pictures, _, _) {
    any maps.make(_, _, _) returned made { identical(made, pictures) }
  }

  // A circle in the typed overlaps is refused with a message that names its parts.
  claim before maps.make(drawing, _, _) {
    any io.read_text(_, _) returned text { is_read_from(drawing, text) }
  }

  claim every maps.make(drawing, _, _) failed reason {
    if reason is Circle(circle) {
      fails :refused(message) and names_circle(message, drawing, circle.parts)
    }
  }

  input = options.drawing.path()
  text = io.read_text(input) catch e { fail Failure.cannot_start("{e}") }
  drawing = parse(text) catch mistake { fail Failure.refused(mistake.message()) }
  pictures = maps.make(drawing, options.scale, options.gray) catch e {
    fail Failure.refused(match e {
      Circle(circle) => describe_circle(drawing, circle)
      LostOverlap(lost) => describe_lost_overlap(drawing, lost, options.scale)
    })
  }

  save(pictures, options.folder.path(), input) catch io.Error(e) { fail Failure.cannot_save("{e}") }
  size = "{pictures.height.width} by {pictures.height.height} pixels"
  Console.print("{size}, with {pictures.pixels_per_gray.to_fixed(5)} pixels of height to a gray")
  if pictures.too_tall > 0 {
    Console.print("pixels too tall for the grays: {pictures.too_tall}")
  }
}

fn report_error(exit_code: u8, message: Str) -> u8 {
  io.report(exit_code, "puff: {system.unquoted_line(message)}")
}

fn main() -> u8 {
  // Once the options are accepted, the exit code is 0 just when the pictures were saved.
  claim cli.read<Options> called
  claim if cli.read<Options> returned _ { (result == 0) == (run returned _) }

  options = cli.read<Options>("puff") catch e { return cli.report(e) }
  run(options) catch failure {
    return match failure {
      :refused(message) => report_error(1, "{options.drawing.text()}: {message}")
      :cannot_start(message) => report_error(2, message)
      :cannot_save(message) => report_error(3, message)
    }
  }

  0
}
