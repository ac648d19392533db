// Makes a drawing's pictures. The claims here tie the finished pictures to what the artist typed.
import ./drawing { Drawing, Letter, Overlap }
import ./grid { Grid }
import ./layers { arrange }
import ./lift { touch }
import ./ppm { Picture, black }
import ./relief { Relief }
import ./surface { Scale }

pub data Maps { height: Picture, pixels_per_gray: F64 }

spec fn letter_at(drawing: Drawing, scale: Scale, x: Int, y: Int) -> Letter? {
  if drawing.cells.has(x / scale, y / scale) {
    drawing.cells.at(x / scale, y / scale)?.letter
  } else {
    none
  }
}

// The picture is the drawing's size, and is black just where nothing was drawn.
spec fn has_silhouette(picture: Picture, drawing: Drawing, scale: Scale) -> Bool {
  picture.width == drawing.cells.width * scale
    and picture.height == drawing.cells.height * scale
    and every y in 0..picture.height, x in 0..picture.width {
      (picture.at(x, y) == black) == (letter_at(drawing, scale, x, y) is none)
    }
}

// Fails with a `layers.Circle` if the drawing's overlaps have one.
pub fn make(drawing: Drawing, scale: Scale) -> Maps {
  claim if succeeds { has_silhouette(result.height, drawing, scale) }

  // A part that's declared to be in front is a lighter gray all along the shared border.
  claim if succeeds {
    every y in 0..result.height.height, x in 0..result.height.width {
      every v in 0..result.height.height, u in 0..result.height.width {
        if touch(x, y, u, v)
            and letter_at(drawing, scale, x, y) is some(front)
            and letter_at(drawing, scale, u, v) is some(back)
            and drawing.overlaps.has(Overlap { front, back }) {
          result.height.at(x, y)[0] > result.height.at(u, v)[0]
        }
      }
    }
  }

  layers = arrange(drawing.overlaps)
  relief = Relief.new(surface.sample(drawing, layers, scale), layers)
  Maps { height: height_map(relief), pixels_per_gray: relief.cells_per_gray() * F64(scale) }
}

fn height_map(relief: Relief) -> Picture {
  Grid.filled_by(relief.texels.width, relief.texels.height, (x, y) => {
    texel = relief.texels.at(x, y) else return black
    [u8(relief.gray_of(texel)); 3]
  })
}
