// Pictures, and their encoding as binary PPM files.
import ./grid { Grid }

pub type Rgb = [u8; 3]
pub type Picture = Grid<Rgb>

pub const black: Rgb = [0, 0, 0]

pub fn encode(picture: Picture) -> List<u8> {
  var file = copy "P6\n{picture.width} {picture.height}\n255\n".bytes
  for row in picture.rows {
    for pixel in row { file.extend(pixel) }
  }

  file
}

test "a file has its header, and then its rows from the top" {
  picture: Picture = Grid.filled_by(3, 2, (x, y) => [u8('a' + x), u8('0' + y), ';'])
  expect encode(picture) == "P6\n3 2\n255\na0;b0;c0;a1;b1;c1;".bytes
}
