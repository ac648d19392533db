// Pictures, and their encoding as binary PPM files.
import ./grid { Grid }

pub type Rgb = [u8; 3]
pub type Picture = Grid<Rgb>

pub const black: Rgb = [0, 0, 0]

fn header(picture: Picture) -> Text {
  claim result
    == "P6\n" + signed_decimal(picture.width) + " " + signed_decimal(picture.height) + "\n255\n"

  "P6\n{picture.width} {picture.height}\n255\n"
}

// Says that the pixel's red, green and blue are in the file, starting at `at`.
spec fn holds(file: [u8], at: Int, pixel: Rgb) -> Bool {
  0 <= at <= file.size - 3
    and file[at] == pixel[0]
    and file[at + 1] == pixel[1]
    and file[at + 2] == pixel[2]
}

pub fn encode(picture: Picture) -> List<u8> {
  claim result.size == header(picture).size + 3 * picture.width * picture.height
  claim result.starts_with(header(picture))
  claim every i in 0..picture.width * picture.height {
    holds(result, header(picture).size + 3 * i, picture.at(i % picture.width, i / picture.width))
  }

  var file = header(picture).into_bytes()
  for i in 0..picture.width * picture.height {
    file.extend(picture.at(i % picture.width, i / picture.width))
  }

  file
}

test "a file has its header, and then its rows from the top" {
  picture: Picture = Grid.filled_by(3, 2, (x, y) => [u8('a' + x), u8('0' + y), ';'])
  expect encode(picture) == "P6\n3 2\n255\na0;b0;c0;a1;b1;c1;".bytes
}
