import ./layers { arrange }
import ./parse { parse }
import ./samples { Doodle }

// Takes rows of A, and of B in front, with a slash after each but the last. Returns them with a #
// at each place in the sheet of the first A.
fn first_sheet(rows: Str) -> Text {
  drawing = parse("A: round\nB: round\nB in front of A\ngrid\n{rows.replace("/", "\n")}")
  sheets = Sheets(drawing.cells, arrange(drawing.overlaps))
  places = sheets.places(0)
  var marked = List<Text>()
  for y, row in rows.split('/').list() {
    inks = List.filled_by(row.size, x => {
      place = Place { ..places.key_at(0), point: Point { x, y } }
      if places.has(place) { "#" } else { "{Char(row[x])}" }
    })

    marked.push(inks.join(""))
  }

  marked.join("/")
}

test first_sheet {
  "AABBBB"                  => "####BB"  // It runs on as far again as it has come,
  "AAABB."                  => "#####."  // and no further than it's covered.
  "BBABBBB"                 => "######B"
  "ABBBAA"                  => "######"  // The runs from the two sides just meet.
  "ABBBBAA"                 => "##BBBAA"
  "ABB.BAA"                 => "##B.BAA"
  "ABBBBA/AAAAAA"           => "######/######"  // These sides are one piece already.
  "A.AAA/BBBBB/BBBBB"       => "#.AAA/#BBBB/BBBBB"
  "AAAAA/A.AAA/BBBBB"       => "#####/#.###/#B###"
  "AABBB/AABBB/BBBBB/BBBBB" => "####B/####B/####B/####B"
  "AAABBBB/..BBBBB"         => "######B/..##BBB"
  "A./.A"                   => "#./.A"
  "AB/BA"                   => "##/##"
}

test "a part is all of its own cells, and otherwise only under parts in front" (doodle: Doodle) {
  drawing = parse(doodle.text())
  (cells, layers) = (drawing.cells, arrange(drawing.overlaps))
  sheets = Sheets(cells, layers)
  places_by_letter = List.filled_by(letter_count, letter => sheets.places(letter))
  for y, row in cells.rows {
    for x, cell in row {
      if cell is some(own) {
        expect places_by_letter[own.letter].has(sheets.shown_at(Point { x, y }))
      }
    }
  }

  for letter, places in places_by_letter {
    for place in places {
      cell = cells.at(place.point.x, place.point.y) else panic("a part stays inside the silhouette")
      expect cell.letter == letter or layers.is_in_front(cell.letter, letter)
    }
  }
}
