table Piece | text: Str {
  letter    | "é"
  comma     | ","
  semicolon | ";"
  quote     | "\""
  quoted    | ",\"a\"\"\n\","
  line_feed | "\n"
  crlf      | "\r\n"
  lone_cr   | "\r"
  bom       | "\u{feff}"
}

// The rows that aren't empty, with their lines, and then the mistake that ended the reading.
data Reading { rows: List<(Int, List<Text>)> = [], mistake: csv.ParseError? = none }

fn reading_of(text: Str) -> Reading {
  var reader = Reader(text, ','), reading = Reading {}
  {
    while reader.next() { reading.rows.push((reader.line, reader.cells)) }
  } catch csv.ParseError(mistake) {
    reading.mistake = mistake
  }

  reading
}

fn library_reading_of(text: Str) -> Reading {
  var reader = csv.reader(text, ','), reading = Reading {}
  {
    while reader.next() {
      if not reader.row.join("").is_blank() { reading.rows.push((reader.line, reader.row)) }
    }
  } catch mistake {
    reading.mistake = mistake
  }

  reading
}

test "the rows, their lines and any mistake are the same as the library's" (pieces: List<Piece>) {
  text = pieces.map(piece => piece.text).join("")
  expect reading_of(text) == library_reading_of(text)
}

test "every text of up to five pieces is read as the library reads it" {
  var texts: List<Text> = [""]
  for _ in 0..5 {
    texts = texts.flat_map(text => Piece.all.map(piece => text + piece.text))
    for text in texts { expect reading_of(text) == library_reading_of(text) }
  }
}
