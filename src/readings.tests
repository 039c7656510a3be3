// The layouts and the numbers that a file or a paste may have.
import ./helpers/files { found_in, written }
import ./helpers/plates { listed }
import ./number { Number }

type Layout = bare | lettered | headed | list

fn laid_out(values: [Number], layout: Layout) -> List<List<Text>> {
  var lines = List<List<Text>>()
  if layout is :headed {
    lines.push([`Reader 5" tray, run 2; 450 nm`])
    lines.push([Text("")] + List.filled_by(12, column => "{column + 1}"))
  }

  for row in 0..8 {
    cells = values[row * 12..row * 12 + 12].map(value => "{value}")
    letter = "ABCDEFGH"[row..row + 1]
    match layout {
      :bare => lines.push(cells)
      :lettered | :headed => lines.push([Text(letter)] + cells)
      :list => for column, cell in cells { lines.push(["{letter}{column + 1}", cell]) }
    }
  }

  lines
}

test "every layout puts each reading in its own well" (drawn: List<Number>, layout: Layout) {
  values = List.filled_by(96, well => drawn.get(well) else Number(F64(well)))
  for separator in [",", ";", "\t"] {
    updates = from_file(written(laid_out(values, layout), separator, "\r\n"))
    expect updates == List.filled_by(96, well => Update { well, reading: :value(values[well]) })
  }
}

test "a list may have a heading, quotes, padded names and a byte-order mark" {
  expect found_in("Well,OD\n\"h12\",\"0.5\"\nA01, 1e3") == "A1=1000 H12=0.5"
  expect found_in("\u{feff}A1,1") == "A1=1"
  expect found_in([0xff, 0xfe, 'B', 0, '2', 0, '\t', 0, '7', 0]) == "B2=7"
}

test "a no-break space beside a well's name doesn't hide its line" {
  expect found_in("A1\u{a0},0.5\nA2,0.6") == "A1=0.5 A2=0.6"
}

test "a decimal comma is read only where it can't be a thousands mark" {
  expect found_in("A1;1,234") == "A1=1.234"
  expect found_in("A1\t1,234\nA2\t0,5") == "A1=1.234 A2=0.5"
  expect found_in("A1\t1,234").contains("isn't a reading")
  expect found_in("A1\t10,234").contains("isn't a reading")
  expect found_in("A1,1,234").contains("more than a well")
}

test "a file with both points and commas is refused, since one of them marks thousands" {
  expect found_in(each("A1;987,5\nA2;1.234", "A1;0.5\nA2;1,234", "A1\t0,5\nA2\t12.345"))
    .contains("both points and commas")
}

type Count = Int where 0 <= it < 100_000

test "whichever marks a spreadsheet uses, a reading is its own size or is refused" (
  counts: List<Count>,
) {
  // The first reading shows which mark is the decimal one.
  (decimal, thousands) = each((".", ","), (",", "."), (".", ""), (",", ""))
  separator = each(";", "\t")
  var text = "A1{separator}0{decimal}5", expected = "A1=0.5"
  for index, count in counts.first_items(95) {
    text.add("\n{well_name(index + 1)}{separator}{count.with_commas().replace(",", thousands)}")
    expected.add(" {well_name(index + 1)}={count}")
  }

  updates = from_file(text) catch _ {
    expect thousands != "" and counts.any(count => count >= 1000)
    return
  }

  expect listed(updates) == expected
}

test "a paste lands at the cursor, unless it names its wells" {
  expect listed(from_paste("1\t2\r3\t4\r", 13)) == "B2=1 B3=2 C2=3 C3=4"
  expect listed(from_paste("1\n\n3", 0)) == "A1=1 C1=3"
  expect listed(from_paste("\t5\nE\t9", 13)) == "E5=9"
  expect from_paste(each("1\t2", "1\n2"), 95) fails Refusal { .. }
}

test "no file makes it panic" (bytes: List<u8>, pieces: List<u8>) {
  words = ["A", "H", "A1", "1", "12", "13", "0,5", ",", ",", ";", "\t", "\n", "\n", "\""]
  _ = found_in(bytes)
  _ = found_in(pieces.map(piece => words[piece % words.size]).join(""))
}
