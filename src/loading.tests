// Files and pastes as the user meets them: what the plate reads afterwards, or why they're refused.
import ./app { App }
import ./plate { Plate }
import ./well { well_name }

type Way = load | paste

// The tests write " / " between lines. A paste has tabs for the commas.
fn bring_in(edit app: App, lines: Str, way: Way) -> Text? {
  text = lines.replace(" / ", "\n")
  match way {
    :load => app.load(text) catch refusal { return refusal.message }
    :paste => app.paste(text.replace(",", "\t"))
  }

  if app.notice is :refused(message) { message } else { none }
}

fn readings_on(app: App) -> List<Text> {
  var found = List<Text>()
  for well, entry in app.plate.entries {
    if entry.reading() is some(reading) { found.push("{well_name(well)}={reading.written()}") }
  }

  found
}

// Returns the readings of a plate that had none before.
fn taken(lines: Str, way: Way) -> Text {
  var app = App.new("plate.json", Plate.new())
  expect bring_in(edit app, lines, way) is none
  readings_on(app).join(" ")
}

// Returns the refusal, which has to leave the plate as it was, with nothing more to undo.
fn refused(lines: Str, way: Way) -> Text {
  var app = App.new("plate.json", Plate.new())
  app.paste("H12\t7")
  message = bring_in(edit app, lines, way)
  expect readings_on(app) == ["H12=7"]
  app.undo()
  expect app.plate == Plate.new()
  message else panic("it wasn't refused")
}

test "two lines that could each be a row's column numbers are refused" {
  (lines, line) = each(
    (",1,2,3 / Mouse,3,1,2 / A,0.1,0.2,0.3", 2),
    (",4,5,6 / Replicate,1,2,3 / A,0.1,0.2,0.3", 2),
    (",1,2,3 / A,0.1,0.2,0.3 / Dilution,1,5,10 / B,0.4,0.5,0.6", 3),
    (",1,2,3 / A,5,9,4 / ,2,5,9 / C,7,8,6", 3),
    ("Mouse,3,1,2 / ,1,2,3 / A,0.1,0.2,0.3", 2),
    (",1,2,3 / B,0.1,0.2,0.3 / Dilution,1,5,10 / A,0.4,0.5,0.6", 3),
    (",1,2 / A,0.1,0.2 / ,7,8 / Mouse,3,4 / A,0.4,0.5", 4),
    (",11,12 / Mouse,1,2,3 / A,0.1,0.2,450", 2),
  )
  expect refused(lines, each(Way.all)).starts_with("Line {line} ")
}

test "a note doesn't stand in for column numbers that don't fit their rows" {
  heading = each("1,2,3", ",1,2", "<>,1,2,3,4", ",13,14,15")
  expect refused("{heading} / Mouse,3,1,2 / A,0.1,0.2,0.3", each(Way.all)).starts_with("Line 2 ")
}

test "a note with no numbers doesn't move a row that's padded to 12 cells" {
  lines = ",4,5,6,,,,,,,,, / Treated / A,0.1,0.2,0.3,,,,,,,,,"
  expect refused(lines, each(Way.all)).starts_with("Line 2 ")
}

test "notes that can't be column numbers, repeated ones and a plate in two halves are taken" {
  (lines, readings) = each(
    ("Flashes,10 / Plate,2 / ,4,5,6 / A,0.1,0.2,0.3 / Wavelength,450", "A4=0.1 A5=0.2 A6=0.3"),
    (
      ",1,2,3 / A,0.1,0.2,0.3 / ,1,2,3 / B,0.4,0.5,0.6",
      "A1=0.1 A2=0.2 A3=0.3 B1=0.4 B2=0.5 B3=0.6",
    ),
    (
      ",1,2,3 / A,0.1,0.2,0.3 / Right half / ,7,8,9 / A,0.4,0.5,0.6",
      "A1=0.1 A2=0.2 A3=0.3 A7=0.4 A8=0.5 A9=0.6",
    ),
    (",1 / C,0.1 / ,7 / A,0.4", "A7=0.4 C1=0.1"),
    ("Dilution,10,10 / ,1,2 / A,0.1,0.2", "A1=0.1 A2=0.2"),
    (",1,2 / Replicate,1,2 / A,0.1,0.2", "A1=0.1 A2=0.2"),
    ("Plate,2 / ,1,2 / A,0.1, / B,0.3,0.4 / C,0.5,", "A1=0.1 B1=0.3 B2=0.4 C1=0.5"),
    ("Plate,2 / ,1,2 / A,, / ,7,8 / A,0.1,0.2", "A7=0.1 A8=0.2"),
  )
  expect taken(lines, each(Way.all)) == readings
}
