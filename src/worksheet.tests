import system { FakeDisk }
import ./helpers/plates { calibrated, fill, sample }
import ./number { Number }
import ./plate { Reason }

with Fs, Disk, FileInfo, FileControl = FakeDisk.new()

test "a plate reads back exactly" (reading: Number, reason: Reason) {
  var sheet = calibrated(), file = open("p.json").0
  fill(edit sheet, 12, sample("g", reason, 2.5), [reading])
  sheet.exclude(12, reason)
  sheet.unit = "µM"
  file.save("p.json", sheet)
  expect open("p.json").1 == sheet
}

test "a file that was edited to have an exclusion with no reason is refused" {
  var sheet = calibrated()
  sheet.exclude(0, "bubble")
  io.save("p.json", encode(sheet).replace("bubble", " "))
  expect open("p.json") fails json.Error { .. }
}

test "a save that fails at any step is made by the next try, even after an undo" {
  var file = open("p.json").0, sheet = calibrated()
  was_there = each(true, false)
  if was_there { file.save("p.json", sheet) }
  earlier = open("p.json").1
  sheet.exclude(0, "bubble")
  Fs.failing_changes = [each(0..8)]
  file.save("p.json", sheet) catch _ {}
  Fs.failing_changes = []
  wanted = each(sheet, earlier)
  file.save("p.json", wanted)
  expect open("p.json").1 == wanted and file.has_saved(wanted)
}

test "an older version that someone has put back isn't overwritten" {
  var file = open("p.json").0, sheet = calibrated()
  file.save("p.json", sheet)
  sheet.exclude(0, "bubble")
  file.save("p.json", sheet)
  io.save("p.json", encode(calibrated()))
  sheet.exclude(1, "dust")
  expect file.save("p.json", sheet) fails io.Error { reason: :changed, .. }
  expect open("p.json").1 == calibrated() and not file.has_saved(sheet)
}

test "a power cut during a save leaves the old plate or the new one" {
  var file = open("p.json").0, sheet = calibrated()
  file.save("p.json", sheet)
  sheet.exclude(0, "bubble")
  Disk.power_loss_after = each(0..8)
  file.save("p.json", sheet) catch _ {}
  Disk.restart(each(0..10))
  found = open("p.json").1
  expect found == sheet or (found == calibrated() and not file.has_saved(sheet))
}
