// These tests run the real main on a simulated machine, so waiting takes no time.
import sockets { FakeSignals }
import system { FakeDisk, FakeEnv, FakeLog, FakeStdin, FakeStdout }
import unix { FakeTerminal }
import extra/tui
import server/scenarios {
  HostProcess, becomes_true, main_host, read_file, remove_file, run_command, start_command, wait,
  write_file,
}
import ./helpers/keys {
  backspace, clear_field, ctrl_c, ctrl_y, down, escape, left, pasted, right, set_options,
}
import ./helpers/plates
import ./plate { Plate }

fn screen(program: HostProcess) -> Text {
  var pane = tui.Pane.new(80, 24, 0)
  _ = pane.push(program.terminal_output().bytes)
  pane.frame(0).text()
}

// Types the keys, and waits for the screen to show the text.
fn press(program: HostProcess, keys: Str, expected: Str) {
  program.type_text(keys)
  expect becomes_true(2s, () => screen(program).contains(expected))
}

fn start(worksheet_path: Str = "plate.json") -> HostProcess {
  program = start_command(worksheet_path, has_terminal: true)
  press(program, "", "? keys")
  program
}

fn saved() -> Text { read_file("plate.json") else "" }

test "the work is saved however the program ends, and is there the next time" with scenarios {
  scenarios.run(main, autostart: false, () => {
    first = start()
    press(first, "b0.25\r{left}xdust\r", "excluded: dust")
    match each(0..6) {
      0 => {
        first.type_text("q")
        expect first.wait_for_exit(1s) == 0
      }
      1 => {
        first.type_text(ctrl_c)
        expect first.wait_for_exit(1s) == 130
      }
      2 => first.signal(:term)
      3 => first.signal(:hup)
      4 => first.close_input()
      else => {
        wait(1s)
        first.signal(:kill)
      }
    }

    wait(1s)
    press(start(), "", "A1  blank  0.25  excluded: dust")
  })
}

test "a change is saved within a quarter of a second, even while she goes on typing"
    with scenarios {
  scenarios.run(main, autostart: false, () => {
    program = start()
    program.type_text("0.25\r")
    more_keys = each("", "1\r", "7")
    for _ in 0..5 {
      wait(50ms)
      program.type_text(more_keys)
    }

    wait(20ms)
    expect saved().contains("\"value\":0.25")
  })
}

test "every kind of change is saved, even if it's the only one" with scenarios {
  scenarios.run(main, autostart: false, () => {
    program = start()
    press(program, "1\r{left}xdust\r", "excluded: dust")
    wait(1s)
    (keys, expected) = each(
      ("b", `"blank"`),
      ("x on it\r", "dust on it"),
      ("u", `"included"`),
      (set_options(unit: "ng/mL"), "ng/mL"),
      (set_options(tolerance: "37"), `"tolerance":37`),
      (set_options(fit: "weighted line"), `"fit":"weighted_line"`),
      (set_options(recovery: "19"), `"recovery_limit":19`),
    )
    expect not saved().contains(expected)
    program.type_text(keys)
    wait(1s)
    expect saved().contains(expected)
  })
}

test "a second session doesn't overwrite the first one's work, or lose its own" with scenarios {
  scenarios.run(main, autostart: false, () => {
    (first, second) = (start(), start())
    first.type_text("0.111\r")
    second.type_text("0.222\r")
    wait(2s)
    (loser, its_reading) = if saved().contains("0.111") {
      (second, "0.222")
    } else {
      (first, "0.111")
    }

    press(loser, "", "NOT SAVED")
    loser.type_text("q")
    expect loser.wait_for_exit(3s) == 1 and not saved().contains(its_reading)
    expect loser.terminal_output().contains("\"value\":{its_reading}")
  })
}

test "work isn't lost if the worksheet is replaced after its last save" with scenarios {
  scenarios.run(main, autostart: false, () => {
    program = start()
    press(program, "0.25\r", "0.250")
    wait(1s)
    write_file("plate.json", worksheet.encode(plates.calibrated()))
    program.type_text("q")
    expect program.wait_for_exit(3s) == 1
    expect program.terminal_output().contains("\"value\":0.25")
  })
}

test "whatever happens to the file, her work ends up in it or is printed" with scenarios {
  scenarios.run(main, autostart: false, () => {
    original = worksheet.encode(plates.calibrated())
    write_file("plate.json", original)
    program = start()
    press(program, "0.25\r", "0.250")
    wait(each(0s, 1s))
    theirs: Text? = each(none, "", original[..100], worksheet.encode(Plate.new()), original)
    if theirs is some(text) { write_file("plate.json", text) } else { remove_file("plate.json") }
    program.type_text(each("", "b"))
    match each(0..3) {
      0 => program.type_text("q")
      1 => program.type_text(ctrl_c)
      else => program.signal(:term)
    }

    wait(3s)
    if saved().contains("\"value\":0.25") {
      expect theirs is none or theirs == original
    } else {
      expect program.terminal_output().contains("\"value\":0.25") and saved() == theirs
    }
  })
}

test "a session that changes nothing leaves the file to others" with scenarios {
  scenarios.run(main, autostart: false, () => {
    write_file("plate.json", worksheet.encode(plates.calibrated()))
    program = start()
    write_file("plate.json", "theirs")
    program.type_text("vq")
    expect program.wait_for_exit(3s) == 0 and saved() == "theirs"
  })
}

test "a full disk is shown until a save works" with scenarios {
  scenarios.run(main, autostart: false, () => {
    program = start()
    main_host().edit_disk(disk => disk.free_bytes = 0)
    press(program, "0.5\r", "NOT SAVED")
    main_host().edit_disk(disk => disk.free_bytes = 1_000_000)
    wait(1s)
    expect saved().contains("0.5") and not screen(program).contains("NOT SAVED")
  })
}

test "a file that isn't a worksheet is left alone" with scenarios {
  scenarios.run(main, autostart: false, () => {
    contents = each("A1,0.5", "\{}", "")
    write_file("plate.json", contents)
    result = run_command("plate.json")
    expect result.exit_code == 1 and result.stderr.contains("isn't a valid worksheet")
    expect saved() == contents
  })
}

test "a worksheet that can't be read isn't taken for an empty plate" with scenarios {
  scenarios.run(main, autostart: false, () => {
    write_file("plate.json", worksheet.encode(plates.calibrated()))
    main_host().edit_disk(disk => disk.denied = ["plate.json"])
    result = run_command("plate.json")
    expect result.exit_code == 1 and result.stderr.contains("can't read the worksheet")
  })
}

test "it says so if there's no terminal" with scenarios {
  scenarios.run(main, autostart: false, () => {
    result = run_command("plate.json")
    expect result.exit_code == 1 and result.stderr.contains("can't use the terminal")
  })
}

test "the terminal is put back after q and after SIGTERM"
    with Env = FakeEnv { vars: Map(), arguments: ["plate.json"] },
      Fs, Disk, FileInfo, FileControl = FakeDisk.new(),
      Log = FakeLog.new(),
      Signals = FakeSignals.new(),
      Stdin = FakeStdin { input: [], stays_open: true },
      Stdout, Console = FakeStdout.new(),
      Terminal = FakeTerminal.new() {
  run_as_written()  // If the key or the signal were lost, the program would rightly keep running.
  is_signaled = each(false, true)
  if is_signaled { Signals.after(1s, :term) } else { Stdin.after(1s, "q") }
  code = main()
  expect Terminal.mode is :normal
  expect if is_signaled { Signals.exit_signal == :term } else { code == 0 }
}

const layout = "b{right} {right}s0 100\r{right} {right}{right}pTreated\rM1, M1, M2\r\r"
const instrument_file = "Run 7\n,1,2,3,4,5,6\nA,0.1,0.1,1.1,0.3,0.9,0.5\n"

test "a plate is labeled, loaded and exported, and again after an exclusion" with scenarios {
  scenarios.run(main, autostart: false, () => {
    write_file("run.csv", instrument_file)
    program = start()
    press(program, layout + "lrun.csv\r", "Loaded 6 readings.")
    press(program, "e\r", "Exported plate-figure.csv, with 0 exclusions.")
    expect (read_file("plate-figure.csv") else "").contains("Treated,2,45,")

    press(program, "{left}xbubble\r", "changed since the export")
    press(program, "e\r", "with 1 exclusion.")
    exported = read_file("plate-figure.csv") else ""
    expect exported.contains("Treated,2,30,") and exported.contains("A5,0.9,bubble,")
    expect not screen(program).contains("changed since")
  })
}

test "a load replaces every reading, unless that would change an excluded one" with scenarios {
  scenarios.run(main, autostart: false, () => {
    write_file("run.csv", "A1,0.5\nA3,0.7")
    program = start()
    press(program, "1\r2\r{left}xdust\rlnowhere.csv\r", "no such file")
    press(program, "{clear_field}run.csv\r", "A2 is excluded")
    expect screen(program).contains("A 1.000 2.000x")
    press(program, escape, "? keys")
    press(program, "ilrun.csv\r", "replaced or cleared 2")
    expect screen(program).contains("A 0.500     · 0.700")
  })
}

test "an export never replaces another file" with scenarios {
  scenarios.run(main, autostart: false, () => {
    write_file("run.csv", instrument_file)
    write_file("other.csv", "\u{feff}Assay Plate Worksheet figure data,other.json\r\n")
    write_file("longer.csv", "\u{feff}Assay Plate Worksheet figure data,plate.json.old\r\n")
    write_file("empty.csv", "")
    program = start()
    press(program, "1\r", "1.000")
    wait(1s)
    name = each("run.csv", "other.csv", "longer.csv", "empty.csv", "plate.json")
    before = read_file(name)
    press(program, "e{clear_field}{name}\r", "Choose another name.")
    expect read_file(name) == before
    press(program, "{clear_field}../up.csv\r", "Choose a name in the working folder.")
  })
}

test "e offers the name of the last export, and not one that was refused" with scenarios {
  scenarios.run(main, autostart: false, () => {
    program = start()
    press(program, "1\re{clear_field}fig2.csv\r", "Exported fig2.csv")
    offer = "File".pad_end(16) + "fig2.csv "
    press(program, "e", offer)
    press(program, "{clear_field}../up.csv\r", "Choose a name in the working folder.")
    press(program, escape, "? keys")
    press(program, "e", offer)
  })
}

fn figure_data() -> Text { read_file("plate-figure.csv") else "" }

const question = "Replace plate-figure.csv?"

// Exports may/plate.json, and then opens june/plate.json from the same folder.
fn start_june_after_may() -> HostProcess {
  for name in ["may", "june"] {
    write_file("{name}/plate.json", worksheet.encode(Plate.new()))
  }

  may = start("may/plate.json")
  press(may, "1\r{left}xbubble\re\r", "Exported plate-figure.csv, with 1 exclusion.")
  may.type_text("q")
  expect may.wait_for_exit(1s) == 0
  june = start("june/plate.json")
  press(june, "2\r", "2.000")
  june
}

test "another plate's export is replaced only after a y" with scenarios {
  scenarios.run(main, autostart: false, () => {
    june = start_june_after_may()
    of_may = figure_data()
    june.type_text("e\r")
    wait(1s)
    expect figure_data() == of_may and screen(june).contains(question)
    june.type_text("q")
    wait(1s)
    expect screen(june).contains("Export figure data") and not screen(june).contains(question)
    expect figure_data() == of_may
    press(june, "\r", question)
    press(june, "y", "Exported plate-figure.csv, with 0 exclusions.")
    expect figure_data().contains("A1,2,") and not figure_data().contains("bubble")
    expect not figure_data().contains("june") and not of_may.contains("may")
  })
}

test "any other answer only returns to the form" with scenarios {
  scenarios.run(main, autostart: false, () => {
    june = start_june_after_may()
    of_may = figure_data()
    press(june, "e", "Enter accept")
    form = screen(june)
    press(june, "\r", question)
    june.type_text(
      each("Y", "n", "u", "\r", "\t", down, escape, ctrl_c, ctrl_y, backspace, pasted("y"))
    )
    wait(1s)
    expect screen(june) == form and figure_data() == of_may
    press(june, "{clear_field}june.csv\r", "Exported june.csv")
  })
}

test "a yes isn't kept if the export fails" with scenarios {
  scenarios.run(main, autostart: false, () => {
    june = start_june_after_may()
    of_may = figure_data()
    wait(1s)
    main_host().edit_disk(disk => disk.free_bytes = 0)
    press(june, "e\ry", "full")
    main_host().edit_disk(disk => disk.free_bytes = 1_000_000)
    press(june, "\r", question)
    expect figure_data() == of_may
  })
}

test "of two runs that export to one file at once, one writes it and the other asks"
    with scenarios {
  scenarios.run(main, autostart: false, () => {
    for name in ["may", "june"] {
      write_file("{name}/plate.json", worksheet.encode(Plate.new()))
    }

    (may, june) = (start("may/plate.json"), start("june/plate.json"))
    may.type_text("1\re\r")
    june.type_text("2\re\r")
    wait(3s)
    (first, second) = if figure_data().contains("A1,1,") { (may, june) } else { (june, may) }
    expect screen(first).contains("Exported") and screen(second).contains(question)
    press(second, "y", "Exported")
    press(first, "e\r", question)
  })
}

test "this run's export is replaced with no question, until something else changes it"
    with scenarios {
  scenarios.run(main, autostart: false, () => {
    june = start_june_after_may()
    press(june, "e\ry", "Exported")
    press(june, "{left}3\r", "changed since the export")
    press(june, "e\r", "Exported")
    expect figure_data().contains("A1,3,")
    annotated = figure_data() + "Checked by Ada\r\n"
    write_file("plate-figure.csv", annotated)
    press(june, "e\r", question)
    expect figure_data() == annotated

    write_file("notes.csv", "milk\neggs\n")
    press(june, "n{clear_field}notes.csv\r", "Choose another name.")
    expect not screen(june).contains("Replace") and read_file("notes.csv") == "milk\neggs\n"
  })
}

test "an export doesn't take the place of a worksheet that hasn't been saved yet" with scenarios {
  scenarios.run(main, autostart: false, () => {
    program = start(each("plate.json", "./plate.json"))
    press(program, "e{clear_field}plate.json\r", "That's the worksheet.")
    press(program, escape, "? keys")
    press(program, "0.25\r", "0.250")
    wait(1s)
    expect saved().contains("\"value\":0.25")
  })
}

test "a worksheet in another folder exports to the working folder" with scenarios {
  scenarios.run(main, autostart: false, () => {
    write_file("runs/may/plate.json", worksheet.encode(plates.calibrated()))
    press(start("runs/may/plate.json"), "e\r", "Exported plate-figure.csv")
    expect (read_file("plate-figure.csv") else "").contains("figure data,plate.json\r\n")
  })
}

test "any change after an export is shown, until it's undone" with scenarios {
  scenarios.run(main, autostart: false, () => {
    program = start()
    press(program, "e\r", "Exported")
    press(
      program,
      each("b", "1\r", set_options(unit: "M"), set_options(tolerance: "37")),
      "changed since the export",
    )
    press(program, "u", "Undone.")
    expect not screen(program).contains("changed since")
  })
}

// Row A has a blank, two standards and a sample, whose own readings are at the end of row H.
fn start_backwards() -> HostProcess {
  var sheet = Plate.new()
  plates.fill(edit sheet, 0, :blank, [0.2])
  plates.fill(edit sheet, 1, :standard(10.0), [0.4])
  plates.fill(edit sheet, 2, :standard(20.0), [0.6])
  plates.fill(edit sheet, 3, plates.sample("g", "a"), [0.9])
  plates.fill(edit sheet, 92, :unlabeled, [1.6, 2.1, 1.1, 0.1])
  write_file("plate.json", worksheet.encode(sheet))
  start()
}

test "the results follow a turn, which is undone, redone and saved" with scenarios {
  scenarios.run(main, autostart: false, () => {
    program = start_backwards()
    (to_sample, measured) = (right.repeat(3), "A4  g / a 1:1  1.6  net 1.5  → 15\n")
    press(program, to_sample, "0.9  net 0.7  above range")
    press(program, "t", measured)
    press(program, "e\r", "Exported")
    expect figure_data().contains("\r\nH9,0.9,0.8,,unlabeled,,unlabeled,")
    press(program, "u", "0.9  net 0.7  above range")
    press(program, "U", measured)
    program.type_text("q")
    expect program.wait_for_exit(1s) == 0
    press(start(), to_sample, measured)
  })
}

test "a turn moves the readings outside a marked block too, and a second one takes it back"
    with scenarios {
  scenarios.run(main, autostart: false, () => {
    program = start_backwards()
    press(program, "e\r", "Exported")
    (first_saved, first_export) = (saved(), figure_data())
    press(program, " {right}", "A1:A2")
    press(program, "t", "Turned 8 readings round.")
    shown = screen(program)
    expect shown.contains("A 0.100 1.100 2.100 1.600") and shown.contains("0.900 0.600 0.400 0.200")
    expect shown.contains("\nA2  standard 10") and shown.contains("changed since the export")
    wait(270ms)
    expect saved() != first_saved

    press(program, "t", "A 0.200")
    expect not screen(program).contains("changed since")
    remove_file("plate-figure.csv")
    press(program, "e\r", "Exported")
    wait(270ms)
    expect saved() == first_saved and figure_data() == first_export
  })
}

test "a file to load can be in the home folder" with scenarios {
  scenarios.run(main, autostart: false, settings: ["HOME=/home/ada"], () => {
    write_file("/home/ada/run.csv", instrument_file)
    press(start(), "l~/run.csv\r", "Loaded 6 readings.")
  })
}

test "an export that fails says so" with scenarios {
  scenarios.run(main, autostart: false, () => {
    program = start()
    main_host().edit_disk(disk => disk.free_bytes = 0)
    press(program, "e\r", "full")
    expect not screen(program).contains("Exported") and read_file("plate-figure.csv") is none
  })
}
