import file_details
import system { FakeDisk, FakeEnv }
import ./helpers/desk { Desk }
import ./helpers/keys { clear_field, escape, left }
import ./helpers/plates { calibrated }

with Fs, Disk, FileInfo, FileControl = FakeDisk.new(), Env = FakeEnv { vars: Map(), arguments: [] }

// Types the keys, does what they ask for as main would, and returns the screen.
fn press(edit desk: Desk, keys: Str) -> Text {
  _ = desk.press(keys)
  serve(edit desk.app, "plate.json")
  desk.press("")
}

fn held_by(file: Str) -> Text? {
  io.read_text("./{file}") catch io.Error { reason: :missing, .. } { return none }
}

// `here` is a link to the working folder, so one file has two names.
table Target | typed: Str   | file: Str {
  first      | "a.csv"      | "a.csv"
  second     | "b.csv"      | "b.csv"
  link       | "here/a.csv" | "a.csv"
}

// What another program does to a file. It may put back anything that was ever exported.
type Meddling = remove | add_line | write_notes | write_namesake | put_back(u8)

fn meddle(file: Str, meddling: Meddling, history: [Text]) {
  text: Text = match meddling {
    :remove => return io.remove("./{file}")
    :add_line => (held_by(file) else "") + "checked\r\n"
    :write_notes => "milk\n"
    :write_namesake => figure.text(calibrated(), "plate.json")
    :put_back(which) => history[which % history.size]
  }

  io.save("./{file}", text)
}

// `meanwhile` happens while the screen asks, if it does.
type Step =
  | export(Target, reading: u8, meanwhile: Meddling?, says_yes: Bool)
  | meddle(Target, Meddling)
  | start_again

fn is_figure_data(text: Str) -> Bool {
  text.starts_with("\u{feff}Assay Plate Worksheet figure data,plate.json\r\n")
}

// Takes the steps, and checks each export against what this run last wrote to that file.
fn check_exports(steps: [Step]) {
  var desk = Desk.new(), last_written = Map<Text, Text>()
  var history: List<Text> = [figure.text(desk.app.plate, "plate.json")]
  file_details.make_symlink(".", "here")
  for step in steps {
    match step {
      :start_again => (desk, last_written) = (Desk.showing(desk.app.plate), Map())
      :meddle(target, meddling) => meddle(target.file, meddling, history)
      :export(target, reading, meanwhile, says_yes) => {
        var found = held_by(target.file), agreed_to: Text? = none
        var screen = press(edit desk, "{escape}{reading % 3}\r{left}e{clear_field}{target.typed}\r")
        var has_meddled = false
        loop {
          asks = screen.contains("Replace {target.typed}?")
          if found is none or found == last_written.get(target.file) or found == agreed_to {
            written = figure.text(desk.app.plate, "plate.json")
            expect held_by(target.file) == written and screen.contains("Exported") and not asks
            last_written[target.file] = written
            history.push(written)
            break
          }

          expect held_by(target.file) == found and not screen.contains("Exported")
          if found is some(text) and not is_figure_data(text) {
            expect screen.contains("Choose another name.") and not asks
            break
          }

          expect asks and screen.contains("It changed while") == (agreed_to is not none)
          agreed_to = found
          if not has_meddled and meanwhile is some(meddling) {
            meddle(target.file, meddling, history)
          }

          (found, has_meddled) = (held_by(target.file), true)
          screen = press(edit desk, if says_yes { "y" } else { "n" })
          if not says_yes {
            expect held_by(target.file) == found and desk.app.form is not none
            break
          }
        }
      }
    }
  }
}

test "an export replaces what this run last wrote there, or what she agreed to, and nothing else" (
  steps: List<Step>,
) {
  check_exports(steps.first_items(12))
}

fn any_meddling() -> Meddling {
  each(Meddling.remove, :add_line, :write_notes, :write_namesake, :put_back(1), :put_back(2))
}

fn export_to(target: Target, reading: u8) -> Step { :export(target, reading, none, true) }

test "it asks or not by what happened to the file since, under either of its names" {
  since: Step = each(Step.start_again, export_to(:second, 2), :meddle(:first, any_meddling()))
  last = export_to(each(Target.first, :link), 1)
  check_exports([export_to(:first, 0), export_to(:link, 1), since, last])
}

test "a yes is only for the file as it was when the screen asked" {
  last: Step = :export(:first, 1, any_meddling(), each(true, false))
  check_exports([export_to(:first, 0), :meddle(:first, :add_line), last])
}
