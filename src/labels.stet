// Turns what's typed about a block into a role for each of its wells.
import unicode
import ./form { Refusal }
import ./number { parse_number }
import ./plate { Concentration, Dilution, Name, Role, Sample }
import ./well { Block, Well, column_of, row_of }

pub data Label { well: Well, role: Role }

pub fn uniform(block: Block, role: Role) -> List<Label> {
  block.wells().map(well => Label { well, role })
}

pub fn standards(block: Block, concentrations: Str) -> List<Label> {
  values = spread(block, numbers_in(concentrations).map(parse_concentration), "concentration")
  var labels = List<Label>()
  for index, well in block.wells() { labels.push(Label { well, role: :standard(values[index]) }) }
  labels
}

pub fn samples(block: Block, group_name: Str, specimens: Str, dilutions: Str) -> List<Label> {
  group = parse_name(group_name, "group")
  names = spread(block, specimens.split(',').map(it => parse_name(it, "specimen")), "specimen")
  typed = numbers_in(if dilutions.is_blank() { "1" } else { dilutions })
  folds = spread(block, typed.map(parse_dilution), "dilution")
  var labels = List<Label>()
  for index, well in block.wells() {
    sample = Sample { group, specimen: names[index], dilution: folds[index] }
    labels.push(Label { well, role: :sample(sample) })
  }

  labels
}

// A comma needs a space after it, so that 0,5 is refused and not taken for 0 and 5.
fn numbers_in(text: Str) -> List<Text> { text.words().map(word => Text(word.trim_suffix(","))) }

fn parse_concentration(text: Str) -> Concentration {
  if parse_number(text) is some(number) and Concentration.of(number) is some(valid) { return valid }
  fail Refusal { message: "{text} isn't a concentration. Write them as in 0 12.5 25." }
}

fn parse_dilution(text: Str) -> Dilution {
  fold = parse_number(text.trim_prefix("1:"))
  if fold is some(number) and Dilution.of(number) is some(valid) { return valid }
  fail Refusal { message: "{text} isn't a dilution. Write 1 for none, and 10 or 1:10 for tenfold." }
}

fn parse_name(text: Str, noun: Str) -> Name {
  Name.of(unicode.trim(text)) else fail Refusal { message: "A {noun} needs a name." }
}

// Gives each of the block's wells a value, in reading order. In a square block, a list that could
// go either way goes by rows.
fn spread<T: Copy + Owned>(block: Block, values: [T], noun: Str) -> List<T> {
  wells = block.wells()
  (rows, columns) = (block.bottom - block.top + 1, block.right - block.left + 1)
  if values.size == 1 { return wells.map(_ => values[0]) }
  if values.size == rows { return wells.map(well => values[row_of(well) - block.top]) }
  if values.size == columns {
    return wells.map(well => values[column_of(well) - block.left])
  }

  if values.size == wells.size { return copy values }
  fail Refusal {
    message: "That's {values.size}. Give one {noun}, or one for each row ({rows}), column ({columns}) or well "
      + "({wells.size}).",
  }
}
