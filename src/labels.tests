fn concentrations(block: Block, text: Str) -> List<F64> {
  standards(block, text).filter_map(label => if label.role is :standard(c) { F64(c) } else { none })
}

// Three rows and two columns, away from the plate's corner.
const b2_to_d3 = Block { top: 1, left: 1, bottom: 3, right: 2 }

test "a list goes to the whole block, its rows, its columns or its wells" {
  expect concentrations(b2_to_d3, "5") == [5.0, 5.0, 5.0, 5.0, 5.0, 5.0]
  expect concentrations(b2_to_d3, "0, 1, 2") == [0.0, 0.0, 1.0, 1.0, 2.0, 2.0]
  expect concentrations(b2_to_d3, "1 2") == [1.0, 2.0, 1.0, 2.0, 1.0, 2.0]
  expect concentrations(b2_to_d3, "1 2 3 4 5 6") == [1.0, 2.0, 3.0, 4.0, 5.0, 6.0]
}

test "a square block goes by rows" {
  expect concentrations(Block.between(0, 13), "1 2") == [1.0, 1.0, 2.0, 2.0]
}

test "concentrations that can't be meant are refused" {
  expect standards(b2_to_d3, each("", "1 2 3 4", "-1", "0,5", "ten")) fails Refusal { .. }
}

test "specimens and dilutions can run different ways" {
  labels = samples(b2_to_d3, "Treated", "mouse 1, mouse 2,mouse 3", "1:10 100")
  expect labels[3] == Label {
    well: 26,
    role: :sample(Sample { group: "Treated", specimen: "mouse 2", dilution: 100.0 }),
  }
}

test "a sample needs a group and a specimen, and a dilution is at least 1" {
  expect samples(b2_to_d3, " ", "a", "1") fails Refusal { .. }
  expect samples(b2_to_d3, "g", each("", "a,,c"), "1") fails Refusal { .. }
  expect samples(b2_to_d3, "g", "a", each("0", "0.1", "2:10")) fails Refusal { .. }
}

test "a sample with no dilution is undiluted" {
  expect samples(b2_to_d3, "g", "a", "") == samples(b2_to_d3, "g", "a", "1")
}
