// The questions that a command asks before it acts.

pub type Question = reading | reason | standards | samples | options | load | export

pub data Form {
  question: Question,
  // One for each of the question's fields.
  answers: List<Text>,
  // Why the last answers were refused.
  problem: Text = "",
}

pub table title(question: Question) -> Str {
  :reading   => "Reading"
  :reason    => "Exclude"
  :standards => "Standards"
  :samples   => "Samples"
  :options   => "Options"
  :load      => "Load readings"
  :export    => "Export figure data"
}

pub fn Question.is_about_block(self) -> Bool { self is :reading | :reason | :standards | :samples }

pub fn Question.fields(self) -> List<Text> {
  match self {
    :reading => ["Reading"]
    :reason => ["Reason"]
    :standards => ["Concentrations"]
    :samples => ["Group", "Specimens", "Dilutions"]
    :options => ["Unit", "Tolerance %", "Fit", "Recovery %"]
    :load | :export => ["File"]
  }
}

pub table hint(question: Question) -> Str {
  :reading   => "A number, or OVER if the instrument overflowed. Enter moves to the next well."
  :reason    => "The reading is kept, and is listed with this reason in the figure data."
  :standards => "One for the block, or one for each row, column or well, as in 12.5 25 50. A list in a square block goes by rows."
  :samples   => "Give one specimen, or one for each row, column or well, as in M1, M2, M3. Dilutions, if any, work alike, as in 10 100. A list in a square block goes by rows. Wells with the same group and specimen count once in n."
  :options   => "The unit is the standards', such as ng/mL. A well is colored if it's beyond the tolerance from its repeats' median. Fit is line, weighted line, 4pl or weighted 4pl. A standard is poor if it reads back more than Recovery % off."
  :load      => "A CSV or tab-separated file, with a grid of rows A to H or with lines such as A1,0.25. It replaces all of the readings, and keeps the labels."
  :export    => "One CSV file in the working folder, with group means, spreads and every exclusion."
}

// What the user asked for can't be done, for a reason that she can act on.
pub data Refusal { message: Text }
