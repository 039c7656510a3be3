// The questions that a command asks before it acts.

pub type Question = reading | reason

pub data Form {
  question: Question,
  // One for each of the question's fields.
  answers: List<Text>,
  // Why the last answers were refused.
  problem: Text = "",
}

pub table title(question: Question) -> Str {
  :reading => "Reading"
  :reason  => "Exclude"
}

pub fn Question.fields(self) -> List<Text> {
  match self {
    :reading => ["Reading"]
    :reason => ["Reason"]
  }
}

pub table hint(question: Question) -> Str {
  :reading => "A number, or OVER if the instrument overflowed. Enter moves to the next well."
  :reason  => "The reading is kept, and is listed with this reason in the figure data."
}

// What the user asked for can't be done, for a reason that she can act on.
pub data Refusal { message: Text }
