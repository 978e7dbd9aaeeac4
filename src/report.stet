// What a command has to say.
pub data Report {
  output: Text = "",
  has_marks: Bool = false,  // whether any symbol was contradictory or unreadable
}
