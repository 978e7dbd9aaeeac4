// What a command has to say.
pub data Report {
  output: Text = "",
  messages: List<Text> = [],  // for standard error
  has_marks: Bool = false,    // whether any symbol was contradictory or unreadable
}
