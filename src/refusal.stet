// The reasons for refusing a run, and what its user is told. Code that fails with one of these has
// to leave every file and folder as it was.
pub type Refusal =
  | key_is_out_file
  | key_is_standard_output
  | no_sheets
  | too_many_sheets(Int)
  | too_few_answers(Int)
  | not_a_folder
  | folder_holds(Text)

// A LogLine quotes and escapes an odd name, so the message stays on one line.
pub fn Refusal.message(self) -> LogLine {
  match self {
    :key_is_out_file => "--out and --key are the same file"
    :key_is_standard_output => "standard output and --key are the same file"
    :no_sheets => "--pack needs at least one sheet from --easy, --medium or --hard"
    :too_many_sheets(most) => "a pack can have at most {most} sheets"
    :too_few_answers(most) => "with so few pairs and forgeries, at most {most} of a pack's sheets can have different answers"
    :not_a_folder => "--pack has to name a new or empty folder"
    :folder_holds(name) => "--pack has to name a new or empty folder, but this one holds {name}"
  }
}
