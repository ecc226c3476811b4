// The reasons for refusing a run, and what its user is told. Code that fails with one of these has
// to leave every file and folder as it was.
pub type Refusal =
  | more_forgeries_than_pairs
  | example_leaves_no_pair
  | example_gives_forgery_away
  | not_for_a_pack(option: Text)
  | sheet_counts_without_pack
  | key_is_out_file
  | key_is_standard_output
  | no_sheets
  | too_many_sheets(Int)
  | too_few_answers(Int)
  | not_a_folder
  | folder_holds(Text)

// A LogLine quotes and escapes an odd name, so the message stays on one line.
pub fn Refusal.message(self) -> LogLine {
  match self {
    :more_forgeries_than_pairs => "--forgeries can't be more than --pairs"
    :example_leaves_no_pair => "--example needs at least 2 pairs, so that one is left to match"
    :example_gives_forgery_away =>
      "--example needs fewer forgeries than pairs, so that it gives no forgery away"
    :not_for_a_pack(option) => "--{option} can't be used with --pack"
    :sheet_counts_without_pack => "--easy, --medium and --hard need --pack"
    :key_is_out_file => "--out and --key are the same file"
    :key_is_standard_output => "standard output and --key are the same file"
    :no_sheets => "--pack needs at least one sheet from --easy, --medium or --hard"
    :too_many_sheets(most) => "a pack can have at most {most} sheets"
    :too_few_answers(most) => "with so few pairs and forgeries, at most {most} of a pack's sheets can have different answers"
    :not_a_folder => "--pack has to name a new or empty folder"
    :folder_holds(name) => "--pack has to name a new or empty folder, but this one holds {name}"
  }
}
