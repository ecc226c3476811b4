// Helpers for the tests that run the real main on a simulated machine.
import server/scenarios { CommandResult, main_host, read_file, run_command }
import ./main as program

pub fn with_tool(scene: fn()) { scenarios.run(program.main, autostart: false, scene) }

pub fn saved_page(path: Str) -> Text { read_file(path) else panic("a page wasn't saved") }

pub fn seed_of(svg: Str) -> Str {
  (_, some(footer)) = svg.cut_text(">Seed ") else panic("the page has no seed")
  footer.cut(',').0
}

// Every file and folder on the machine.
pub fn disk_contents() -> (Map<Text, List<u8>>, Map<Text, Bool>) {
  main_host().edit_disk(disk => (disk.files, disk.folders))
}

pub fn names_in(folder: Str) -> List<Text> {
  disk_contents().0.keys().filter_map(path => copy path.strip_prefix("{folder}/")).sorted()
}

// Checks that a run is refused, and that it prints and changes nothing. Returns its explanation.
pub fn refusal_of(options: Str) -> Text {
  before = disk_contents()
  refused = run_command(options)
  expect refused.exit_code == 2 and refused.stdout == ""
  expect disk_contents() == before
  refused.stderr
}

pub fn expect_refused(options: Str, words: Str) { expect refusal_of(options).contains(words) }

// The run fails because the folder that `path` would be in is missing, and it changes nothing.
pub fn expect_no_folder(options: Str, path: Str) {
  before = disk_contents()
  stderr = "split-sticks: \"{path}\": no such file or folder\n"
  expect run_command(options) == CommandResult { exit_code: 1, stderr }
  expect disk_contents() == before
}

pub const ungraded_warning =
  "split-sticks: warning: without forgeries, the levels are equally hard\n"

// Makes a pack, whose marking list has to be both printed and saved.
pub fn expect_listed(folder: Str, options: Str, lines: Str, stderr: Str = "") {
  expect run_command("--pack {folder} {options}") == CommandResult { stdout: "{lines}\n", stderr }
  expect read_file("{folder}/answers.txt") == "{lines}\n"
}

// The worksheet and the key that have this number in a pack.
pub fn pack_pages(folder: Str, number: Int) -> (Text, Text) {
  digits = number.zero_pad(2)
  (saved_page("{folder}/sheet-{digits}.svg"), saved_page("{folder}/key-{digits}.svg"))
}

// With `options`, the seed in their footer makes a pack's two pages again, less what a pack adds.
pub fn expect_same_alone(its_sheet: Str, its_key: Str, options: Str) {
  alone = run_command("--seed {seed_of(its_sheet)} {options} -k key.svg")
  expect alone.stdout == without_additions(its_sheet)
  expect read_file("key.svg") == without_additions(its_key)
}

fn without_additions(svg: Str) -> Text {
  added = [">Sheet ", ">Name<", `class="name"`]
  svg.lines().filter(line => not added.any(mark => line.contains(mark))).join("\n") + "\n"
}
