// Runs the command with --example, for a single sheet and for a pack.
import server/scenarios { CommandResult, read_file, run_command, write_file }
import ./booklet
import ./command {
  expect_listed, expect_refused, expect_same_alone, pack_pages, saved_page, ungraded_warning,
  with_tool,
}
import ./forgery { Level }
import ./printer
import ./reader

fn filled_letters(svg: Str) -> List<Text> {
  written = reader.written_in_boxes(printer.print(svg).shapes)
  written.flat_map(box => box.map(shape => shape.words))
}

// If the letters change, the key that's made for a printed sheet marks the wrong pair.
test "--example reaches both pages, and a seed shows the pair that it always has" with scenarios {
  with_tool(() => {
    options = "--example --level easy --pairs 3 --forgeries 0 --seed 12"
    expect run_command("{options} --out sheet.svg --key key.svg") == CommandResult {}
    (its_sheet, its_key) = (saved_page("sheet.svg"), saved_page("key.svg"))
    expect filled_letters(its_sheet) == ["A", "D"] and its_key.contains(">A + D (example)<")
    expect its_sheet.contains(">Find 3 pairs.")
      and its_sheet.contains(">One pair is done for you.<")
    for svg in [its_sheet, its_key] {
      expect svg.contains(">Seed 12, easy, 3 pairs, 0 forgeries, example<")
    }
  })
}

test "a pack with examples has the same marking list as one without" with scenarios {
  with_tool(() => {
    for example in ["--example", ""] {
      expect_listed(
        "class{example}",
        "{example} --easy 2 --medium 1 --hard 1 --pairs 4 --forgeries 0 --seed 1826",
        """
          Sheet 1, easy, seed 1826: A+B C+H D+E F+G
          Sheet 2, easy, seed 1827: A+H B+F C+D E+G
          Sheet 3, medium, seed 1828: A+D B+G C+H E+F
          Sheet 4, hard, seed 1829: A+G B+H C+D E+F
          """,
        stderr: ungraded_warning,
      )

      expect_listed(
        "small{example}",
        "--easy 3 --pairs 2 --forgeries 0 --paper letter --seed 4294967294 {example}",
        """
          Sheet 1, easy, seed 4294967294: A+D B+C
          Sheet 2, easy, seed 4294967295: A+C B+D
          Sheet 3, easy, seed 1: A+B C+D
          """,
      )
    }
  })
}

test "each of a pack's sheets has the example that it has alone" with scenarios {
  with_tool(() => {
    options = "--example --pairs 3 --forgeries 2"
    lines = run_command("--pack class --easy 1 --medium 1 --hard 1 {options}").stdout.lines()
    var sheets = List<Text>()
    for index, level in Level.all {
      (its_sheet, its_key) = pack_pages("class", index + 1)
      [first, second] = filled_letters(its_sheet) else panic("two letters are filled in")
      expect lines[index].contains(" {first}+{second}")
      expect_same_alone(its_sheet, its_key, "--level {level.name} {options}")
      sheets.push(its_sheet)
    }

    expect read_file("class/sheets.html") == booklet.bind(:a4, "Match the Split Sticks", sheets)
  })
}

test "--example takes any counts that leave a pair to find and a pair unforged" with scenarios {
  with_tool(() => {
    for pairs in 2..=6 {
      expect run_command("--example --pairs {pairs}").exit_code == 0
      for forgeries in 0..pairs {
        expect run_command("--example --pairs {pairs} --forgeries {forgeries}").exit_code == 0
      }

      expect_refused("--example --pairs {pairs} --forgeries {pairs} -o s.svg -k k.svg", "forgeries")
    }
  })
}

test "--example is refused with one pair or a value, and nothing is made" with scenarios {
  with_tool(() => {
    write_file("old.svg", "kept")
    expect_refused("--example --pairs 1 --forgeries 0 --seed 7", "pairs")
    expect_refused("--example --pairs 1 -o old.svg -k key.svg", "pairs")
    expect_refused("--example --pack tiny --easy 1 --pairs 1 --forgeries 0 --seed 7", "pairs")
    expect_refused("--example=yes", "--example")
    expect_refused("--example --pack class --easy 4 --pairs 2 --forgeries 0 --seed 7", "at most 3")
    expect_listed("tiny", "--easy 1 --pairs 1 --forgeries 0 --seed 7", "Sheet 1, easy, seed 7: A+B")
  })
}

test "--example is refused if every pair has a forgery, alone or in a pack" with scenarios {
  with_tool(() => {
    reason = "fewer forgeries than pairs"
    expect_refused("--level easy --pairs 2 --forgeries 2 --seed 1 --example", reason)
    expect_refused("--pairs 1 --forgeries 1 --example", "--example needs at least 2 pairs")

    options = "--easy 1 --hard 1 --pairs 6 --seed 40 --example"
    expect_refused("--pack class {options} --forgeries 6", reason)
    expect_listed(
      "class",
      "{options} --forgeries 5",
      """
        Sheet 1, easy, seed 40: B+S C+L D+T E+R F+G H+J; forged: A K M N P
        Sheet 2, hard, seed 41: A+S C+R D+K E+N F+M J+T; forged: B G H L P
        """,
    )
  })
}
