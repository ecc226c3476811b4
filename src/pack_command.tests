// Runs the command with --pack, to check a pack's list, pages, refusals and warning.
import server/scenarios { CommandResult, main_host, read_file, run_command, write_file }
import ./booklet
import ./command {
  expect_listed, expect_refused, expect_same_alone, names_in, pack_pages, refusal_of, saved_page,
  seed_of, ungraded_warning, with_tool,
}
import ./forgery { Level }
import ./page { Paper }
import ./printer

test "a pack's marking list is printed and saved" with scenarios {
  with_tool(() => {
    expect_listed(
      "class",
      "--easy 2 --medium 2 --hard 1 --seed 1826",
      """
        Sheet 1, easy, seed 1826: A+L C+F D+K H+M J+N; forged: B E G
        Sheet 2, easy, seed 1827: A+H B+D C+G E+K F+M; forged: J L N
        Sheet 3, medium, seed 1828: B+M C+K E+N F+H G+L; forged: A D J
        Sheet 4, medium, seed 1829: A+K B+L C+N D+E H+J; forged: F G M
        Sheet 5, hard, seed 1830: B+J D+H E+F G+N K+L; forged: A C M
        """,
    )

    expect_listed(
      "tiny",
      "--hard 1 --easy 2 --pairs 1 --seed 10",
      """
        Sheet 1, easy, seed 10: A+C; forged: B
        Sheet 2, easy, seed 11: B+C; forged: A
        Sheet 3, hard, seed 26: A+B; forged: C
        """,
    )

    expect_listed(
      "full",
      "--medium 1 --hard 2 --pairs 6 --forgeries 6 --paper letter --seed 4294967294",
      """
        Sheet 1, medium, seed 4294967294: B+U C+R D+T E+N F+K G+M; forged: A H J L P S
        Sheet 2, hard, seed 4294967295: A+L C+F D+P E+N G+H M+S; forged: B J K R T U
        Sheet 3, hard, seed 0: A+M B+N C+F G+J H+U K+R; forged: D E L P S T
        """,
    )

    expect_listed(
      "all",
      "--easy 5 --medium 5 --hard 5 --pairs 3 --forgeries 0 --seed 0",
      """
        Sheet 1, easy, seed 0: A+F B+C D+E
        Sheet 2, easy, seed 1: A+C B+E D+F
        Sheet 3, easy, seed 2: A+B C+E D+F
        Sheet 4, easy, seed 4: A+B C+D E+F
        Sheet 5, easy, seed 5: A+E B+F C+D
        Sheet 6, medium, seed 6: A+D B+E C+F
        Sheet 7, medium, seed 9: A+C B+D E+F
        Sheet 8, medium, seed 10: A+F B+D C+E
        Sheet 9, medium, seed 11: A+B C+F D+E
        Sheet 10, medium, seed 12: A+D B+C E+F
        Sheet 11, hard, seed 13: A+C B+F D+E
        Sheet 12, hard, seed 19: A+E B+C D+F
        Sheet 13, hard, seed 20: A+D B+F C+E
        Sheet 14, hard, seed 22: A+E B+D C+F
        Sheet 15, hard, seed 27: A+F B+E C+D
        """,
      stderr: ungraded_warning,
    )
  })
}

test "a number leads to its sheet, key and line, and the footer makes them again" with scenarios {
  with_tool(() => {
    counts = "--pairs 2 --forgeries 1 --paper letter"
    lines = run_command("--pack class --easy 1 --medium 8 --hard 1 {counts}").stdout.lines()
    expect lines.size == 10
    var names: List<Text> = ["answers.txt", "keys.html", "sheets.html"]
    for index, line in lines {
      number = index + 1
      names += ["sheet-{number.zero_pad(2)}.svg", "key-{number.zero_pad(2)}.svg"]
      (its_sheet, its_key) = pack_pages("class", number)
      expect its_sheet.contains(">Sheet {number}<") and its_key.contains(">Sheet {number}<")

      seed = seed_of(its_sheet)
      level = match number {
        1 => "easy"
        10 => "hard"
        else => "medium"
      }

      expect its_sheet.contains(">Seed {seed}, {level}, 2 pairs, 1 forgery<")
      expect_same_alone(its_sheet, its_key, "--level {level} {counts}")

      words = printer.print(its_key).shapes.map(shape => shape.words)
      pairs = words.filter(text => text.contains(" + ")).map(text => text.replace(" ", ""))
      forged = words.filter(text => text.contains(" is a forgery of ")).map(text => text[..1])
      expect line
        == "Sheet {number}, {level}, seed {seed}: {pairs.join(" ")}; forged: {forged.join(" ")}"
    }

    expect names_in("class") == names.sorted()
  })
}

test "sheets.html has just the worksheets and keys.html just the keys, in order" with scenarios {
  with_tool(() => {
    for paper in Paper.all {
      folder = paper.name
      expect run_command("--pack {folder} --easy 2 --hard 1 --paper {paper.name}").exit_code == 0
      for (kind, title) in [("sheet", "Sticks"), ("key", "Sticks: the keys")] {
        pages = [1, 2, 3].map(n => saved_page("{folder}/{kind}-0{n}.svg"))
        expect read_file("{folder}/{kind}s.html")
          == booklet.bind(paper, "Match the Split {title}", pages)
      }
    }
  })
}

test "a pack that's asked for wrongly is refused, and nothing is made" with scenarios {
  with_tool(() => {
    expect_refused("--pack many --easy 23 --hard 23 --pairs 2 --forgeries 2 --seed 1", "at most 45")
    expect_refused("--pack class --easy 4 --pairs 1", "at most 3 ")
    expect_refused("--pack class --easy 50 --hard 50", "at most 99 ")
    expect_refused("--pack class --easy 100", "--easy")
    expect_refused("--pack class --easy 2 --hard=-1", "--hard")
    expect_refused("--pack class", "at least one")
    expect_refused("--pack class --easy 0", "at least one")
    expect_refused("--pack class --easy 3 --level medium", "--level")
    expect_refused("--pack class --easy 3 -o sheet.svg", "--out")
    expect_refused("--pack class --easy 3 -k key.svg", "--key")
    expect_refused("--pack class --easy 3 --pairs 2 --forgeries 3", "--forgeries")
    expect_refused("--hard 3 --seed 1", "--pack")
    expect_refused("--easy 0 -o sheet.svg", "--pack")
    expect_refused("--medium 1", "--pack")
  })
}

test "a pack of several levels with no forgeries is made, with a warning" with scenarios {
  with_tool(() => {
    expect_listed(
      "class",
      "--easy 1 --hard 1 --forgeries 0 --seed 1",
      """
        Sheet 1, easy, seed 1: A+F B+C D+H E+G J+K
        Sheet 2, hard, seed 2: A+K B+H C+J D+G E+F
        """,
      stderr: ungraded_warning,
    )
  })
}

test "a pack gets the warning just if its list has two levels and no forgery" with scenarios {
  counts = "--easy {each(0, 2)} --medium {each(0, 1)} --hard {each(0, 1)} --forgeries {each(0, 1)}"
  with_tool(() => {
    made = run_command("--pack class --pairs 3 {counts}")
    levels = Level.all.count(level => made.stdout.contains(level.name))
    if levels == 0 {
      expect made.exit_code == 2 and not made.stderr.contains("warning")
    } else {
      is_ungraded = levels > 1 and not made.stdout.contains("forged")
      expect made.exit_code == 0 and made.stderr == if is_ungraded { ungraded_warning } else { "" }
    }
  })
}

test "there's no warning for a single sheet, or for a pack that isn't saved" with scenarios {
  with_tool(() => {
    expect run_command("--level hard --forgeries 0 -o sheet.svg") == CommandResult {}

    ungraded = "--easy 1 --hard 1 --forgeries 0"
    write_file("used/notes.txt", "")
    expect not refusal_of("{ungraded} --pack used").contains("warning")
    expect not refusal_of("{ungraded} --pack tiny --pairs 1").contains("warning")

    main_host().edit_disk(disk => { disk.free_bytes = 100_000 })
    for folder in ["missing/a", "full"] {
      failed = run_command("{ungraded} --pack {folder}")
      expect failed.exit_code == 1 and not failed.stderr.contains("warning")
    }
  })
}
