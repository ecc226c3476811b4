// These tests run the real main on a simulated machine.
import server/scenarios {
  CommandResult, check_concurrent, main_host, read_file, remove_file, run_command, write_file,
}
import ./booklet
import ./command {
  disk_contents, expect_listed, expect_no_folder, expect_refused, expect_same_alone, pack_pages,
  refusal_of, saved_page, seed_of, ungraded_warning, with_tool,
}
import ./key
import ./printer
import ./reader
import ./worksheet

test "the worksheet is printed, or saved with --out" with scenarios {
  with_tool(() => {
    printed = run_command("--seed 7")
    expect printed.exit_code == 0 and printed.stderr == ""
    expect printed.stdout.starts_with("<svg ") and printed.stdout.ends_with("</svg>\n")
    expect run_command("--seed 7 -o sheet.svg") == CommandResult {}
    expect read_file("sheet.svg") == printed.stdout
    expect run_command("--seed 8").stdout != printed.stdout
  })
}

test "the footer has what's needed to make a fresh sheet again" with scenarios {
  with_tool(() => {
    fresh = run_command("").stdout
    seed = seed_of(fresh)
    expect fresh.contains(">Seed {seed}, medium, 5 pairs, 3 forgeries<")
    expect run_command("--seed {seed} --level medium --pairs 5 --forgeries 3").stdout == fresh
  })
}

test "every option reaches both pages, which replace the files that were there" with scenarios {
  with_tool(() => {
    for (level, paper) in [(Level.easy, Paper.letter), (Level.hard, Paper.a4)] {
      write_file("s.svg", "old")
      write_file("k.svg", "old")
      options =
        "--seed 4294967295 --level {level.name} --paper {paper.name} --pairs 4 --forgeries 1"
      expect run_command("{options} -o s.svg -k k.svg") == CommandResult {}

      settings = Settings { pairs: 4, forgeries: 1 }
      made = Sheet(Recipe { seed: 4294967295, level, settings })
      for (name, drawn) in [
        ("s.svg", worksheet.draw(made, paper)),
        ("k.svg", key.draw(made, paper)),
      ] {
        expect read_file(name) == drawn
        expect drawn.contains(">Seed 4294967295, {level.name}, 4 pairs, 1 forgery<")
      }
    }
  })
}

// A sheet may be printed long before its key is wanted. If this fails, the seeds on sheets that are
// already printed now give the wrong answers.
test "a seed gives the sheet and the answers that it always has" with scenarios {
  with_tool(() => {
    printed = run_command("--seed 1826 --level hard --pairs 3 --forgeries 3 -k key.svg")
    halves = reader.pieces_in(printer.print(printed.stdout).shapes)
    expect halves[0].grooves == [(157.0, 180.0), (452.0, 469.0), (497.0, 528.0), (620.0, 655.0)]
    expect halves[0].jagged_edge().map(p => p.y)
      == [0.0, 0.0, 31.0, -45.0, 22.0, -38.0, 5.0, -21.0, 32.0, -31.0, 0.0]
    expect printed.stdout.contains("translate(1465 1708) rotate(340)")

    answers = printer.print(saved_page("key.svg")).shapes
      .filter(shape => reader.group_of(shape, "row") is not none and shape.words.size > 1)
    expect answers.map(shape => shape.words).join("\n") == """
      C + G
      J is a forgery of C
      Notch 3 is 1.9 mm too far left.
      D + E
      B is a forgery of D
      Notch 1 is 1.6 mm too narrow.
      F + H
      A is a forgery of H
      The bend is 1.6 mm too low.
      """
  })
}

test "the sheet has the halves, answer boxes and wording that its counts call for" with scenarios {
  with_tool(() => {
    for (options, halves, words) in [
      ("--pairs 1", 3, "One half is a forgery."),
      ("--pairs 2 --forgeries 0", 4, "start from their square ends"),
      ("--pairs 6 --forgeries 6", 18, "6 halves are forgeries."),
    ] {
      svg = run_command(options).stdout
      expect svg.count(`class="half"`) == halves and svg.count(`class="answer"`) == halves
      expect svg.contains(words)
    }
  })
}

test "a unit is a tenth of a millimetre on either paper" with scenarios {
  with_tool(() => {
    expect run_command("").stdout
      .contains(`width="210.0mm" height="297.0mm" viewBox="0 0 2100 2970"`)
    expect run_command("--paper letter").stdout
      .contains(`width="215.9mm" height="279.4mm" viewBox="0 0 2159 2794"`)
  })
}

test "options that are out of range are refused" with scenarios {
  with_tool(() => {
    expect_refused("--pairs 0", "--pairs")
    expect_refused("--pairs 7", "--pairs")
    expect_refused("--forgeries=-1", "--forgeries")
    expect_refused("--seed=-1", "--seed")
    expect_refused("--level tough", "--level")
    expect_refused("--pairs 2 --forgeries 3", "--forgeries can't be more than --pairs")
  })
}

test "a file that can't be saved is reported" with scenarios {
  with_tool(() => {
    expect_no_folder("-o missing/sheet.svg", "missing/sheet.svg")
  })
}

test "--key saves the key of the same sheet, even with a fresh seed" with scenarios {
  with_tool(() => {
    printed = run_command("--key key.svg")
    expect printed.exit_code == 0
    expect run_command("--seed {seed_of(printed.stdout)} -k again.svg") == printed
    expect read_file("key.svg")?.count(`class="mistake"`) == 3
    expect read_file("key.svg") == read_file("again.svg")
  })
}

test "no worksheet is made if its key can't be saved" with scenarios {
  with_tool(() => {
    expect_no_folder("-o sheet.svg -k missing/key.svg", "missing/key.svg")
  })
}

test "the key stays if its worksheet can't be saved" with scenarios {
  with_tool(() => {
    expect run_command("-o missing/sheet.svg -k key.svg").exit_code == 1
    expect read_file("key.svg")?.contains(": the key<") == true
  })
}

test "one file can't be both the worksheet and the key" with scenarios {
  with_tool(() => {
    message = "split-sticks: --out and --key are the same file (see --help)\n"
    write_file("old.svg", "kept")
    expect refusal_of("-o old.svg -k ./old.svg") == message
    expect refusal_of("--seed 1 --out x.svg --key x.svg") == message
    expect refusal_of("--seed 1 --out x.svg --key ./x.svg") == message
  })
}

test "names that differ in case are one file just if the disk ignores case" with scenarios {
  with_tool(() => {
    expect run_command("-o A.svg -k a.svg") == CommandResult {}
    main_host().edit_disk(disk => { disk.ignores_case = true })
    expect_refused("-o B.svg -k b.svg", "same")
  })
}

test "two runs at once that give both pages one new file are both refused" with scenarios {
  with_tool(() => {
    check_concurrent("--seed 1 --pairs 1 -o x -k x", "--seed 2 --pairs 1 -o x -k ./x")
  })
}

test "a pack's marking list is printed and saved" with scenarios {
  with_tool(() => {
    expect_listed(
      "class",
      "--easy 2 --medium 2 --hard 1 --seed 1826",
      """
        Sheet 1, easy, seed 1826: A+L C+F D+K H+M J+N; forged: B E G
        Sheet 2, easy, seed 1827: A+H B+D C+G E+K F+M; forged: J L N
        Sheet 3, medium, seed 1828: B+M C+K E+N F+H G+L; forged: A D J
        Sheet 4, medium, seed 1829: A+K B+L C+N D+E H+J; forged: F G M
        Sheet 5, hard, seed 1830: B+J D+H E+F G+N K+L; forged: A C M
        """,
    )

    expect_listed(
      "tiny",
      "--hard 1 --easy 2 --pairs 1 --seed 10",
      """
        Sheet 1, easy, seed 10: A+C; forged: B
        Sheet 2, easy, seed 11: B+C; forged: A
        Sheet 3, hard, seed 26: A+B; forged: C
        """,
    )

    expect_listed(
      "full",
      "--medium 1 --hard 2 --pairs 6 --forgeries 6 --paper letter --seed 4294967294",
      """
        Sheet 1, medium, seed 4294967294: B+U C+R D+T E+N F+K G+M; forged: A H J L P S
        Sheet 2, hard, seed 4294967295: A+L C+F D+P E+N G+H M+S; forged: B J K R T U
        Sheet 3, hard, seed 0: A+M B+N C+F G+J H+U K+R; forged: D E L P S T
        """,
    )

    expect_listed(
      "all",
      "--easy 5 --medium 5 --hard 5 --pairs 3 --forgeries 0 --seed 0",
      """
        Sheet 1, easy, seed 0: A+F B+C D+E
        Sheet 2, easy, seed 1: A+C B+E D+F
        Sheet 3, easy, seed 2: A+B C+E D+F
        Sheet 4, easy, seed 4: A+B C+D E+F
        Sheet 5, easy, seed 5: A+E B+F C+D
        Sheet 6, medium, seed 6: A+D B+E C+F
        Sheet 7, medium, seed 9: A+C B+D E+F
        Sheet 8, medium, seed 10: A+F B+D C+E
        Sheet 9, medium, seed 11: A+B C+F D+E
        Sheet 10, medium, seed 12: A+D B+C E+F
        Sheet 11, hard, seed 13: A+C B+F D+E
        Sheet 12, hard, seed 19: A+E B+C D+F
        Sheet 13, hard, seed 20: A+D B+F C+E
        Sheet 14, hard, seed 22: A+E B+D C+F
        Sheet 15, hard, seed 27: A+F B+E C+D
        """,
      stderr: ungraded_warning,
    )
  })
}

test "a pack of several levels with no forgeries is made, with a warning" with scenarios {
  with_tool(() => {
    expect_listed(
      "class",
      "--easy 1 --hard 1 --forgeries 0 --seed 1",
      """
        Sheet 1, easy, seed 1: A+F B+C D+H E+G J+K
        Sheet 2, hard, seed 2: A+K B+H C+J D+G E+F
        """,
      stderr: ungraded_warning,
    )
  })
}

test "a pack gets the warning just if its list has two levels and no forgery" with scenarios {
  counts = "--easy {each(0, 2)} --medium {each(0, 1)} --hard {each(0, 1)} --forgeries {each(0, 1)}"
  with_tool(() => {
    made = run_command("--pack class --pairs 3 {counts}")
    levels = Level.all.count(level => made.stdout.contains(level.name))
    if levels == 0 {
      expect made.exit_code == 2 and not made.stderr.contains("warning")
    } else {
      is_ungraded = levels > 1 and not made.stdout.contains("forged")
      expect made.exit_code == 0 and made.stderr == if is_ungraded { ungraded_warning } else { "" }
    }
  })
}

test "there's no warning for a single sheet, or for a pack that isn't saved" with scenarios {
  with_tool(() => {
    expect run_command("--level hard --forgeries 0 -o sheet.svg") == CommandResult {}

    ungraded = "--easy 1 --hard 1 --forgeries 0"
    write_file("used/notes.txt", "")
    expect not refusal_of("{ungraded} --pack used").contains("warning")
    expect not refusal_of("{ungraded} --pack tiny --pairs 1").contains("warning")

    main_host().edit_disk(disk => { disk.free_bytes = 100_000 })
    for folder in ["missing/a", "full"] {
      failed = run_command("{ungraded} --pack {folder}")
      expect failed.exit_code == 1 and not failed.stderr.contains("warning")
    }
  })
}

fn names_in(folder: Str) -> List<Text> {
  disk_contents().0.keys().filter_map(path => copy path.strip_prefix("{folder}/")).sorted()
}

test "a pack that's asked for wrongly is refused, and nothing is made" with scenarios {
  with_tool(() => {
    expect_refused("--pack many --easy 23 --hard 23 --pairs 2 --forgeries 2 --seed 1", "at most 45")
    expect_refused("--pack class --easy 4 --pairs 1", "at most 3 ")
    expect_refused("--pack class --easy 50 --hard 50", "at most 99 ")
    expect_refused("--pack class --easy 100", "--easy")
    expect_refused("--pack class --easy 2 --hard=-1", "--hard")
    expect_refused("--pack class", "at least one")
    expect_refused("--pack class --easy 0", "at least one")
    expect_refused("--pack class --easy 3 --level medium", "--level")
    expect_refused("--pack class --easy 3 -o sheet.svg", "--out")
    expect_refused("--pack class --easy 3 -k key.svg", "--key")
    expect_refused("--pack class --easy 3 --pairs 2 --forgeries 3", "--forgeries")
    expect_refused("--hard 3 --seed 1", "--pack")
    expect_refused("--easy 0 -o sheet.svg", "--pack")
    expect_refused("--medium 1", "--pack")
  })
}

test "a pack goes only into a new or empty folder" with scenarios {
  with_tool(() => {
    write_file("used/.hidden", "")
    write_file("file", "kept")
    expect run_command("--pack class --easy 2").exit_code == 0
    for name in ["class", "used", "file"] {
      expect_refused("--pack {name} --hard 1 --seed 7", "empty")
    }

    remove_file("used/.hidden")
    expect run_command("--pack used --hard 1").exit_code == 0
  })
}

test "a file isn't replaced by a pack's folder" with scenarios {
  with_tool(() => {
    write_file("class", "a file, not a folder")
    expect_refused("--pack class --easy 1 --seed 1", "empty")
  })
}

test "a folder that isn't empty is refused with the first name in it" with scenarios {
  with_tool(() => {
    hidden = ".sheet-04.svg.82ca271300f68863.saving~"
    write_file("stopped/{hidden}", "<svg")
    expect_refused("--pack stopped --easy 2 --seed 1", hidden)

    for name in ["notes.txt", "Rota.txt", "old/x.txt"] { write_file("class/{name}", "a") }
    expect_refused("--pack class --easy 2 --seed 1", "Rota.txt")
  })
}

test "a number leads to its sheet, key and line, and the footer makes them again" with scenarios {
  with_tool(() => {
    counts = "--pairs 2 --forgeries 1 --paper letter"
    lines = run_command("--pack class --easy 1 --medium 8 --hard 1 {counts}").stdout.lines()
    expect lines.size == 10
    var names: List<Text> = ["answers.txt", "keys.html", "sheets.html"]
    for index, line in lines {
      number = index + 1
      names += ["sheet-{number.zero_pad(2)}.svg", "key-{number.zero_pad(2)}.svg"]
      (its_sheet, its_key) = pack_pages("class", number)
      expect its_sheet.contains(">Sheet {number}<") and its_key.contains(">Sheet {number}<")

      seed = seed_of(its_sheet)
      level = match number {
        1 => "easy"
        10 => "hard"
        else => "medium"
      }

      expect its_sheet.contains(">Seed {seed}, {level}, 2 pairs, 1 forgery<")
      expect_same_alone(its_sheet, its_key, "--level {level} {counts}")

      words = printer.print(its_key).shapes.map(shape => shape.words)
      pairs = words.filter(text => text.contains(" + ")).map(text => text.replace(" ", ""))
      forged = words.filter(text => text.contains(" is a forgery of ")).map(text => text[..1])
      expect line
        == "Sheet {number}, {level}, seed {seed}: {pairs.join(" ")}; forged: {forged.join(" ")}"
    }

    expect names_in("class") == names.sorted()
  })
}

test "sheets.html has just the worksheets and keys.html just the keys, in order" with scenarios {
  with_tool(() => {
    for paper in Paper.all {
      folder = paper.name
      expect run_command("--pack {folder} --easy 2 --hard 1 --paper {paper.name}").exit_code == 0
      for (kind, title) in [("sheet", "Sticks"), ("key", "Sticks: the keys")] {
        pages = [1, 2, 3].map(n => saved_page("{folder}/{kind}-0{n}.svg"))
        expect read_file("{folder}/{kind}s.html")
          == booklet.bind(paper, "Match the Split {title}", pages)
      }
    }
  })
}

test "a pack's folder isn't made if its parent is missing" with scenarios {
  with_tool(() => {
    expect_no_folder("--pack missing/class --easy 1", "missing/class")
  })
}

test "wherever the disk fails, no list is printed or saved for part of a pack" with scenarios {
  with_tool(() => {
    options = "--easy 1 --hard 1 --pairs 1 --seed 10"
    before = main_host().edit_disk(disk => disk.changes_tried)
    expect run_command("--pack whole {options}").exit_code == 0
    changes = main_host().edit_disk(disk => disk.changes_tried) - before
    for change in 0..changes {
      main_host().edit_disk(disk => { disk.failing_changes = [change] })
      failed = run_command("--pack try{change} {options}")
      expect failed.exit_code == 1 and failed.stdout == "" and failed.stderr != ""

      names = names_in("try{change}")
      for name in names {
        expect read_file("try{change}/{name}") == read_file("whole/{name}")
        expect names.has(name.replace("sheet", "key"))
      }

      expect names == names_in("whole") or not names.has("answers.txt")
    }
  })
}

test "of two packs that are made in one folder at once, one is refused" with scenarios {
  with_tool(() => {
    check_concurrent(
      "--pack class --easy 1 --pairs 1 --seed 1",
      "--pack class --hard 2 --pairs 1 --seed 5",
    )
  })
}

fn filled_letters(svg: Str) -> List<Text> {
  written = reader.written_in_boxes(printer.print(svg).shapes)
  written.flat_map(box => box.map(shape => shape.words))
}

// If the letters change, the key that's made for a printed sheet marks the wrong pair.
test "--example reaches both pages, and a seed shows the pair that it always has" with scenarios {
  with_tool(() => {
    options = "--example --level easy --pairs 3 --forgeries 0 --seed 12"
    expect run_command("{options} --out sheet.svg --key key.svg") == CommandResult {}
    (its_sheet, its_key) = (saved_page("sheet.svg"), saved_page("key.svg"))
    expect filled_letters(its_sheet) == ["A", "D"] and its_key.contains(">A + D (example)<")
    expect its_sheet.contains(">Find 3 pairs.")
      and its_sheet.contains(">One pair is done for you.<")
    for svg in [its_sheet, its_key] {
      expect svg.contains(">Seed 12, easy, 3 pairs, 0 forgeries, example<")
    }
  })
}

test "a pack with examples has the same marking list as one without" with scenarios {
  with_tool(() => {
    for example in ["--example", ""] {
      expect_listed(
        "class{example}",
        "{example} --easy 2 --medium 1 --hard 1 --pairs 4 --forgeries 0 --seed 1826",
        """
          Sheet 1, easy, seed 1826: A+B C+H D+E F+G
          Sheet 2, easy, seed 1827: A+H B+F C+D E+G
          Sheet 3, medium, seed 1828: A+D B+G C+H E+F
          Sheet 4, hard, seed 1829: A+G B+H C+D E+F
          """,
        stderr: ungraded_warning,
      )

      expect_listed(
        "small{example}",
        "--easy 3 --pairs 2 --forgeries 0 --paper letter --seed 4294967294 {example}",
        """
          Sheet 1, easy, seed 4294967294: A+D B+C
          Sheet 2, easy, seed 4294967295: A+C B+D
          Sheet 3, easy, seed 1: A+B C+D
          """,
      )
    }
  })
}

test "each of a pack's sheets has the example that it has alone" with scenarios {
  with_tool(() => {
    options = "--example --pairs 3 --forgeries 2"
    lines = run_command("--pack class --easy 1 --medium 1 --hard 1 {options}").stdout.lines()
    var sheets = List<Text>()
    for index, level in Level.all {
      (its_sheet, its_key) = pack_pages("class", index + 1)
      [first, second] = filled_letters(its_sheet) else panic("two letters are filled in")
      expect lines[index].contains(" {first}+{second}")
      expect_same_alone(its_sheet, its_key, "--level {level.name} {options}")
      sheets.push(its_sheet)
    }

    expect read_file("class/sheets.html") == booklet.bind(:a4, "Match the Split Sticks", sheets)
  })
}

test "--example is refused with one pair or a value, and nothing is made" with scenarios {
  with_tool(() => {
    write_file("old.svg", "kept")
    expect_refused("--example --pairs 1 --forgeries 0 --seed 7", "pairs")
    expect_refused("--example --pairs 1 -o old.svg -k key.svg", "pairs")
    expect_refused("--example --pack tiny --easy 1 --pairs 1 --forgeries 0 --seed 7", "pairs")
    expect_refused("--example=yes", "--example")
    expect_refused("--example --pack class --easy 4 --pairs 2 --forgeries 0 --seed 7", "at most 3")
    expect_listed("tiny", "--easy 1 --pairs 1 --forgeries 0 --seed 7", "Sheet 1, easy, seed 7: A+B")
  })
}

test "--example is refused if every pair has a forgery, alone or in a pack" with scenarios {
  with_tool(() => {
    reason = "fewer forgeries than pairs"
    expect_refused("--level easy --pairs 2 --forgeries 2 --seed 1 --example", reason)
    expect_refused("--pairs 1 --forgeries 1 --example", "--example needs at least 2 pairs")

    options = "--easy 1 --hard 1 --pairs 6 --seed 40 --example"
    expect_refused("--pack class {options} --forgeries 6", reason)
    expect_listed(
      "class",
      "{options} --forgeries 5",
      """
        Sheet 1, easy, seed 40: B+S C+L D+T E+R F+G H+J; forged: A K M N P
        Sheet 2, hard, seed 41: A+S C+R D+K E+N F+M J+T; forged: B G H L P
        """,
    )
  })
}

test "--example takes any counts that leave a pair to find and a pair unforged" with scenarios {
  with_tool(() => {
    for pairs in 2..=6 {
      expect run_command("--example --pairs {pairs}").exit_code == 0
      for forgeries in 0..pairs {
        expect run_command("--example --pairs {pairs} --forgeries {forgeries}").exit_code == 0
      }

      expect_refused("--example --pairs {pairs} --forgeries {pairs} -o s.svg -k k.svg", "forgeries")
    }
  })
}

test "runs that are refused or fail leave their folder empty, and fit for a pack" with scenarios {
  with_tool(() => {
    // The simulated machine starts with this folder.
    main_host().edit_disk(disk => { _ = disk.folders.swap_remove("data") })

    expect_refused("--pairs 2 --forgeries 3 --out sheet.svg --key key.svg", "--forgeries")
    expect_refused("--pack class --easy 3 --key key.svg", "--key")
    expect_refused("--pack class --easy 0 --seed 1", "at least one")
    expect_refused("--pack class --easy 50 --hard 50 --seed 1", "at most 99")
    expect_no_folder("--pack missing/class --easy 1 --seed 1", "missing/class")
    expect_no_folder("--seed 1 --out sheet.svg --key missing/key.svg", "missing/key.svg")
    expect_listed(
      ".",
      "--medium 2 --hard 1 --pairs 3 --seed 77 --example",
      """
        Sheet 1, medium, seed 77: A+F C+G D+H; forged: B E
        Sheet 2, medium, seed 78: B+D C+F E+G; forged: A H
        Sheet 3, hard, seed 79: B+C D+E F+G; forged: A H
        """,
    )
  })
}

test "of several wrong options, the first is reported, beginning with the counts" with scenarios {
  with_tool(() => {
    misplaced = "--pack class --level easy -k key.svg -o sheet.svg"
    expect_refused("{misplaced} --example --pairs 1 --forgeries 2", "can't be more than --pairs")
    expect_refused("{misplaced} --example --pairs 1 --forgeries 1", "at least 2 pairs")
    expect_refused("{misplaced} --example --pairs 2 --forgeries 2", "fewer forgeries than pairs")
    expect_refused(misplaced, "--out can't be used with --pack")
    expect_refused("--pack class --level easy -k key.svg", "--key can't be used with --pack")
    expect_refused("--pack class --level easy", "--level can't be used with --pack")
    expect_refused("--easy 1 --example --pairs 1", "at least 2 pairs")
    expect_refused("--easy 1 -o x -k x", "--easy, --medium and --hard need --pack")
  })
}
