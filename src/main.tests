// These tests run the real main on a simulated machine.
import server/scenarios { CommandResult, read_file, run_command, write_file }
import ./printer
import ./reader

fn with_tool(scene: fn()) { scenarios.run(main, autostart: false, scene) }

fn seed_of(svg: Str) -> Str {
  (_, some(footer)) = svg.cut_text(">Seed ") else panic("the page has no seed")
  footer.cut(',').0
}

test "the worksheet is printed, or saved with --out" with scenarios {
  with_tool(() => {
    printed = run_command("--seed 7")
    expect printed.exit_code == 0 and printed.stderr == ""
    expect printed.stdout.starts_with("<svg ") and printed.stdout.ends_with("</svg>\n")
    expect run_command("--seed 7 -o sheet.svg") == CommandResult {}
    expect read_file("sheet.svg") == printed.stdout
    expect run_command("--seed 8").stdout != printed.stdout
  })
}

test "the footer has what's needed to make a fresh sheet again" with scenarios {
  with_tool(() => {
    fresh = run_command("").stdout
    seed = seed_of(fresh)
    expect fresh.contains(">Seed {seed}, medium, 5 pairs, 3 forgeries<")
    expect run_command("--seed {seed} --level medium --pairs 5 --forgeries 3").stdout == fresh
  })
}

test "every option reaches both pages, which replace the files that were there" with scenarios {
  with_tool(() => {
    for (level, paper) in [(Level.easy, Paper.letter), (Level.hard, Paper.a4)] {
      write_file("s.svg", "old")
      write_file("k.svg", "old")
      options =
        "--seed 4294967295 --level {level.name} --paper {paper.name} --pairs 4 --forgeries 1"
      expect run_command("{options} -o s.svg -k k.svg") == CommandResult {}

      made = Sheet(Recipe { seed: 4294967295, level, pairs: 4, forgeries: 1 })
      for (name, drawn) in [
        ("s.svg", worksheet.draw(made, paper)),
        ("k.svg", key.draw(made, paper)),
      ] {
        expect read_file(name) == drawn
        expect drawn.contains(">Seed 4294967295, {level.name}, 4 pairs, 1 forgery<")
      }
    }
  })
}

// A sheet may be printed long before its key is wanted. If this fails, the seeds on sheets that are
// already printed now give the wrong answers.
test "a seed gives the sheet and the answers that it always has" with scenarios {
  with_tool(() => {
    printed = run_command("--seed 1826 --level hard --pairs 3 --forgeries 3 -k key.svg")
    halves = reader.pieces_in(printer.print(printed.stdout).shapes)
    expect halves[0].grooves == [(157.0, 180.0), (452.0, 469.0), (497.0, 528.0), (620.0, 655.0)]
    expect halves[0].jagged_edge().map(p => p.y)
      == [0.0, 0.0, 31.0, -45.0, 22.0, -38.0, 5.0, -21.0, 32.0, -31.0, 0.0]
    expect printed.stdout.contains("translate(1465 1708) rotate(340)")

    answers = printer.print(read_file("key.svg") else "").shapes
      .filter(shape => reader.group_of(shape, "row") is not none and shape.words.size > 1)
    expect answers.map(shape => shape.words).join("\n") == """
      C + G
      J is a forgery of C
      Notch 3 is 1.9 mm too far left.
      D + E
      B is a forgery of D
      Notch 1 is 1.6 mm too narrow.
      F + H
      A is a forgery of H
      The bend is 1.6 mm too low.
      """
  })
}

test "the sheet has the halves, answer boxes and wording that its counts call for" with scenarios {
  with_tool(() => {
    for (options, halves, words) in [
      ("--pairs 1", 3, "One half is a forgery."),
      ("--pairs 2 --forgeries 0", 4, "start from their square ends"),
      ("--pairs 6 --forgeries 6", 18, "6 halves are forgeries."),
    ] {
      svg = run_command(options).stdout
      expect svg.count(`class="half"`) == halves and svg.count(`class="answer"`) == halves
      expect svg.contains(words)
    }
  })
}

test "a unit is a tenth of a millimetre on either paper" with scenarios {
  with_tool(() => {
    expect run_command("").stdout
      .contains(`width="210.0mm" height="297.0mm" viewBox="0 0 2100 2970"`)
    expect run_command("--paper letter").stdout
      .contains(`width="215.9mm" height="279.4mm" viewBox="0 0 2159 2794"`)
  })
}

test "options that are out of range are refused" with scenarios {
  with_tool(() => {
    for options in ["--pairs 0", "--pairs 7", "--forgeries=-1", "--seed=-1", "--level tough"] {
      refused = run_command(options)
      expect refused.exit_code == 2 and refused.stdout == ""
    }

    too_many = run_command("--pairs 2 --forgeries 3")
    expect too_many.exit_code == 2
    expect too_many.stderr.contains("--forgeries can't be more than --pairs")
  })
}

test "a file that can't be saved is reported" with scenarios {
  with_tool(() => {
    expect run_command("-o missing/sheet.svg") == CommandResult {
      exit_code: 1,
      stderr: "split-sticks: \"missing/sheet.svg\": no such file or folder\n",
    }
  })
}

test "--key saves the key of the same sheet, even with a fresh seed" with scenarios {
  with_tool(() => {
    printed = run_command("--key key.svg")
    expect printed.exit_code == 0
    expect run_command("--seed {seed_of(printed.stdout)} -k again.svg") == printed
    expect read_file("key.svg")?.count(`class="mistake"`) == 3
    expect read_file("key.svg") == read_file("again.svg")
  })
}

test "no worksheet is made if its key can't be saved" with scenarios {
  with_tool(() => {
    expect run_command("-o sheet.svg -k missing/key.svg").exit_code == 1
    expect read_file("sheet.svg") is none
  })
}

test "the key stays if its worksheet can't be saved" with scenarios {
  with_tool(() => {
    expect run_command("-o missing/sheet.svg -k key.svg").exit_code == 1
    expect read_file("key.svg")?.contains(": the key<") == true
  })
}

test "one file can't be both the worksheet and the key" with scenarios {
  with_tool(() => {
    refused = CommandResult {
      exit_code: 2,
      stderr: "split-sticks: --out and --key are the same file (see --help)\n",
    }

    write_file("old.svg", "kept")
    expect run_command("-o old.svg -k ./old.svg") == refused
    expect read_file("old.svg") == "kept"
    expect run_command("-o new.svg -k ./new.svg") == refused
    expect read_file("new.svg")?.contains(": the key<") == true
  })
}
