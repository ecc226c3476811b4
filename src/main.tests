// Runs the command for a single sheet, to check its options and what they put on the pages.
import server/scenarios { CommandResult, read_file, run_command, write_file }
import ./command { expect_refused, saved_page, seed_of, with_tool }
import ./key
import ./printer
import ./reader
import ./worksheet

test "the worksheet is printed, or saved with --out" with scenarios {
  with_tool(() => {
    printed = run_command("--seed 7")
    expect printed.exit_code == 0 and printed.stderr == ""
    expect printed.stdout.starts_with("<svg ") and printed.stdout.ends_with("</svg>\n")
    expect run_command("--seed 7 -o sheet.svg") == CommandResult {}
    expect read_file("sheet.svg") == printed.stdout
    expect run_command("--seed 8").stdout != printed.stdout
  })
}

test "the footer has what's needed to make a fresh sheet again" with scenarios {
  with_tool(() => {
    fresh = run_command("").stdout
    seed = seed_of(fresh)
    expect fresh.contains(">Seed {seed}, medium, 5 pairs, 3 forgeries<")
    expect run_command("--seed {seed} --level medium --pairs 5 --forgeries 3").stdout == fresh
  })
}

test "--key saves the key of the same sheet, even with a fresh seed" with scenarios {
  with_tool(() => {
    printed = run_command("--key key.svg")
    expect printed.exit_code == 0
    expect run_command("--seed {seed_of(printed.stdout)} -k again.svg") == printed
    expect read_file("key.svg")?.count(`class="mistake"`) == 3
    expect read_file("key.svg") == read_file("again.svg")
  })
}

test "every option reaches both pages, which replace the files that were there" with scenarios {
  with_tool(() => {
    for (level, paper) in [(Level.easy, Paper.letter), (Level.hard, Paper.a4)] {
      write_file("s.svg", "old")
      write_file("k.svg", "old")
      options =
        "--seed 4294967295 --level {level.name} --paper {paper.name} --pairs 4 --forgeries 1"
      expect run_command("{options} -o s.svg -k k.svg") == CommandResult {}

      settings = Settings { pairs: 4, forgeries: 1 }
      made = Sheet(Recipe { seed: 4294967295, level, settings })
      for (name, drawn) in [
        ("s.svg", worksheet.draw(made, paper)),
        ("k.svg", key.draw(made, paper)),
      ] {
        expect read_file(name) == drawn
        expect drawn.contains(">Seed 4294967295, {level.name}, 4 pairs, 1 forgery<")
      }
    }
  })
}

// A sheet may be printed long before its key is wanted. If this fails, the seeds on sheets that are
// already printed now give the wrong answers.
test "a seed gives the sheet and the answers that it always has" with scenarios {
  with_tool(() => {
    printed = run_command("--seed 1826 --level hard --pairs 3 --forgeries 3 -k key.svg")
    halves = reader.pieces_in(printer.print(printed.stdout).shapes)
    expect halves[0].grooves == [(157.0, 180.0), (452.0, 469.0), (497.0, 528.0), (620.0, 655.0)]
    expect halves[0].jagged_edge().map(p => p.y)
      == [0.0, 0.0, 31.0, -45.0, 22.0, -38.0, 5.0, -21.0, 32.0, -31.0, 0.0]
    expect printed.stdout.contains("translate(1465 1708) rotate(340)")

    answers = printer.print(saved_page("key.svg")).shapes
      .filter(shape => reader.group_of(shape, "row") is not none and shape.words.size > 1)
    expect answers.map(shape => shape.words).join("\n") == """
      C + G
      J is a forgery of C
      Notch 3 is 1.9 mm too far left.
      D + E
      B is a forgery of D
      Notch 1 is 1.6 mm too narrow.
      F + H
      A is a forgery of H
      The bend is 1.6 mm too low.
      """
  })
}

test "the sheet has the halves, answer boxes and wording that its counts call for" with scenarios {
  with_tool(() => {
    for (options, halves, words) in [
      ("--pairs 1", 3, "One half is a forgery."),
      ("--pairs 2 --forgeries 0", 4, "start from their square ends"),
      ("--pairs 6 --forgeries 6", 18, "6 halves are forgeries."),
    ] {
      svg = run_command(options).stdout
      expect svg.count(`class="half"`) == halves and svg.count(`class="answer"`) == halves
      expect svg.contains(words)
    }
  })
}

test "a unit is a tenth of a millimetre on either paper" with scenarios {
  with_tool(() => {
    expect run_command("").stdout
      .contains(`width="210.0mm" height="297.0mm" viewBox="0 0 2100 2970"`)
    expect run_command("--paper letter").stdout
      .contains(`width="215.9mm" height="279.4mm" viewBox="0 0 2159 2794"`)
  })
}

test "options that are out of range are refused" with scenarios {
  with_tool(() => {
    expect_refused("--pairs 0", "--pairs")
    expect_refused("--pairs 7", "--pairs")
    expect_refused("--forgeries=-1", "--forgeries")
    expect_refused("--seed=-1", "--seed")
    expect_refused("--level tough", "--level")
    expect_refused("--pairs 2 --forgeries 3", "--forgeries can't be more than --pairs")
  })
}

test "of several wrong options, the first is reported, beginning with the counts" with scenarios {
  with_tool(() => {
    misplaced = "--pack class --level easy -k key.svg -o sheet.svg"
    expect_refused("{misplaced} --example --pairs 1 --forgeries 2", "can't be more than --pairs")
    expect_refused("{misplaced} --example --pairs 1 --forgeries 1", "at least 2 pairs")
    expect_refused("{misplaced} --example --pairs 2 --forgeries 2", "fewer forgeries than pairs")
    expect_refused(misplaced, "--out can't be used with --pack")
    expect_refused("--pack class --level easy -k key.svg", "--key can't be used with --pack")
    expect_refused("--pack class --level easy", "--level can't be used with --pack")
    expect_refused("--easy 1 --example --pairs 1", "at least 2 pairs")
    expect_refused("--easy 1 -o x -k x", "--easy, --medium and --hard need --pack")
  })
}
