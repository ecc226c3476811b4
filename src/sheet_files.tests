// Runs the command, to check how a single sheet's saving fails or is refused.
import server/scenarios {
  CommandResult, check_concurrent, main_host, read_file, run_command, write_file,
}
import ./command { expect_no_folder, expect_refused, refusal_of, with_tool }

test "a file that can't be saved is reported" with scenarios {
  with_tool(() => {
    expect_no_folder("-o missing/sheet.svg", "missing/sheet.svg")
  })
}

test "no worksheet is made if its key can't be saved" with scenarios {
  with_tool(() => {
    expect_no_folder("-o sheet.svg -k missing/key.svg", "missing/key.svg")
  })
}

test "the key stays if its worksheet can't be saved" with scenarios {
  with_tool(() => {
    expect run_command("-o missing/sheet.svg -k key.svg").exit_code == 1
    expect read_file("key.svg")?.contains(": the key<") == true
  })
}

test "one file can't be both the worksheet and the key" with scenarios {
  with_tool(() => {
    message = "split-sticks: --out and --key are the same file (see --help)\n"
    write_file("old.svg", "kept")
    expect refusal_of("-o old.svg -k ./old.svg") == message
    expect refusal_of("--seed 1 --out x.svg --key x.svg") == message
    expect refusal_of("--seed 1 --out x.svg --key ./x.svg") == message
  })
}

test "names that differ in case are one file just if the disk ignores case" with scenarios {
  with_tool(() => {
    expect run_command("-o A.svg -k a.svg") == CommandResult {}
    main_host().edit_disk(disk => { disk.ignores_case = true })
    expect_refused("-o B.svg -k b.svg", "same")
  })
}

test "two runs at once that give both pages one new file are both refused" with scenarios {
  with_tool(() => {
    check_concurrent("--seed 1 --pairs 1 -o x -k x", "--seed 2 --pairs 1 -o x -k ./x")
  })
}
