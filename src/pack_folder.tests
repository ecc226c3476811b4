// Runs the command, to check which folders a pack goes into, and what a failure leaves there.
import server/scenarios {
  check_concurrent, main_host, read_file, remove_file, run_command, write_file,
}
import ./command { expect_listed, expect_no_folder, expect_refused, names_in, with_tool }

test "a pack goes only into a new or empty folder" with scenarios {
  with_tool(() => {
    write_file("used/.hidden", "")
    write_file("file", "kept")
    expect run_command("--pack class --easy 2").exit_code == 0
    for name in ["class", "used", "file"] {
      expect_refused("--pack {name} --hard 1 --seed 7", "empty")
    }

    remove_file("used/.hidden")
    expect run_command("--pack used --hard 1").exit_code == 0
  })
}

test "a file isn't replaced by a pack's folder" with scenarios {
  with_tool(() => {
    write_file("class", "a file, not a folder")
    expect_refused("--pack class --easy 1 --seed 1", "empty")
  })
}

test "a folder that isn't empty is refused with the first name in it" with scenarios {
  with_tool(() => {
    hidden = ".sheet-04.svg.82ca271300f68863.saving~"
    write_file("stopped/{hidden}", "<svg")
    expect_refused("--pack stopped --easy 2 --seed 1", hidden)

    for name in ["notes.txt", "Rota.txt", "old/x.txt"] { write_file("class/{name}", "a") }
    expect_refused("--pack class --easy 2 --seed 1", "Rota.txt")
  })
}

test "a pack's folder isn't made if its parent is missing" with scenarios {
  with_tool(() => {
    expect_no_folder("--pack missing/class --easy 1", "missing/class")
  })
}

test "runs that are refused or fail leave their folder empty, and fit for a pack" with scenarios {
  with_tool(() => {
    // The simulated machine starts with this folder.
    main_host().edit_disk(disk => { _ = disk.folders.swap_remove("data") })

    expect_refused("--pairs 2 --forgeries 3 --out sheet.svg --key key.svg", "--forgeries")
    expect_refused("--pack class --easy 3 --key key.svg", "--key")
    expect_refused("--pack class --easy 0 --seed 1", "at least one")
    expect_refused("--pack class --easy 50 --hard 50 --seed 1", "at most 99")
    expect_no_folder("--pack missing/class --easy 1 --seed 1", "missing/class")
    expect_no_folder("--seed 1 --out sheet.svg --key missing/key.svg", "missing/key.svg")
    expect_listed(
      ".",
      "--medium 2 --hard 1 --pairs 3 --seed 77 --example",
      """
        Sheet 1, medium, seed 77: A+F C+G D+H; forged: B E
        Sheet 2, medium, seed 78: B+D C+F E+G; forged: A H
        Sheet 3, hard, seed 79: B+C D+E F+G; forged: A H
        """,
    )
  })
}

test "wherever the disk fails, no list is printed or saved for part of a pack" with scenarios {
  with_tool(() => {
    options = "--easy 1 --hard 1 --pairs 1 --seed 10"
    before = main_host().edit_disk(disk => disk.changes_tried)
    expect run_command("--pack whole {options}").exit_code == 0
    changes = main_host().edit_disk(disk => disk.changes_tried) - before
    for change in 0..changes {
      main_host().edit_disk(disk => { disk.failing_changes = [change] })
      failed = run_command("--pack try{change} {options}")
      expect failed.exit_code == 1 and failed.stdout == "" and failed.stderr != ""

      names = names_in("try{change}")
      for name in names {
        expect read_file("try{change}/{name}") == read_file("whole/{name}")
        expect names.has(name.replace("sheet", "key"))
      }

      expect names == names_in("whole") or not names.has("answers.txt")
    }
  })
}

test "of two packs that are made in one folder at once, one is refused" with scenarios {
  with_tool(() => {
    check_concurrent(
      "--pack class --easy 1 --pairs 1 --seed 1",
      "--pack class --hard 2 --pairs 1 --seed 5",
    )
  })
}
