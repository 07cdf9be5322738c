// Saving the books, and refusing a file that doesn't fit.
import json
import server/scenarios { main_host, run_command, wait }
import ./lab_command {
  delete, keeping_books, lab_folders, last_board, restart, start_watching, step, stop, with_lab,
  write,
}

fn saved_books() -> List<u8>? { scenarios.read_file_bytes("keep/books") }

test "a killed watcher resumes from its last save" with scenarios {
  with_lab(() => {
    process = start_watching("{keeping_books} --save-every 500ms")
    write("lab/incoming/a.hl7")
    delete("lab/incoming/a.hl7")
    wait(1s)
    process.signal(:kill)
    expect restart().contains("1 entered = 0 finished + 0 present + 1 unaccounted for.\nResumed")
  })
}

test "the books are saved at the start, every 10s, and when the reader goes away" with scenarios {
  with_lab(() => {
    process = start_watching(keeping_books, every: 1s)
    first = saved_books()
    wait(9s)
    expect first is not none and saved_books() == first
    wait(2s)
    expect saved_books() != first

    write("lab/incoming/a.hl7")
    delete("lab/incoming/a.hl7")
    process.close_output()
    expect process.wait_for_exit(2s) == 141 and restart().contains("1 unaccounted")
  })
}

fn expect_refused(arguments: Str, code: Int, reason: Str) {
  before = saved_books()
  result = run_command("{arguments} --for 1s")
  expect result.exit_code == code and result.stdout == "" and result.stderr.contains(reason)
  expect saved_books() == before
}

test "books that don't fit, are spoiled or are in use are refused, and left alone" with scenarios {
  with_lab(() => {
    same = "{lab_folders} --state keep/books"
    process = start_watching(keeping_books)
    expect_refused(same, 1, "in use by another watcher")
    _ = stop(process)

    swapped = "lab/working lab/incoming --done lab/sent --error lab/error --state keep/books"
    expect_refused(swapped, 1, "another order of stages")
    expect_refused("{same} {each("--ignore *.ack", "--stem %.hl7")}", 1, "other --stem or --ignore")
    expect_refused("{lab_folders} --state nowhere/books", 1, "no such file or folder")
    expect_refused("{lab_folders} --state keep", 1, `"keep": it's a folder`)

    step(() => file_details.make_symlink("lab", "alias"))
    respelled = "./lab/incoming/ alias/working --done lab/error/../sent --error lab//error"
    expect run_command("{respelled} --state keep/books --stall-after 5s --for 1s").stdout
      .contains("Resumed")

    whole = saved_books() else panic("they were saved")
    scenarios.write_file("keep/books", whole[..whole.size / 2])
    expect_refused(same, 1, "cut short")
    for other in ["", "Some notes that are longer than the heading"] {
      scenarios.write_file("keep/books", other)
      expect_refused(same, 1, "isn't a file of saved books")
    }
  })
}

test "a first save that fails ends the run before any board" with scenarios {
  with_lab(() => {
    _ = stop(start_watching(keeping_books))
    main_host().edit_disk(disk => { disk.free_bytes = 0 })
    expect_refused("{lab_folders} --state keep/books", 1, "can't save")
  })
}

test "nothing is written without --state, or if that's in a watched folder" with scenarios {
  with_lab(() => {
    step(() => file_details.make_symlink("lab/sent", "alias"))
    step(() => file_details.make_symlink("lab/sent/books", "inward"))
    step(() => file_details.make_symlink("../../keep/books", "lab/sent/outward"))
    before = main_host().edit_disk(disk => disk.files.keys())
    for path in ["lab/sent/books", "lab/error/a/b", "alias/books", "inward", "lab/sent/outward"] {
      expect_refused("{lab_folders} --state {path}", 2, "in a watched folder")
    }

    expect_refused("{lab_folders} --save-every 10s", 2, "--save-every needs --state")
    expect_refused("{lab_folders} --state keep/books --save-every 0s", 2, "--save-every")
    board = run_command("{lab_folders} --json --for 1s").stdout
    expect board.contains(`"gap":null`) and board.contains(`"save_error":null`)
    expect main_host().edit_disk(disk => disk.files.keys()) == before
  })
}

test "the watch goes on while saves fail, and says so first" with scenarios {
  with_lab(() => {
    process = start_watching("{keeping_books} --save-every 500ms", every: 200ms)
    delete("keep")
    write("lab/incoming/a.hl7")
    wait(1s)
    board = last_board(process.stdout())
    expect board.starts_with("CAN'T SAVE: ") and board.contains(" 1 entered")

    step(() => io.make_folders("keep"))
    wait(1s)
    expect not last_board(process.stdout()).contains("CAN'T SAVE")
    expect run_command("{lab_folders} --state keep/books --for 1s").stderr.contains("in use")
    _ = stop(process)
    expect restart().contains("1 entered = 0 finished + 1 present + 0 unaccounted for.\nResumed")
  })
}

test "a final save that fails ends with a board and 1, and never goes to a watched folder"
    with scenarios {
  with_lab(() => {
    process = start_watching("{keeping_books} --json")
    delete("keep")
    step(() => file_details.make_symlink("lab/sent", "keep"))
    process.signal(:int)
    expect process.wait_for_exit(5s) == 1
    expect json.parse(process.stdout()).at("save_error").text().contains("in a watched folder")
    step(() => { expect io.list_names("lab/sent") == ["yesterday.hl7"] })
  })
}

test "a hangup saves the books and prints the last board" with scenarios {
  with_lab(() => {
    process = start_watching(keeping_books)
    write("lab/incoming/a.hl7")
    delete("lab/incoming/a.hl7")
    process.signal(:hup)
    expect process.wait_for_exit(5s) == 0
    for board in [process.stdout(), restart()] {
      expect board.contains("1 entered = 0 finished + 0 present + 1 unaccounted for.")
    }
  })
}
