// The command line, and what the program prints.
import server/scenarios { CommandResult, run_command, start_command, wait }
import ./lab_command {
  briskly, cells, delete, lab_folders, last_board, move, pass, receive, start_watching, step, stop,
  with_lab, write,
}

test "a stopped stage is found, and a signal prints the last board" with scenarios {
  with_lab(() => {
    process = start_watching()
    for name in ["a", "b"] {
      receive("{name}.hl7")
      move("incoming/{name}.hl7", "working/{name}.wrk")
    }

    move("working/a.wrk", "sent/a.sent")
    wait(3m)
    board = stop(process)
    expect board.contains("Delays begin at working.\nSTOPPED: working holds 1 file")
    expect board.contains("2 entered = 1 finished + 1 present + 0 unaccounted for.")
  })
}

test "several workers at once lose no file, even during surveys" with scenarios {
  with_lab(() => {
    process = start_watching("--rescan 20ms")
    _ = tasks.map(["a", "b", "c"], worker => {
      for number in 0..5 {
        name = "{worker}{number}"
        receive("{name}.hl7")
        move("incoming/{name}.hl7", "working/{worker}.busy")
        move("working/{worker}.busy", "sent/{name}.sent")
      }
    })

    expect stop(process).contains("15 entered = 15 finished + 0 present + 0 unaccounted for.")
  })
}

test "a board is printed at each interval, and at the time limit" with scenarios {
  with_lab(() => {
    result = run_command("{lab_folders} --for 5s --quiet-after 3s")
    expect result.exit_code == 0 and not result.stdout.contains("\u{1b}")
    expect result.stdout.count("No stage is delayed.") == 1
    expect result.stdout.count("QUIET SOURCE") == 2
  })
}

test "on a terminal, each board replaces the one before, and only the last may scroll"
    with scenarios {
  with_lab(() => {
    process = start_command("{lab_folders} --for 3s", has_terminal: true)
    process.resize(80, 8)
    expect process.wait_for_exit(5s) == 0
    expect process.terminal_output().count("\u{1b}[H\u{1b}[J") == 2
    expect process.terminal_output().count(each("shows the whole board", "0 entered")) == 1
  })
}

// The rows that the first board takes on a terminal, with the one that the cursor is left on.
fn rows_of_first_board(columns: Int, rows: Int) -> Int {
  process = start_command("{lab_folders} --for 3s", has_terminal: true)
  process.resize(columns, rows)
  expect process.wait_for_exit(5s) == 0
  board = process.terminal_output().split_text(clear_screen).get(1) else panic("it drew a board")
  expect rows < 5 or board.contains("No stage is delayed.")
  board.lines().sum(line => max(line.char_count().ceil_div(columns), 1)) + 1
}

test "lines that wrap don't push the findings off a terminal" with scenarios {
  with_lab(() => { expect rows_of_first_board(columns: 60, rows: 14) <= 14 })
}

type Columns = Int where 30 <= it <= 100
type Rows = Int where 4 <= it <= 30

test "a board fits a terminal of any size" (columns: Columns, rows: Rows) with scenarios {
  with_lab(() => { expect rows_of_first_board(columns, rows) <= rows })
}

test "a wrong command line or a missing folder is refused" with scenarios {
  with_lab(() => {
    for wrong in ["--every 0s", "--retries 0", "--window 25h", "--stem abc"] {
      expect run_command("{lab_folders} {wrong}").exit_code == 2
    }

    expect run_command("--done lab/sent").exit_code == 2
    expect run_command("lab/sent/ --done lab/sent").stderr.contains("named twice")
    expect run_command("lab/sent/yesterday.hl7 --done lab/sent").exit_code == 1
    expect run_command("nowhere --done lab/sent")
      == CommandResult { exit_code: 1, stderr: "stuck: \"nowhere\": no such file or folder\n" }
  })
}

test "a reader that goes away ends the watch with 141" with scenarios {
  with_lab(() => {
    process = start_command(lab_folders)
    process.close_output()
    expect process.wait_for_exit(1m) == 141
  })
}

test "a folder that goes away is reported, and watched again when it's back" with scenarios {
  with_lab(() => {
    process = start_watching("--quiet-after 5s", every: 10s)
    receive("a.hl7")
    wait(1s)
    move("incoming", "away")
    wait(10s)
    board = process.stdout()
    expect board.contains("CAN'T WATCH incoming: no such file or folder.")
    expect board.contains("0 present + 1 unaccounted") and not board.contains("QUIET")

    move("away", "incoming")
    wait(2s)
    move("incoming/a.hl7", "sent/z")
    expect stop(process).contains("1 entered = 1 finished + 0 present + 0 unaccounted for.")
  })
}

test "in JSON, a time that wasn't measured is null" with scenarios {
  with_lab(() => {
    receive("early.hl7")
    process = start_watching("--json")
    move("incoming/early.hl7", "working/early.wrk")
    wait(10s)
    move("working/early.wrk", "error/early.err")
    board = json.parse(stop(process))
    expect board.at("stages").item(0).at("flow").json()
      == `{"count":1,"untimed":1,"median":null,"longest":null}`
    expect board.at("stages").item(1).at("flow").at("median").float().round() == 10.0
    expect board.at("stages").item(1).at("status").text() == "idle"
    expect not board.at("failed").at("files").item(0).at("age").at("is_exact").bool()
  })
}

test "a loop that's over leaves the board, as text and as JSON" with scenarios {
  (format, during, after) = each(
    ("", "RETRY LOOP: 1 file", "Delays begin at working."),
    ("--json", `"retry_loops":{"count":1`, `"delays_begin_at":"working"`),
  )
  with_lab(() => {
    process = start_watching("--slow-after 1s --stall-after 2s {format}", every: 2s)
    receive("bad.hl7")
    for _ in 0..3 {
      move("incoming/bad.hl7", "working/bad.hl7")
      move("working/bad.hl7", "incoming/bad.hl7")
    }

    move("incoming/bad.hl7", "working/bad.hl7")
    wait(2s)
    first = process.stdout()
    expect first.contains(during) and not first.contains(after)

    wait(10s)
    boards = stop(process)
    expect boards.count(during) == 1 and boards.contains(after)
  })
}

test "an unclear stage is in the table and in JSON, with no headline of its own" with scenarios {
  (format, status, findings) = each(
    ("", "working   unclear", "==\nOVERTAKEN: later arrivals have left 1 file behind.\n\n"),
    ("--json", `"folder":"working","status":"unclear"`, `"delays_begin_at":null`),
  )
  with_lab(() => {
    process = start_watching("--slow-after 1s --stall-after 2s {format}")
    for name in ["a", "b"] {
      receive(name)
      move("incoming/{name}", "working/{name}")
    }

    move("working/b", "sent/b")
    wait(2.5s)
    board = stop(process)
    expect board.contains(status) and board.contains(findings)
  })
}

test "stages with one last name go by their paths, and the error folder is optional"
    with scenarios {
  with_lab(() => {
    folders: List<Path> = ["a/in", "b/in", "c/sent"]
    for folder in folders { step(() => io.make_folders(folder)) }
    write("b/in/m.hl7")
    command = "a/in b/in --done c/sent {briskly} --for 2500ms --every 1h"
    board = run_command(command).stdout
    expect board.contains("Delays begin at b/in.")
    rows = board.split_text("\n\n").get(1)?.lines() else panic("it has a table")
    expect rows.map(row => row.words().list()[..2].join(" "))
      == ["FOLDER STATUS", "a/in idle", "b/in stopped", "sent 0"]
    expect run_command("{command} --json").stdout.contains(`"error":null`)
  })
}

test "--list limits the files that are named, and not their count" with scenarios {
  (limit, listed) = each<(Int, List<Str>)>((2, ["  c.hl7", "  b.hl7", "  and 1 more"]), (0, []))
  with_lab(() => {
    process = start_watching("{briskly} --list {limit}", every: 200ms)
    for name in ["a.hl7", "b.hl7", "c.hl7"] {
      write("lab/incoming/{name}")
      delete("lab/incoming/{name}")
    }

    board = last_board(stop(process)).trim_end()
    (_, some(list)) = board.cut_text("\nUnaccounted for: 3") else panic("it has that heading")
    headlines = list.lines().filter(line => not line.is_empty() and not line.starts_with("    "))
    expect headlines.map(line => line.cut(':').0) == listed
  })
}

test "a file in a subfolder of the done folder is unaccounted for until it comes out"
    with scenarios {
  with_lab(() => {
    step(() => io.make_folders("lab/sent/old"))
    process = start_watching(briskly, every: 200ms)
    write("lab/incoming/a.hl7")
    pass("a.hl7", "incoming sent/old")
    wait(300ms)
    expect last_board(process.stdout()).contains("1 entered = 0 finished + 0 present + 1 unacc")
    move("sent/old/a.hl7", "sent/z.out")
    expect last_board(stop(process)).contains("1 entered = 1 finished + 0 present + 0 unacc")
  })
}

test "--window limits the flows and the source's count, and not the totals" with scenarios {
  with_lab(() => {
    process = start_watching("{briskly} --window 1s", every: 200ms)
    for name in ["a.hl7", "b.hl7"] {
      write("lab/incoming/{name}")
      pass(name, "incoming sent")
      if name == "a.hl7" { wait(1.5s) }
    }

    board = last_board(stop(process))
    for folder in ["incoming", "sent"] { expect cells(board, folder) is [.., "1", "60.0", _, _, _] }
    expect board.contains("In the last 1.0s: 1 file from the source.")
    expect board.contains("2 entered = 2 finished + 0 present + 0 unaccounted for.")
  })
}
