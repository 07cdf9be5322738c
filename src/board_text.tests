import ./lab { Lab, appeared, deleted }

test "a board with every kind of trouble" {
  var lab = Lab()
  for name in ["skipped", "lost", "good", "rejected", "bad", "hung"] { lab.receive(name) }
  lab.pass("good", "incoming working sent")
  lab.pass("rejected", "incoming working error")
  lab.see(deleted("incoming/lost"))
  for _ in 0..3 { lab.pass("bad", "incoming working incoming") }
  lab.pass("hung", "incoming working")
  lab.now += 177s
  lab.pass("bad", "incoming error incoming")
  expect render(lab.board_after(1s)) == """
    Delays begin at working.
    STOPPED: working holds 1 file, and none has left for 3m01s.
    RETRY LOOP: 1 file keeps being retried.
    OVERTAKEN: later arrivals have left 1 file behind.

    FOLDER    STATUS    FILES  WAITING  THROUGH  PER MIN  MEDIAN  LONGEST  UNTIMED
    incoming  retrying      2    3m11s        8      2.5    3.0s    2m59s        0
    working   stopped       1    3m00s        5      1.6    1.0s     1.0s        0
    error                   1    3m07s        1      0.3    1.0s     1.0s        0
    sent                                      1      0.3    2.0s     2.0s        0

    In the last 3m11s: 6 files from the source. The latest came 3m11s ago.
    In all 3m11s: 6 entered = 1 finished + 4 present + 1 unaccounted for.

    Retry loops: 1
      bad: age 3m11s, 4 retries
        working 1.0s → incoming 2m59s → error 1.0s → incoming 1.0s so far

    Overtaken: 1
      skipped: age 3m11s, overtaken by 5
        incoming 3m11s so far

    Failed: 1
      rejected: age 3m11s
        incoming 3.0s → working 1.0s → error 3m07s so far

    Unaccounted for: 1
      lost: age 3m11s
        incoming 4.0s → missing 3m07s so far

    """
}

test "a quiet source is the only finding when nothing comes" {
  var lab = Lab()
  expect render(lab.board_after(0s)).starts_with("No stage is delayed.\n\n")
  expect render(lab.board_after(2h))
    .starts_with("QUIET SOURCE: no new file has come for 2h00m.\n\n")
}

test "each kind of delay has its own words" {
  var lab = Lab()
  for name in ["a", "b"] { lab.receive(name) }
  expect render(lab.board_after(30s))
    .contains("\nSLOW: incoming holds 2 files, and the first has waited 30.0s.\n")
  expect render(lab.board_after(90s))
    .contains("\nSTOPPED: incoming holds 2 files, and none has left since the watch began.\n")

  for _ in 0..20 { lab.pass("a", "incoming error incoming", wait: 5s) }
  expect render(lab.board_after(1s))
    .contains("\nBLOCKED: incoming holds 2 files, and only those in a retry loop leave it.\n")
}

test "steps that weren't seen are printed without timings" {
  var lab = Lab()
  lab.see(appeared("working/a"))
  lab.see(:notices_lost)
  lab.pass("a", "working error")
  text = render(lab.board_after(1s))
  expect text.contains("  a: age ≥2.0s\n    working (untimed) → error 1.0s so far\n")
  expect text.lines().first_where(line => line.starts_with("working")) is some(row)
    and row.words().list().join(" ") == "working idle 0 - 1 30.0 - - 1"
}

test "a file's name can't forge a line or clear the screen" {
  var lab = Lab()
  name = "a\nSTOPPED\u{1b}[2J"
  lab.receive(name)
  lab.pass(name, "incoming error")
  expect not render(lab.board_after(1s)).contains(each("\nSTOPPED", "\u{1b}"))
}

expect duration(59_999ms) == "59.9s" and duration(3599s) == "59m59s" and duration(49h) == "49h00m"
