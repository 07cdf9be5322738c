#!/usr/bin/env python3
"""Tries the built program, $PROGRAM, on what only a real kernel does."""
import ctypes
import json
import os
import shutil
import signal
import subprocess
import threading
import time

IN_OPEN = 0x20

with open("/proc/sys/fs/inotify/max_queued_events") as setting:
    QUEUE_SIZE = int(setting.read())


class Watch:
    """The program, watching the folders in the current one."""

    def __init__(self, *options):
        command = "incoming working --done sent --error error --json --every 100ms --for 2m"
        self.process = subprocess.Popen(
            [os.environ["PROGRAM"], *command.split(), *options], stdout=subprocess.PIPE
        )
        self.boards = []
        self.reader = threading.Thread(target=self.read_boards)
        self.reader.start()

    def read_boards(self):
        for line in self.process.stdout:
            self.boards.append(json.loads(line))

    def until(self, condition):
        deadline = time.monotonic() + 30
        while time.monotonic() < deadline:
            for board in self.boards[-1:]:
                if condition(board):
                    return board
            time.sleep(0.02)
        raise AssertionError(f"the last board was {self.boards[-1:]}")

    def until_totals(self, finished, present, unaccounted):
        fates = {"finished": finished, "present": present, "unaccounted": unaccounted}
        return self.until(lambda board: board["totals"] == {"entered": sum(fates.values()), **fates})

    def suspend(self):
        self.process.send_signal(signal.SIGSTOP)
        os.waitpid(self.process.pid, os.WUNTRACED)

    def resume(self):
        self.process.send_signal(signal.SIGCONT)

    def __enter__(self):
        self.until(lambda board: True)
        return self

    def __exit__(self, *_):
        self.resume()
        self.process.terminate()
        self.reader.join()
        assert self.process.wait() == 0


def write(path):
    with open(path, "w") as file:
        file.write("MSH")


def send_through(name):
    write(f"incoming/{name}.hl7")
    os.rename(f"incoming/{name}.hl7", f"working/{name}.wrk")
    os.rename(f"working/{name}.wrk", f"sent/{name}.sent")


def no_message_is_opened():
    name = os.fsdecode(b"not \xff text\n.hl7")
    write(f"incoming/{name}")
    libc = ctypes.CDLL(None)
    with open(libc.inotify_init1(os.O_NONBLOCK), "rb", buffering=0) as opens:
        assert libc.inotify_add_watch(opens.fileno(), os.fsencode(f"incoming/{name}"), IN_OPEN) > 0
        with Watch("--rescan", "50ms") as watch:
            watch.until_totals(0, 1, 0)
            os.rename(f"incoming/{name}", "sent/a")
            watch.until_totals(1, 0, 0)
        assert opens.read(4096) is None
        open("sent/a").close()
        assert opens.read(4096) is not None


def stage_waits(board):
    return [row["longest_wait"]["seconds"] for row in board["stages"]]


def a_wait_counts_from_the_move_before_the_start():
    began = time.time()
    for name in "ab":
        write(f"incoming/{name}")
        os.utime(f"incoming/{name}", (0, 0))
    time.sleep(1)
    os.rename("incoming/b", "working/b")
    with Watch("--slow-after", "1s") as watch:
        board = watch.boards[0]
    old, moved = stage_waits(board)
    assert 1 < old < time.time() - began + 0.05 and moved < old - 0.95, board
    assert board["stages"][0]["status"] == "slow", board


def moves_during_a_suspension_are_untimed():
    with Watch() as watch:
        watch.suspend()
        send_through("a")
        time.sleep(1)
        watch.resume()
        board = watch.until_totals(1, 0, 0)
    for row in board["stages"] + [board["done"]]:
        assert row["flow"] == {"count": 1, "untimed": 1, "median": None, "longest": None}, row


def an_overflow_loses_no_file():
    count = QUEUE_SIZE // 5
    with Watch() as watch:
        write("incoming/lost.hl7")
        watch.suspend()
        for number in range(count):
            send_through(number)
        os.remove("incoming/lost.hl7")
        watch.resume()
        assert watch.until_totals(count, 0, 1)["overflows"] == 1


def bounce_through_overflows(here, there):
    """Renames one file back and forth at full speed, while the kernel's queue overflows 5 times."""
    renames = 0
    is_over = threading.Event()

    def bounce():
        nonlocal renames
        while not is_over.is_set():
            os.rename(here, there)
            os.rename(there, here)
            renames += 2

    with Watch() as watch:
        write(here)
        entered_by = watch.until_totals(0, 1, 0)["watched_for"]
        bouncer = threading.Thread(target=bounce, daemon=True)
        bouncer.start()
        for overflows in range(1, 6):
            watch.suspend()
            enough = renames + QUEUE_SIZE // 2 + 10
            while renames < enough and bouncer.is_alive():
                time.sleep(0.02)
            watch.resume()
            resumed_by = watch.until(lambda board: board["overflows"] >= overflows)["watched_for"]
            watch.until(lambda board: board["watched_for"] > resumed_by + 0.2)
            watch.until_totals(0, 1, 0)
        is_over.set()
        bouncer.join()

    board = watch.boards[-1]
    assert board["totals"] == {"entered": 1, "finished": 0, "present": 1, "unaccounted": 0}, board
    [file] = board["retry_loops"]["files"]
    assert file["age"]["seconds"] >= board["watched_for"] - entered_by - 0.002, board


def overflows_reset_no_age():
    bounce_through_overflows("incoming/a.hl7", "working/a.hl7")


def overflows_reset_no_age_when_the_stem_changes():
    bounce_through_overflows("incoming/a.hl7", "working/job7")


def links_are_followed_at_full_speed():
    with Watch() as watch:
        for number in range(200):
            write(f"incoming/{number}.hl7")
        watch.until_totals(0, 200, 0)
        for number in range(200):
            os.link(f"incoming/{number}.hl7", f"working/job{number}")
            os.remove(f"incoming/{number}.hl7")
            os.rename(f"working/job{number}", f"sent/out{number}")
            time.sleep(0.002)
        watch.until_totals(200, 0, 0)


def look_alikes_are_told_apart():
    write("original")
    with Watch() as watch:
        for number in range(10):
            subprocess.run(["cp", "-p", "original", f"incoming/m{number}.hl7"], check=True)
            shown = len(watch.boards)
            watch.until(lambda _: len(watch.boards) > shown + 1)
            os.rename(f"incoming/m{number}.hl7", "out")
            if number < 9:
                os.remove("out")
        watch.until_totals(0, 0, 10)
        os.link("out", "sent/x.out")
        watch.until_totals(1, 0, 9)


def a_replaced_folder_is_watched():
    with Watch() as watch:
        os.rmdir("working")
        watch.until(lambda board: board["unwatched"])
        os.rename("sent", "sent.old")
        os.mkdir("sent")
        os.mkdir("working")
        watch.until(lambda board: not board["unwatched"])
        send_through("a")
        watch.until_totals(1, 0, 0)


def old_files_are_not_new_when_their_folder_is_back():
    for number in range(50):
        write(f"sent/old{number}")
    with Watch("--rescan", "300ms") as watch:
        send_through("a")
        watch.until_totals(1, 0, 0)
        os.rename("sent", "away")
        os.mkdir("sent")
        send_through("b")
        watch.until_totals(2, 0, 0)
        write("away/c")
        os.rename("sent", "stand_in")
        os.rename("away", "sent")
        watch.until_totals(3, 0, 0)

    board = watch.boards[-1]
    assert board["totals"]["entered"] == board["done"]["flow"]["count"] == 3, board


def busy_workers_are_counted_exactly():
    def work(worker):
        for number in range(5000):
            send_through(f"{worker}{number}")

    with Watch("--rescan", "100ms") as watch:
        workers = [threading.Thread(target=work, args=[name]) for name in "abcd"]
        for worker in workers:
            worker.start()
        for worker in workers:
            worker.join()
        watch.until_totals(20_000, 0, 0)


def refusal(*options):
    command = "incoming working --done sent --error error --for 100ms".split()
    result = subprocess.run(
        [os.environ["PROGRAM"], *command, *options], capture_output=True, text=True, timeout=30
    )
    assert result.stdout == "", result
    return result.returncode, result.stderr


def the_books_are_private_and_have_one_watcher():
    write(os.fsdecode(b"incoming/not \xff text"))
    os.symlink("books", "link")
    with Watch("--state", "link", "--save-every", "1ms"):
        for name in ["books", "link", os.path.abspath("books")] * 10:
            code, reason = refusal("--state", name)
            assert code == 1 and "in use" in reason, reason
    assert os.path.islink("link") and os.stat("books").st_mode & 0o777 == 0o600

    with Watch("--state", "books") as watch:
        assert watch.until_totals(0, 1, 0)["gap"] is not None

    os.mkfifo("pipe")
    assert refusal("--state", "pipe")[0] == 1
    os.symlink("sent/books", "inward")
    assert refusal("--state", "inward")[0] == 2 and os.listdir("sent") == []


def restored_folders_are_the_same_folders():
    write("sent/old")
    with Watch("--state", "books") as watch:
        send_through("a")
        write("incoming/b.hl7")
        watch.until_totals(1, 1, 0)
    before = watch.boards[-1]
    for folder in ["incoming", "sent"]:
        shutil.copytree(folder, f"{folder}.new", copy_function=shutil.copy)
        shutil.rmtree(folder)
        os.symlink(f"{folder}.new", folder)

    with Watch("--state", "books") as watch:
        after = watch.boards[0]
    assert after["totals"] == before["totals"], after
    waits = [board["stages"][0]["longest_wait"]["seconds"] for board in [before, after]]
    assert waits[1] > max(waits[0], after["gap"]), waits


def a_trip_in_the_gap_shortens_a_wait_but_new_permissions_do_not():
    with Watch("--state", "books") as watch:
        write("incoming/a")
        write("working/b")
        watch.until_totals(0, 2, 0)
    os.rename("working/b", "error/b")
    time.sleep(1)
    os.rename("error/b", "working/b")
    os.chmod("incoming/a", 0o600)
    time.sleep(0.1)
    with Watch("--state", "books") as watch:
        board = watch.boards[0]
    kept, shortened = stage_waits(board)
    assert kept > board["gap"] and 0.1 < shortened < kept - 0.95, board


def a_kill_at_any_moment_leaves_whole_books():
    for lost in range(20):
        watch = Watch("--state", "books", "--save-every", "1ms", "--every", "10ms")
        try:
            watch.until(lambda board: True)
            assert watch.boards[0]["totals"]["unaccounted"] == lost, watch.boards[0]
            write(f"incoming/{lost}.hl7")
            os.remove(f"incoming/{lost}.hl7")
            watch.until_totals(0, 0, lost + 1)
            shown = len(watch.boards)
            watch.until(lambda _: len(watch.boards) > shown + 1)
            time.sleep(lost / 1000)
        finally:
            watch.process.kill()
            watch.process.wait()


def saving_100_000_files_leaves_steps_timed():
    for number in range(100_000):
        os.mknod(f"error/failed{number}.hl7")
    with Watch("--state", "books", "--save-every", "100ms", "--every", "1s") as watch:
        for number in range(100):
            send_through(number)
            time.sleep(0.03)
        flow = watch.until_totals(100, 100_000, 0)["done"]["flow"]
    assert (flow["count"], flow["untimed"]) == (100, 0), flow

    with Watch("--state", "books") as watch:
        assert watch.boards[0]["totals"]["entered"] == 100_100, watch.boards[0]


for test in [
    no_message_is_opened,
    a_wait_counts_from_the_move_before_the_start,
    moves_during_a_suspension_are_untimed,
    an_overflow_loses_no_file,
    overflows_reset_no_age,
    overflows_reset_no_age_when_the_stem_changes,
    links_are_followed_at_full_speed,
    look_alikes_are_told_apart,
    a_replaced_folder_is_watched,
    old_files_are_not_new_when_their_folder_is_back,
    busy_workers_are_counted_exactly,
    the_books_are_private_and_have_one_watcher,
    restored_folders_are_the_same_folders,
    a_trip_in_the_gap_shortens_a_wait_but_new_permissions_do_not,
    a_kill_at_any_moment_leaves_whole_books,
    saving_100_000_files_leaves_steps_timed,
]:
    for folder in ["incoming", "working", "sent", "error"]:
        os.makedirs(f"{test.__name__}/{folder}")
    os.chdir(test.__name__)
    test()
    os.chdir("..")
