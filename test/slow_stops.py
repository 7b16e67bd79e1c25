#!/usr/bin/env python3
"""Rules 2 and 7, while a script is slow to pause for its SIGTERM."""
import os
import sys
import time
import unittest

from harness import ASK_RESTART, PROMPTS, Case, is_running, run

MAPPER = run(sys.executable, """
import mmap, os, time
with open('pid', 'w') as file: file.write(str(os.getpid()))
while not os.path.exists('go'): time.sleep(0.01)
memory = mmap.mmap(-1, 2 << 30, mmap.MAP_SHARED | mmap.MAP_POPULATE)
time.sleep(100)
""")

# Until its named pipe is opened, this stays in vfork, where it takes no signal but SIGKILL. That's
# like mapping gigabytes of memory, but lasts as long on any machine.
STUCK = run(sys.executable, """
import os
fifo = f'{os.getpid()}.fifo'
os.mkfifo(fifo)
os.posix_spawn('/bin/true', ['true'], {}, file_actions=[(os.POSIX_SPAWN_OPEN, 9, fifo, 0, 0)])
""")


class SlowStops(Case):
    def stuck_pids(self):
        pids = [name.split(".")[0] for name in os.listdir() if name.endswith(".fifo")]
        return [pid for pid in pids if self.read(f"/proc/{pid}/task/{pid}/children")]

    def check_b_carries_on(self, names):
        scripts = {name: f"trap ': > {name}.cleaned > $!.fifo; exit' TERM; {STUCK} & wait"
                   for name in names}
        self.start({**scripts, "b": ASK_RESTART + "head -c 1000000 /dev/zero; : > done"}, PROMPTS)
        self.expect_listing(1, "Restart?")
        self.until(lambda: len(self.stuck_pids()) == len(names))
        pids = self.stuck_pids()
        began = time.monotonic()
        self.type("".join(f"stop {name}\n" for name in names) + "1: y")

        # It has been answered, and many pipefuls read, while the others are still waited for.
        self.until(lambda: os.path.exists("done"))
        self.assertFalse(any(os.path.exists(f"{name}.cleaned") for name in names))
        self.assertLess(time.monotonic() - began, 1.5)

        self.expect_exit(1)
        self.assertLess(time.monotonic() - began, 10)
        for name in names:
            self.assertIn(f"\n{name} was stopped\n", self.output)
            self.assertTrue(os.path.exists(f"{name}.cleaned"))
        self.assertFalse(any(map(is_running, pids)))

    def test_another_script_is_answered_and_read_meanwhile(self):
        self.check_b_carries_on(["a"])

    def test_ten_slow_scripts_are_waited_for_together(self):
        self.check_b_carries_on([f"a{n}" for n in range(10)])

    def test_a_script_gets_no_answer_that_its_cleanup_could_read(self):
        self.start({"a": f"trap 'read -r a; : > got' TERM; {STUCK} & wait"},
                   options=["--grace", "1s"])
        self.until(self.stuck_pids)
        self.type("stop a\nqueue a\nlist")
        self.expect(r"^\[1\] a ")
        self.type("1: y")
        self.expect("^Not sent, no longer on that question: a$")
        self.expect_exit(1)
        self.assertFalse(os.path.exists("got"))

    def test_an_answer_does_not_wait_for_memory_to_be_mapped(self):
        # It notes how much of that memory is filled in when it gets its answer.
        self.start({"a": MAPPER, "b": ASK_RESTART + "cat /proc/$(cat pid)/statm > pages"}, PROMPTS)
        self.expect_listing(1, "Restart?")
        self.until(lambda: os.path.exists("pid") and self.read("pid"))
        self.go()
        self.until(lambda: self.resident_bytes(f"/proc/{self.read('pid')}/statm") > 50 << 20)
        self.type("stop a\n1: y")
        self.expect("^b finished$")
        self.expect("^a was stopped$")
        self.assertTrue(0 < self.resident_bytes("pages") < 2 << 30)
        self.assertFalse(is_running(self.read("pid")))

    def resident_bytes(self, statm):
        return int(self.read(statm).split()[1]) * os.sysconf("SC_PAGE_SIZE")


unittest.main()
