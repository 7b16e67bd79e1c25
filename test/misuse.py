#!/usr/bin/env python3
"""Rule 7: whatever one script does to its own pipes, the others are still answered."""
import os
import time
import unittest

from harness import ASK_RESTART, PRINT_RESTART, UNTIL_GO, Case, run

RESIZE = "import fcntl, time; fcntl.fcntl(%d, 1031, %d); time.sleep(99)"  # F_SETPIPE_SZ

MISUSES = {
    "reads a line of its output": "read -r a < /dev/stdout",
    "reads all of its output": "cat /dev/stdout > /dev/null",
    "copies its output to itself": "cat /dev/stdout",
    "writes a line to its input": "echo > /dev/stdin; sleep 99",
    "fills its input": "yes > /dev/stdin",
    "writes to its input and reads it": "yes > /dev/stdin & cat > /dev/null",
    "closes its pipes": "exec <&- >&- 2>&-; sleep 99",
    "shrinks its input": run("python3", RESIZE % (0, 4096)),
    "shrinks its output": run("python3", RESIZE % (1, 4096)),
    "enlarges its output": run("python3", RESIZE % (1, 1 << 20)),
}


class Misuse(Case):
    def test_the_other_script_is_answered(self):
        for name, misuse in MISUSES.items():
            with self.fresh_subtest(name):
                odd = PRINT_RESTART + UNTIL_GO + ": > begun; " + misuse
                self.start({"odd": odd, "good": ASK_RESTART + "echo $a > got"},
                           [{"wording": "Restart?"}])
                number = self.expect_listing(2, "Restart?")
                self.go()
                self.until(lambda: os.path.exists("begun"))
                time.sleep(0.1)
                self.type(f"{number}: yes")
                self.expect('^Answered "yes":.* good')
                self.until(lambda: os.path.exists("got") and self.read("got") == "yes\n")
                self.process.terminate()
                self.expect(r"^\d of 2 scripts finished")


unittest.main()
