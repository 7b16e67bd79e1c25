#!/usr/bin/env python3
"""Rule 2, when a script's next step can print its prompt although the output pipe is held."""
import itertools
import os
import time
import unittest

from harness import PRINT_RESTART, Case, run

PROMPTS = [{"wording": "Restart?"}, {"wording": "Drop * tables? [y/n]", "destructive": True}]
PRINT_IN_PYTHON = "os.write(1, b'Restart? '); "
ASK_DROP_TABLES = "printf 'Drop 3 tables? [y/n] '; read b; echo \"$b\" > $me.b"
TEED_DROP = f"({ASK_DROP_TABLES}) | tee /dev/null"


def python(code):
    return run("python3", "import os, select, threading, time; me = os.environ['me']\n" + code)


NEXT_STEPS = {
    "plain": ASK_DROP_TABLES,
    "teed": TEED_DROP,
    "owntee": "exec > >(tee /dev/null); " + ASK_DROP_TABLES,
    # As README.md says, it may find the pipe full just after an answer. It mustn't stay so.
    "nonblocking": python("os.set_blocking(1, False); limit = time.monotonic() + 0.5\n"
                          "while time.monotonic() < limit:\n"
                          "  if select.select([], [1], [], 0)[1]: break\n"
                          "os.write(1, b'Drop 3 tables? [y/n] ')\n"
                          "print(input(), file=open(me + '.b', 'w'))"),
}

# Python that waits until one of `fds` can be read, for at most `t` seconds.
POLLS = {
    "select": "select.select(fds, [], [], t)",
    "poll": "p = select.poll(); [p.register(fd, select.POLLIN) for fd in fds]; p.poll(t * 1000)",
    "epoll": "p = select.epoll(); [p.register(fd, select.EPOLLIN) for fd in fds]; p.poll(t)",
    "nested": "p = select.epoll(); [p.register(fd, select.EPOLLIN) for fd in fds]; "
              "select.select([p], [], [], t)",
}

# Each times out at its question, and then waits on descriptor 7, which stands for the network.
ON_NETWORK = "open(me + '.gave-up', 'w').close(); fds, t = [7], 99\n"
TIMED_READ = PRINT_RESTART + "read -t 3 a; "
GIVING_UP = {
    **{kind: TIMED_READ + python(ON_NETWORK + poll) for kind, poll in POLLS.items()},
    **{f"{kind}twice": python(f"{PRINT_IN_PYTHON}fds, t = [0], 3; {poll}; {ON_NETWORK}{poll}")
       for kind, poll in POLLS.items()},
    "restless": TIMED_READ
                + python(ON_NETWORK + "while not select.select(fds, [], [], 5e-4)[0]: pass"),
    "busy": TIMED_READ + python("def spin():\n  while True: pass\n"
                                "threading.Thread(target=spin, daemon=True).start()\n"
                                + ON_NETWORK + POLLS["poll"]),
    "shell": TIMED_READ + ": > $me.gave-up; read -t 99 -u 7",
}

# Each really waits at its question, and saves what it reads there.
SAVE = '; echo "$a" > $me.a'
PYTHON_SAVE = "; open(me + '.a', 'wb').write(os.read(0, 99))"
WAITING = {
    **{kind: python(f"{PRINT_IN_PYTHON}fds, t = [7, 0], 99; {poll}{PYTHON_SAVE}")
       for kind, poll in POLLS.items()},
    "slow": python(PRINT_IN_PYTHON + "select.select([0], [], []); time.sleep(0.1)" + PYTHON_SAVE),
    "line": PRINT_RESTART + "read a" + SAVE,
    "timed": PRINT_RESTART + "read -t 99 a" + SAVE,
    "keyandline": PRINT_RESTART + "read -n1 key; sleep 0.1; read a; a=$key$a" + SAVE,
    "keys": PRINT_RESTART + 'while IFS= read -n1 key; [ "$key" ]; do a+=$(echo "$key"); done'
            + SAVE,
    "polledkeys": python(PRINT_IN_PYTHON + "a = b''\n"
                         "while not a.endswith(b'\\n'):\n"
                         "  select.select([0], [], []); a += os.read(0, 1); time.sleep(0.01)\n"
                         "open(me + '.a', 'wb').write(a)"),
    # It checks its input between sleeps, while another of its processes polls the network.
    "beside": python("fds, t = [7], 99; " + POLLS["poll"]) + f" <&0 & {PRINT_RESTART}"
              f"until read -t 0; do sleep 0.05; done; read a{SAVE}; echo >&7; wait",
}

# Each reads one key. The last two can't be seen to want just one, so the rest is taken back during
# their pause.
ONE_KEY = {
    "plain": PRINT_RESTART + "read -n1 a",
    "exact": PRINT_RESTART + "read -rsN1 a",
    "timed": PRINT_RESTART + "read -t 99 -n1 a",
    "pausing": PRINT_RESTART + "read -n1 a; sleep 0.3",
    "networked": PRINT_RESTART + "read -n1 a; " + python("select.poll().poll(300)"),
    "shellpolls": PRINT_RESTART + "read -n1 a; read -t 0.5 -u 7",
    "pythonpolls": python(PRINT_IN_PYTHON + "os.read(0, 1); select.poll().poll(500)"),
    "dd": PRINT_RESTART + "a=$(dd bs=1 count=1 status=none)",
    "head": PRINT_RESTART + "head -c1 > /dev/null",
    "python": python(PRINT_IN_PYTHON + "os.read(0, 1)"),
    **{kind: python(f"{PRINT_IN_PYTHON}fds, t = [0], 99; {POLLS[kind]}; os.read(0, 1)")
             + "; sleep 0.5" for kind in ["select", "poll"]},
}


class NextSteps(Case):
    def start_all(self, scripts):
        """Runs each script's lines under Bash, and returns the number of their first listing."""
        self.names = list(scripts)
        for name in scripts:
            os.mkfifo(f"{name}.network")
        self.start({name: f"me={name} 7<> {name}.network " + run("bash", lines)
                    for name, lines in scripts.items()}, PROMPTS)
        return self.expect_listing(len(scripts), "Restart?")

    def answered(self, wording):
        return {entry["script"]: entry["answer"]
                for entry in self.recorded("answered") if entry["wording"] == wording}

    def check_each_drop_gets_its_own_answer(self):
        numbers = {}
        while len(numbers) < len(self.names):
            found = self.expect(r"^\[(\d+)\] (\S+) \(DESTRUCTIVE\)|^\S+ (finished|failed).*")
            self.assertTrue(found[1], f"{found[0]}, and its second question was never listed")
            numbers[found[2]] = found[1]
        for name, number in numbers.items():
            self.assertFalse(os.path.exists(f"{name}.b"), name)
            self.type(f"{number}: n")
            self.expect(f'^Answered "n": {name}$')
        self.expect_exit(0)
        for name in self.names:
            self.assertEqual(self.read(f"{name}.b"), "n\n", name)

    def test_scripts_that_timed_out_and_then_waited_on_the_network(self):
        script = (PRINT_RESTART + "read -t 1 a; : > gave-up; "
                  "python3 -c 'import select; select.poll().poll(2000)'; " + TEED_DROP)
        number = self.start_all({"acme": script, "birch": script})
        self.until(lambda: os.path.exists("gave-up"))
        time.sleep(1.6)
        self.type(f"{number}: y")
        self.check_each_drop_gets_its_own_answer()
        self.assertNotIn('Answered "y"', self.output)
        self.assertEqual(self.answered("Restart?"), {})

    def test_no_other_wait_is_taken_for_waiting_at_the_question(self):
        for step in NEXT_STEPS:
            with self.fresh_subtest(step):
                number = self.start_all({name: f"{lines}; {NEXT_STEPS[step]}"
                                         for name, lines in GIVING_UP.items()})
                self.until(lambda: all(os.path.exists(f"{name}.gave-up") for name in self.names))
                self.type(f"{number}: y")
                time.sleep(0.3)  # This is within the second that the answer is given to be read.
                for name in self.names:
                    self.write(f"{name}.network", "\n")
                self.check_each_drop_gets_its_own_answer()
                self.assertEqual(self.answered("Restart?"), {})

    def test_a_script_that_is_waiting_gets_all_of_its_answer(self):
        number = self.start_all({name: f"{lines}; {TEED_DROP}" for name, lines in WAITING.items()})
        self.type(f"{number}: not now")
        self.check_each_drop_gets_its_own_answer()
        self.assertEqual({name: self.read(f"{name}.a") for name in WAITING},
                         dict.fromkeys(WAITING, "not now\n"))
        self.assertEqual(self.answered("Restart?"), dict.fromkeys(WAITING, "not now"))

    def test_the_enter_after_one_key_is_taken_back_but_a_line_is_read_whole(self):
        """The screen and the script agree on what was read, whether it took a key or a line."""
        for read, answer in [("read -n1 a", "y"), ("read a", "not now")]:
            with self.fresh_subtest(read):
                script = f"{PRINT_RESTART}{read}{SAVE}; {TEED_DROP}"
                self.type(self.start_all({"acme": script, "birch": script}) + f": {answer}")
                self.expect(f'^Answered "{answer}": (acme birch|birch acme)$')
                self.check_each_drop_gets_its_own_answer()
                self.assertEqual([self.read("acme.a"), self.read("birch.a")], [answer + "\n"] * 2)

    def test_no_way_of_reading_one_key_leaves_anything_for_any_next_step(self):
        """Unlike in one_key.py, a filter or non-blocking output begins only after the key."""
        for step, answer in itertools.product(NEXT_STEPS, ["y", "yes"]):
            with self.fresh_subtest(step=step, answer=answer):
                number = self.start_all({name: f"{lines}; {NEXT_STEPS[step]}"
                                         for name, lines in ONE_KEY.items()})
                self.type(f"{number}: {answer}")
                self.check_each_drop_gets_its_own_answer()
                self.assertEqual(self.answered("Restart?"), dict.fromkeys(ONE_KEY, "y"))


unittest.main()
