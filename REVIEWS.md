# Reviews

## 2027-01-07, at 5adb73a
Two bugs, both seen in the built program.

### Bug 1: under tmux or screen, a colored destructive prompt is answered as a group
Run this plan with `TERM=tmux-256color`, `screen` or `linux`, and type `1: y`.

```json
{
  "scripts": {
    "acme": "printf \"$(tput setaf 1)Drop$(tput sgr0) 3 tables? [y/n] \"; read a",
    "birch": "printf \"$(tput setaf 1)Drop$(tput sgr0) 3 tables? [y/n] \"; read a"
  },
  "prompts": [{"wording": "[y/n]"}, {"wording": "Drop * tables? [y/n]", "destructive": true}]
}
```

**Right:** two listings marked `DESTRUCTIVE`, and only acme answered, which is what happens with `TERM=xterm-256color`. On the screen the prompt has the declared wording, NOTES.md says that colors are left out, and SPEC.md and rule 3 say that it's answered individually. NOTES.md also says that other control characters are shown as `\xNN`, but here that byte is a part of the color code: on those terminals `tput sgr0` prints `ESC [ m` and 0x0F.

**It did** this, and both scripts read the `y`:

```
[1] acme birch (2 scripts)
    > Drop\x0f 3 tables? [y/n]
Answered "y": acme birch
```

These two also go wrong with `tmux-256color`, and are right with `xterm-256color`:
- With `will be REMOVED:` declared destructive, `echo "The following packages will be $(tput setaf 1)REMOVED$(tput sgr0):"` isn't a warning. The `Continue? [y/n]` after it was answered for both scripts at once.
- With `Restart? [y/n]` declared, `printf "$(tput bold)Restart? [y/n]$(tput sgr0) "; read a` is never spotted. `list` says `No questions are waiting.`

### Bug 2: a carriage return drops text that it didn't overwrite, so different contexts are grouped
Run this plan, and type `1: y`.

```json
{
  "scripts": {
    "acme": "printf '[    ] backup: 912 files\\r[done]\\nRestart? [y/n] '; read a",
    "birch": "printf '[    ] backup: 0 files\\r[done]\\nRestart? [y/n] '; read a"
  },
  "prompts": [{"wording": "Restart? [y/n]"}]
}
```

**Right:** two listings, since a terminal shows `[done] backup: 912 files` and `[done] backup: 0 files`. NOTES.md leaves out only the text that was overwritten. By rules 5, 11 and 12, the rest has to be compared, shown and recorded.

**It did** this:

```
[1] acme birch (2 scripts)
    | [done]
    > Restart? [y/n]
Answered "y": acme birch
```

`show 1`, `tail birch` and the record's `asked` entries also have just `[done]`, so the operator can't learn that birch's backup is empty. A status that's put at the right margin does the same: ` * Backing up database\r\033[74G[fail]` and ` * Sending mail\r\033[74G[fail]` were grouped as `[fail]`.

### For the owner to decide
README.md or NOTES.md allows each of these, but they could hurt. All were seen.

1. **A rejected answer ends a warning.** Two scripts warn, ask, reject `Y` with `Type y or n`, and ask again. They're now one ordinary group with no `!` line, and one `y` confirms both.
2. **An answer can still confirm a destructive prompt that was never shown.** A script gives up on `Restart?` after `read -t 1`, and asks `Drop 3 tables?` by Bash's `read -p`, or into `grep --line-buffered` beyond a named pipe. It reads the `y` there, and the screen says that `Restart?` was answered. A program that reads ahead, as with Python's `sys.stdin.read(1)` and then `input()`, takes an empty line for the second prompt.
3. **With no operator, a script can be stopped in the middle of a step.** In `yes | step`, the step prints a declared prompt, reads its `y` and works in silence. Once the operator's input has ended, it gets SIGTERM after 100 ms, though it never waited for an answer.
4. **A forgotten colon can answer another listing.** `1 02:30`, typed for `1: 02:30`, sends `30` to both [1] and [2].
5. **Questions that are queued by hand can share an answer.** `1 2: y` confirmed an undeclared `Erase disk?` for two scripts. NOTES.md already asks about this.
6. **A service that a script starts can die later.** If it still has the script's output, its first write after 3 seconds kills it, and the script is reported as finished.
7. **A cleanup behind a filter other than `tee` is cut short.** Behind `| cat`, it died at its first `echo`, and the report was only `was stopped`.
8. **A prompt that echoes each key gets only the first.** Bash's `while read -rn1 c && [ "$c" ]; do printf '*'; done` is a usual way to ask for a password. `1: secret` prints `Answered "s"`, and the script then waits with no question in the queue.
9. **A script can't be answered while the next stage of its pipeline is busy.** With `ask_for_hosts | while read h; do sleep 60; done`, prompting on standard error, the second answer was `Not read, so taken back` both times that it was tried, 20 seconds apart, though the script was waiting.
10. **One line from a background job takes a waiting script out of the queue,** until it's queued by hand.
11. **Lines that differ only in color or indentation are grouped,** such as a diff's `- db` and ` - db`. NOTES.md mentions colors, but not indentation.
12. **Two runs at once can't be told apart in one record.** It showed the same script's question 1 as answered both `n` and `y`.

### Also tried, with nothing wrong
- Several numbers: repeated, signed, huge, unshown and stale ones, one that's destructive, wrong names, and scripts named `2` and `only`.
- Twelve ways of reading an answer, in Dash, Bash, Python, Perl and Node, each with no filter and behind four kinds. All 60 got it.
- 1,000 scripts with 65,000-byte contexts, regrouped twice, and then a 4,095-byte answer to 1,000 numbers with one exception. It took about a second.
- A record that's cut short, moved, locked, behind a link, a device or a named pipe. Killing the program during an answer. The program as one of its own scripts.
- An empty plan, shell lines that are empty, huge or have a NUL, prompts that end in Unicode spaces, and scripts that signal their own group or parent.

Not tried: `sudo`, a real `ssh` session, a paused terminal, and ARM64.

## 2027-01-07, second review, at 9f4bed0
Two more bugs, both seen in the built program. The code hasn't changed since the review above, so its two are still open.

### Bug 3: a group answer confirms a destructive prompt that was never shown, after a step such as `curl`
Each script gives up on its first prompt, waits on the network in silence, and then runs a step that logs through `tee`. Here Python stands in for the network call. It went the same way with `curl -s -m 2` and a server that didn't reply.

```sh
cat > upgrade.sh <<'END'
printf 'Restart? [y/n] '; read -t 1 a
python3 -c 'import select; select.poll().poll(2000)'
(printf 'Drop 3 tables? [y/n] '; read a; echo "$1 dropped: $a" >> dropped) | tee "$1.log"
END
cat > plan.json <<'END'
{
  "scripts": {"acme": "bash upgrade.sh acme", "birch": "bash upgrade.sh birch"},
  "prompts": [{"wording": "Restart? [y/n]"}, {"wording": "Drop * tables? [y/n]", "destructive": true}]
}
END
(sleep 2.6; echo '1: y'; sleep 3) | tmp/main plan.json; cat dropped
```

The answer has to be typed in the last second of the wait.

**Right:** `Not read, so taken back: acme birch`, and then two listings marked `DESTRUCTIVE`, by SPEC.md and rules 2 and 3. That's what happens if the wait is `sleep 2`, if the step has no `tee`, or if the whole script is behind one.

NOTES.md says that README.md lists every case in which an answer can land on a later question, and this isn't among them. A filter that starts late is said to need "a script that was never seen waiting, or that stopped after a few keys", and this one was seen waiting and read no key. The case of a process that polls is for a script that already has a filter, and lasts only until the next look.

**It did** this, and the record has `Restart? [y/n]` as answered, and nothing about the tables:

```
[1] acme birch (2 scripts)
    > Restart? [y/n]
Answered "y": acme birch
...
acme dropped: y
birch dropped: y
```

The same happens with no `tee` if the last step is a Node program that asks by `readline`.

### Bug 4: with 20 or more `context_lines`, a prompt that ends its line is compared on one line too few
Run this plan, and type `1: y`.

```json
{
  "scripts": {
    "acme": "echo 'Backup: ok'; seq 19; echo 'Restart? [y/n]'; read a",
    "birch": "echo 'Backup: FAILED'; seq 19; echo 'Restart? [y/n]'; read a"
  },
  "prompts": [{"wording": "Restart? [y/n]", "context_lines": 20}]
}
```

**Right:** two listings, each beginning with its `Backup` line. That's the 20th line before the prompt, so README.md and rule 5 say that it's compared. It is if the prompt has no line ending, or with `"context_lines": 19` and `seq 18`.

**It did** list `[1] acme birch (2 scripts)` with only the lines `1` to `19`, and both read the `y`. Nothing says that a line is missing. It's the same with 40 and `seq 39`.

### More for the owner to decide
The documents allow each of these, or don't say, but they could hurt. All were seen.

13. **Stopping a script can act as its default answer.** Under Dash, take `trap 'rm -f lock' EXIT INT TERM`, with no `exit` in the trap, and a script that's waiting at `Drop 3 tables? [Y/n]`. `quit` interrupted its `read`, and it dropped the tables. The report was only `was stopped`.
14. **A one-key prompt passes its Enter on.** After `read -n1` with no `echo`, a step behind `| tee` read an empty line at a destructive prompt that was never shown, in both scripts of a group. README.md names this gap. Unlike bug 3, it needs no bad timing.
15. **A filter can hold back the context and the warning.** With `upgrade.sh | sed ...` and the prompt on standard error, `sed` still had `Nothing to remove` for one script and `db will be REMOVED` for the other. They were one ordinary group with no context, and one `y` confirmed both.
16. **`| tee log` can hide a prompt that's on standard error.** The line before it arrives second, as in `Continue? [y/n] Health: ok`, so the script waits and nothing is listed. Many commands, such as `rm -i`, ask there.
17. **An exception after the colon is sent to everyone.** `1: y except birch` reached birch too, and a script that tests for `y*` took it as yes.
18. **An answer can go to an earlier question.** Two jobs of one script waited at `Keep backups? [y/n]` and then `Restart? [y/n]`. The second was listed, the first read the `n`, and the script then waited with nothing in the queue.
19. **The record leaves out the `!` line.** It says that a question was destructive, but not what the warning was, unless that's among the context lines.
20. **Two keys at the terminal end more than they seem to.** Ctrl-\ kills every script in the middle of its step, with no cleanup and no `ended` entry. Under `answer-once plan.json | tee log`, one Ctrl-C ends the `tee`, and so each script is stopped at its question, with nothing on the screen.
21. **`stop` can say `Stopping` and stop nothing.** If the script's shell exited in the last 3 seconds and a job of its own still has its output, the job runs on, and the script is reported as finished.
22. **A prompt that's redrawn every second can hardly be answered.** It gets a new number each time. One that shows its default under the cursor, as `Go? [y/n] n` and a backspace, isn't spotted as `Go? [y/n]`.

### Also tried, with nothing wrong
- On a terminal under an interactive Bash: a hangup while asking, while cleaning up and after `disown`; Ctrl-Z and `fg`; Ctrl-S and Ctrl-Q; line editing; `nohup`; and SIGTERM to the whole job.
- Real prompts, each with and without `tee`: `rm -i`, `unzip`, `ssh-keygen`, `git add -p`, `openssl req`, Bash's `select`, Python's `getpass`, and ones under `make`, `script`, `timeout` and `flock`.
- 200 scripts regrouped under 78 random sets of patterns. Every grouping matched a model written from README.md.
- A record that reaches a file size limit and then has room again. Nothing was sent meanwhile, and no entry was lost or repeated.
- 40 scripts with 100 processes each, behind `tee`, answered in 0.4 seconds. An answer beside two floods, with 100,000 `context_lines`.
- Scripts start with no signal blocked or ignored. A cleanup that runs `kill -9 0` leaves nothing behind.

Not tried: `sudo`, a real `ssh` session, a user other than root, and ARM64.
