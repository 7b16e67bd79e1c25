# Reviews

## 2027-01-07, at 5adb73a
Two bugs, both seen in the built program.

### Bug 1: under tmux or screen, a colored destructive prompt is answered as a group
Run this plan with `TERM=tmux-256color`, `screen` or `linux`, and type `1: y`.

```json
{
  "scripts": {
    "acme": "printf \"$(tput setaf 1)Drop$(tput sgr0) 3 tables? [y/n] \"; read a",
    "birch": "printf \"$(tput setaf 1)Drop$(tput sgr0) 3 tables? [y/n] \"; read a"
  },
  "prompts": [{"wording": "[y/n]"}, {"wording": "Drop * tables? [y/n]", "destructive": true}]
}
```

**Right:** two listings marked `DESTRUCTIVE`, and only acme answered, which is what happens with `TERM=xterm-256color`. On the screen the prompt has the declared wording, NOTES.md says that colors are left out, and SPEC.md and rule 3 say that it's answered individually. NOTES.md also says that other control characters are shown as `\xNN`, but here that byte is a part of the color code: on those terminals `tput sgr0` prints `ESC [ m` and 0x0F.

**It did** this, and both scripts read the `y`:

```
[1] acme birch (2 scripts)
    > Drop\x0f 3 tables? [y/n]
Answered "y": acme birch
```

These two also go wrong with `tmux-256color`, and are right with `xterm-256color`:
- With `will be REMOVED:` declared destructive, `echo "The following packages will be $(tput setaf 1)REMOVED$(tput sgr0):"` isn't a warning. The `Continue? [y/n]` after it was answered for both scripts at once.
- With `Restart? [y/n]` declared, `printf "$(tput bold)Restart? [y/n]$(tput sgr0) "; read a` is never spotted. `list` says `No questions are waiting.`

### Bug 2: a carriage return drops text that it didn't overwrite, so different contexts are grouped
Run this plan, and type `1: y`.

```json
{
  "scripts": {
    "acme": "printf '[    ] backup: 912 files\\r[done]\\nRestart? [y/n] '; read a",
    "birch": "printf '[    ] backup: 0 files\\r[done]\\nRestart? [y/n] '; read a"
  },
  "prompts": [{"wording": "Restart? [y/n]"}]
}
```

**Right:** two listings, since a terminal shows `[done] backup: 912 files` and `[done] backup: 0 files`. NOTES.md leaves out only the text that was overwritten. By rules 5, 11 and 12, the rest has to be compared, shown and recorded.

**It did** this:

```
[1] acme birch (2 scripts)
    | [done]
    > Restart? [y/n]
Answered "y": acme birch
```

`show 1`, `tail birch` and the record's `asked` entries also have just `[done]`, so the operator can't learn that birch's backup is empty. A status that's put at the right margin does the same: ` * Backing up database\r\033[74G[fail]` and ` * Sending mail\r\033[74G[fail]` were grouped as `[fail]`.

### For the owner to decide
README.md or NOTES.md allows each of these, but they could hurt. All were seen.

1. **A rejected answer ends a warning.** Two scripts warn, ask, reject `Y` with `Type y or n`, and ask again. They're now one ordinary group with no `!` line, and one `y` confirms both.
2. **An answer can still confirm a destructive prompt that was never shown.** A script gives up on `Restart?` after `read -t 1`, and asks `Drop 3 tables?` by Bash's `read -p`, or into `grep --line-buffered` beyond a named pipe. It reads the `y` there, and the screen says that `Restart?` was answered. A program that reads ahead, as with Python's `sys.stdin.read(1)` and then `input()`, takes an empty line for the second prompt.
3. **With no operator, a script can be stopped in the middle of a step.** In `yes | step`, the step prints a declared prompt, reads its `y` and works in silence. Once the operator's input has ended, it gets SIGTERM after 100 ms, though it never waited for an answer.
4. **A forgotten colon can answer another listing.** `1 02:30`, typed for `1: 02:30`, sends `30` to both [1] and [2].
5. **Questions that are queued by hand can share an answer.** `1 2: y` confirmed an undeclared `Erase disk?` for two scripts. NOTES.md already asks about this.
6. **A service that a script starts can die later.** If it still has the script's output, its first write after 3 seconds kills it, and the script is reported as finished.
7. **A cleanup behind a filter other than `tee` is cut short.** Behind `| cat`, it died at its first `echo`, and the report was only `was stopped`.
8. **A prompt that echoes each key gets only the first.** Bash's `while read -rn1 c && [ "$c" ]; do printf '*'; done` is a usual way to ask for a password. `1: secret` prints `Answered "s"`, and the script then waits with no question in the queue.
9. **A script can't be answered while the next stage of its pipeline is busy.** With `ask_for_hosts | while read h; do sleep 60; done`, prompting on standard error, the second answer was `Not read, so taken back` both times that it was tried, 20 seconds apart, though the script was waiting.
10. **One line from a background job takes a waiting script out of the queue,** until it's queued by hand.
11. **Lines that differ only in color or indentation are grouped,** such as a diff's `- db` and ` - db`. NOTES.md mentions colors, but not indentation.
12. **Two runs at once can't be told apart in one record.** It showed the same script's question 1 as answered both `n` and `y`.

### Also tried, with nothing wrong
- Several numbers: repeated, signed, huge, unshown and stale ones, one that's destructive, wrong names, and scripts named `2` and `only`.
- Twelve ways of reading an answer, in Dash, Bash, Python, Perl and Node, each with no filter and behind four kinds. All 60 got it.
- 1,000 scripts with 65,000-byte contexts, regrouped twice, and then a 4,095-byte answer to 1,000 numbers with one exception. It took about a second.
- A record that's cut short, moved, locked, behind a link, a device or a named pipe. Killing the program during an answer. The program as one of its own scripts.
- An empty plan, shell lines that are empty, huge or have a NUL, prompts that end in Unicode spaces, and scripts that signal their own group or parent.

Not tried: `sudo`, a real `ssh` session, a paused terminal, and ARM64.
