# Answer Once for Everyone

`answer-once` is for someone who has to run the same maintenance script for many customers, when every copy keeps stopping to ask something. It runs the scripts side by side, gathers their questions into one queue, and lets you answer matching questions together while the other scripts carry on. A destructive question is always answered on its own, and a record shows who was asked what and which answer they got. It runs on Linux.

## Try it
The demo pretends to upgrade four customers, and changes nothing. Run these two commands from the top of the project:

    stet build -o tmp/answer-once
    tmp/answer-once demo/plan.json

It prints this, and waits for you:

```
Running 4 scripts. Type "help" for the commands.

[1] acme birch dune (3 scripts)
    | {name}: backup done in {12..15}s
    | Health check: ok
    > Restart the service? [y/n]

[2] cobalt (1 script)
    | cobalt: backup done in 18s
    | Health check: 2 warnings
    > Restart the service? [y/n]
```

Each numbered block is a listing. The line after `>` is the question, those after `|` came just before it, and braces mark where the scripts differ. Here cobalt is listed apart because its health check said something else. Scripts are listed in the order in which they asked, which can change on a busy machine.

To restart the first group apart from birch, type this line and press Enter:

    1 except birch: y

It prints:

```
Answered "y": acme dune
Still waiting: birch

[3] acme (DESTRUCTIVE)
    | Restart the service? [y/n] y
    | Restarted
    > Drop the 3 old tables? [y/n]

[4] dune (DESTRUCTIVE)
    | Restart the service? [y/n] y
    | Restarted
    > Drop the 3 old tables? [y/n]
```

These two questions are the same, but they're destructive, so each needs its own answer. To finish, type `3: y`, `4: n`, `1 only birch: y` and `2: n`, each on its own line. The program ends with `4 of 4 scripts finished.`, and leaves its record in answers.jsonl.

## Run your own scripts
Write a plan like this one, and read "What to watch out for" before your first night.

```json
{
  "scripts": {"acme": "demo/upgrade.sh acme", "birch": "demo/upgrade.sh birch"},
  "prompts": [
    {"wording": "Restart the service? [y/n]", "context_lines": 1},
    {"wording": "Drop * tables? [y/n]", "destructive": true}
  ],
  "vary": ["{name}", "done in {number}s"]
}
```

Then run it:

    tmp/answer-once PLAN [--record FILE] [--grace DURATION]

Each script has a name, which is one word with no colon or comma, and a line for `/bin/sh`. A script is asking when the last line that it printed ends in a declared wording, where `*` stands for any text. Questions are grouped if the same wordings match them, and that whole line and the `context_lines` before it (2 by default) are the same, apart from what `vary` allows.

A script has no terminal, and has to print its prompts even though it's on a pipe. Bash's `read -p` doesn't, so use `printf` and then `read`.

The program ends when every script has. It exits with 0 if every script did, 1 if one didn't, 2 if it couldn't begin, and 3 if the record is incomplete.

## What you can type
| Type | To |
|-|-|
| `1: TEXT` | answer the scripts that were listed under [1]. `1:` sends an empty line |
| `1 only NAME...: TEXT`, `1 except NAME...: TEXT` | answer some of them, and leave the rest waiting |
| `1 2 5: TEXT`, `1 2 except NAME...: TEXT` | give one answer to several listings, whatever their wordings. `only` and `except` apply to them all |
| `list`, or just Enter | show every question that's waiting |
| `show 1` | see the lines of each script in [1], as it printed them |
| `vary PATTERN`, `unvary PATTERN`, `vary` | add a pattern, remove one, or see them all. See "What may differ" |
| `scripts`, `tail NAME` | see what each script is doing, or one's last lines |
| `queue NAME` | make a question of a prompt that wasn't declared |
| `stop NAME`, `quit` | stop one script, or all. See "Stopping a script" |
| `help` | see these commands |

A number always means the scripts and lines that were printed with it. If another script joins the group, the group is listed again under a new number.

Numbers are separated by spaces or commas, in any order, and there are no ranges. Nothing is sent to anyone if a number hasn't been shown, if a name is in none of the listings, or if the answer would reach a destructive question along with any other. A question that's too long or queued by hand may share an answer, unless it's destructive.

## Destructive questions
A question is destructive, and is listed alone, if a destructive wording is anywhere in its line, or in any line that its script has printed since it last got an answer. That includes a question that's queued by hand, and an answer that was taken back doesn't count. If none of the listing's own lines has such a warning that's still unanswered, the latest one is shown after a `!`:

```
[1] acme (DESTRUCTIVE)
    ! The following packages will be REMOVED:
    | lib30
    | 3 MB will be freed.
    > Continue? [Y/n]
```

## Stopping a script
`stop NAME` stops one script, and `quit` stops them all. Two Ctrl-Cs within 3 seconds, or SIGTERM, act as `quit`. One Ctrl-C only drops the line that you were typing.

However a script comes to be stopped, each of its processes gets SIGTERM, except one that's named `tee`. That ends when its input does, so a cleanup can still print through `| tee log` or `exec > >(tee log)`. Whatever is left after 30 seconds is killed. `--grace` sets another time, from `0s` to `1m`. The script is reported as stopped once all of it has ended, with its last lines.

A script in a long system call may get its SIGTERM about 2 seconds late. The other scripts are read and answered meanwhile.

If your terminal hangs up or your input ends, each script runs on to its next declared question, and is stopped there. One that's at an undeclared prompt waits, so the program then stays until it gets SIGTERM.

## The record
Each event adds a line of JSON to answers.jsonl, or to the file after `--record`:

    {"time":"2027-01-07T03:00:02.790888Z","event":"answered","script":"acme","question":1,"wording":"Restart the service? [y/n]","answer":"y"}

A question is `asked`, and then `withdrawn` if its script moves on. Otherwise `sending` is on the disk before the answer leaves, and is followed by `answered`, `taken_back` or `not_sent`. Each script also has a `started` entry and an `ended` one. Wordings and contexts are each script's own, whatever its listing showed. Answers are recorded in the clear, so the file is created readable by its owner alone.

## What to watch out for
A *filter* is a program that a script prints through, as `tee` is in `upgrade.sh | tee log`.

### When you answer
- **`1: y except birch` sends `y except birch` to everyone.** Exceptions go before the colon.
- **An answer that a script rejects still ends its warning,** so the question can be grouped when it's asked again. Declare the prompt itself destructive.
- A prompt that you never declared isn't marked, however destructive it is. Answer one that you queued by hand on its own.
- Lines that differ only in color or indentation are grouped, such as a diff's `- db` and ` - db`.
- A slip that is itself a shown number isn't caught, such as `1 2: y` for `12: y`, or `1 02:30` for `1: 02:30`.

### In how a script asks
- **A loop around `read -t` can lose its answer.** If the read runs out during an answer, the loop may read only the answer's end or an empty line, or keep waiting with no question listed, while the record says that it was answered. With `read -t 1`, 3 of 2,000 scripts read an empty line for `n`. One read with a long timeout avoids the loop.
- **A filter such as `sed` can hold back the context and the warning,** while a prompt on standard error gets past it. Scripts that differ are then grouped. Use `2>&1 | tee log`, and filter the log later.
- **`| tee log` can hide a prompt that's on standard error,** since the line before it may arrive second. Use `2>&1 | tee log`, or `queue NAME`.
- A prompt that echoes each key, as with `*` for a password, gets only the first. Use `read -s`.
- A prompt that keeps being redrawn gets a new number each time, so have it printed once. One that's followed by its default and a backspace isn't spotted, unless its wording ends in `*`.
- A line from a background job takes its script out of the queue. Use `queue NAME`, or send the job's output to a file.
- If two jobs of one script are both asking, either may read the answer. Run them as separate scripts.
- A script may not be answerable while the next stage of its pipeline is busy. Answer again once that has caught up.
- A script can't be answered if it only checks its input between sleeps, and it also has a filter, non-blocking output or a poll of something else that keeps changing.
- A script that makes its output non-blocking just as it reads its answer may still find the pipe full.

### When a script is stopped or ends
- **Stopping a script can act as its default answer.** Under Dash, a TERM trap with no `exit` only interrupts its `read`, and it carries on. End the trap with `exit`.
- **A cleanup that prints through any filter but `tee` can be cut short,** since that filter gets SIGTERM. A logger can't be told from a step such as `zcat dump | psql`, which mustn't run on with half of its input. A `tee` also gets SIGTERM if the script itself passes that on, as `kill 0`, `timeout` and `sudo tee` may, or if /proc doesn't list the script's processes.
- Once your input has ended, a script is stopped at any declared prompt, even one that `yes |` has answered. Use the step's own option not to ask, or stay connected under tmux.
- Ctrl-\ kills every script with no cleanup and no `ended` entry, so use `quit`. Under `answer-once plan.json | tee log`, one Ctrl-C ends the `tee`, and each script is then stopped at its question. Use `tee -i`.
- A service that a script starts dies if it writes to the script's output more than 3 seconds after the script exits. During those seconds, `stop` says `Stopping` but leaves it running. Send its output to a file, and stop it yourself.

### In the record
- The record leaves out the `!` line. To have the warning there, raise `context_lines`.
- Two runs at once can't be told apart in one record. Give each its own `--record`.

### When an answer can land on a later question
The program works to keep an answer from any question but the one that you were shown, as "How an answer stays with its question" explains. It looks at a script's processes just before and after the answer goes in, and keeps the script from printing meanwhile. An answer can still land on a later question in these cases:
- A program reads ahead, as `ssh` does, or a script reads twice with no visible output between, as with Bash's `read -p`. There an answer is withheld only if the script's next output has already arrived.
- A script gives up, or its next wait ends, in the moment between the looks before and after the answer goes in, and its next prompt is behind a filter or non-blocking. That moment is about a millisecond on an idle machine.
- One process gives up and then polls something else by an identical system call, down to its timeout, which passes for the same wait. It then has to start a filter, or make its output non-blocking, within a second of the answer.
- A filter already held the next prompt when the question was spotted, or holds it where that can't be seen: under `sudo`, or beyond a file, a named pipe or a socket.
- A script that was never seen waiting, as when it only checks its input between sleeps, starts a filter or makes its output non-blocking while a part of the answer is unread.
- A prompt reads less than it can be seen to want, and the next is behind a filter or non-blocking. That takes a fixed count of two or more keys, or a program other than a shell that polls, reads one byte with no buffer, and reaches the next prompt before the next look.
- The process that reads can't be seen, so that only the hold on its output protects it. That's so under `sudo`, in a cleanup that has outlived its script's shell, before Linux 5.14, and on processors other than x86-64 and ARM64. Only x86-64 has been tried.

## What may differ
Each pattern in the optional `vary` is plain text with one or more slots, and no other braces. Spaces at its ends are dropped.

| Slot | Fits | Shown, if the scripts differ there, as |
|-|-|-|
| `{name}` | the script's own name, with no letter or digit directly beside it | `{name}` |
| `{number}` | a whole run of the digits 0 to 9 | the lowest and the highest, like `{3..12}` |
| `{word}` | a whole run of letters and digits | `{word}` |

A question's lines, echoed answers included, are each read from left to right. Where patterns fit, the one that covers most is taken, or the first in the list on a tie, and reading goes on after it. Lines count as the same if they have the same kinds of slot in the same places, and the same text everywhere else. Patterns play no part in spotting prompts or warnings, and a question that's destructive, too long or queued by hand is always listed alone, as printed.

`vary PATTERN` and `unvary PATTERN` regroup what's waiting, and hold for the rest of the run. Earlier numbers can still be answered, and the plan's file isn't changed.

A script that's named by an ordinary word may be listed apart from others that print that word. If every script prints `backup done`, that has a `{name}` slot only for the one named `backup`.

## Lines that are redrawn
A line is compared, shown and recorded as a terminal would leave it. So `[    ] backup: 0 files`, a carriage return and `[done]` make `[done] backup: 0 files`. A prompt that's printed over a longer line is spotted, and is shown with what's left of that line. A warning counts even if it's then overwritten or erased.

- Every character takes one column, even a tab, a backspace, a combining mark or a wide one. A line never wraps.
- `ESC [ n G` moves to a column, up to 65,536, with spaces for a gap. `ESC [ K`, `1K`, `2K` and `n X` erase. `J` erases as `K` does, in its own line only.
- Every other code is left out and does nothing, even one that moves left, right or up, restores the cursor, or inserts or deletes. So do the bytes 0x0E and 0x0F, which go with colors under tmux and screen.
- A line loses its start once it passes 64 KB. Its columns then count from what's left, and its question is listed alone, unless the whole line is erased.

## How an answer stays with its question
A script may give up on a prompt without a word, and its next prompt would then read an answer that was left in the pipe. So while an answer is there, the script's output pipe is kept full, and it can't print. What it hasn't read within a second is taken back before it can print again. If it read nothing and stays quiet, it's listed again, as a new question.

A filter, on any descriptor, takes a script's output even then. And output that's non-blocking isn't held, since its writes would fail. So the script's processes are also looked at, in /proc. In both cases the answer goes in only when one of them is seen waiting for input, and none that's waiting has printed anything since the question, even into the filter. Any other script that was seen waiting at its question has to be seen waiting again.

A shell, or anything else that's seen reading a byte at a time, may want just one key. So it gets the first character alone, and the rest only if it then waits for more. That includes a shell's timed read, since `read -t 1` can't be told from `read -t 1 -n1`. A script that can't be seen to want one key gets the whole line, since many programs read just once and would lose the rest.

A process that polls the network looks just like one that polls its input, so one rule covers both. Unless a script is still in the very wait that it was in when its question was spotted, the answer has to wake it, or it's taken back at once. With a filter or non-blocking output, it always has to. The rule has two limits. A script can't be answered if it only checks its input between sleeps, while a poll of something else keeps changing. And a later wait can look the same as the first, as listed under "When an answer can land on a later question".

Other scripts are read and answered all the while.

## What's proved, and what's tested
In short, it's proved that an answer is offered only to the scripts that you chose, at most once for each question, only after it has been recorded, and never to a destructive question along with another. Whatever depends on timing, or on what a real process is doing, is only tested. That includes keeping an answer from a later question.

The details follow. The numbers in brackets are those of the rules in NOTES.md.

The proofs start from a script's lines, once colors, indentation and overwritten text have been taken out. Turning output into those lines, and matching a wording against them, are only tested. A slip there can hide a prompt, a warning or a difference between scripts. Reading what you type, printing to the screen, and reading /proc are only tested too.

### What's proved
- An answer is for exactly the scripts that are in one of its listings, weren't left out, and still have that question in the queue. It's offered to no other, and at most once for each question, even if the listings overlap. A number that has no listing, or a name that's in none of them, refuses the whole answer. That the answer then reaches those scripts is only tested. (1)
- A listing never changes, and a question that's asked later is never in it. Every listing that gets a number is passed on to be printed. (1)
- A script has at most one question in the queue, and loses it once it's seen to print or end. Seeing that in time is only tested. (2)
- Nothing is written to a script's pipes until the script is judged ready, by the rules below. Here a filter means one on an ordinary pipe. (2)
  - One that's seen waiting for input, and prints into no filter, is always ready.
  - One that isn't seen waiting is ready only if it wasn't seen waiting at its question either. It must also have no filter or non-blocking output, unless one of its processes is hidden.
  - It's never ready if, since the question, a waiting process has written something and its filter has read something. The same check of the shells above that process, and waiting for a filter to catch up, are only tested.
- A script is judged to want the rest of an answer only if a process is waiting that either was when it got the start, with its output going to the same place, or has written nothing. Giving the first key alone, acting on that judgment, and the rule that an answer has to wake a script are only tested. (2)
- An answer that has been offered to a script is never forgotten: each check on it either ends the offer or keeps it for the next. Checking in time, and taking back what wasn't read, are only tested. (2)
- A question is marked destructive if such a wording is found in its line, or if it comes with a warning. It's then listed alone, and an answer that would reach it along with any other question is refused. (3)
- A warning that's in a line is kept when the line is ended, erased or cut, or printing goes back in it. Only an answer that the script read ends it. Telling whether it was read, passing the warning on to the script's question, and the `!` line are only tested. (3)
- No question in the queue is given a second answer. That an answered prompt isn't queued again as a new question, and that one whose answer wasn't read is, are only tested. (4)
- Questions that are listed together match the same declared prompts, and have the same wording and context outside their slots. Each slot is of a kind that one of the patterns has, so with no patterns their lines are the same. A `{name}` holds just that script's name, and a `{number}` only digits. Where a pattern fits, which one is taken, and what a `{word}` holds are only tested. (5)
- `list` leaves out no waiting question, and splits no group of matching ones. The same goes for new questions when they're listed. (5)
- When a script's lines are looked at, it's found to be asking just if a declared wording matches the last one, up to a place where a prompt could end. Finding those places in a redrawn line is only tested. The context is the lines before that, as many as the plan asks for. Keeping enough lines, and choosing when to look, are only tested. (5)
- A listing has each of its scripts' own lines, except where a mark in braces stands for a part of one. A question that's listed alone has no marks. What a mark says, and that there's none where the scripts agree, are only tested. (5)
- No answer is offered until the record has been written, with a `sending` entry for each recipient that has its name, its question and that answer. Entries that a write fails to save are kept. That the write reaches the disk, and the JSON reads back, are only tested. (6)
- Each entry that's made for a question has that question's own wording, and an `asked` entry has its own context. (6)
- When a script is stopped, each process that's found in it is sent SIGTERM, except a `tee`, and only then are they all told to run on. No process that was seen to be a `tee` is sent SIGTERM by its pid. Another user's process, as under `sudo`, may not get those signals. Finding the processes, telling them from this program's own shells, pausing them, seeing that a cleanup is over, and killing what's left are only tested. (8, 9)
- Before each write to the record, a missing file is created readable by its owner alone.
- A script's output pipe isn't filled if its output has just been seen to be non-blocking.

### What's only tested
These are tested with fake scripts in simulated time, and with real ones.
- Commands are parsed as described, the screen says the right things, and the record has its other entries.
- A script's output is held and an unread answer is taken back, also behind filters, under wrappers that poll and with non-blocking output. Hidden processes are tested only with made-up looks. (2)
- Nothing reaches the next prompt after twelve ways of reading one key and eleven of giving up, with four kinds of next step. Scripts that really wait get all of their answer. (2)
- Colors change no question, a redrawn line matches a model of a terminal, and just the lines that the plan asks for are compared. (3, 5, 10)
- Scripts carry on beside waiting, flooding and failing ones, and ones that misuse their pipes. In simulated time, ten answers that nobody reads delay neither other scripts' output nor an eleventh answer by more than 20 ms, apart from writing the record. (7)
- A script is read and answered while others are slow to pause, and those get no answer before their SIGTERM. (2, 7)
- A cleanup finishes behind `tee`, under six ways of starting the script, four of logging and four kinds of trap. Orphans are killed, and other scripts are left alone. Only Dash has been tried as `/bin/sh`. (8, 9)

### What's checked as it runs
If either of these fails, the program ends, and so do its scripts.
- A script never has two answers offered at once.
- The lines that are merged for a listing differ only in their slots. The proof that a listing marks every difference (5) relies on that check.

## Working on it
A change has to pass `stet prove --thorough`, and then `stet test --thorough --scripts`. NOTES.md has the rules that it must keep.

src/session.stet is the event loop, and the place to start reading. A script's output passes through escapes, rows, transcript and prompts, which are all modules in src/, and becomes a question on the desk. An answer passes from commands through desk, record and delivery to offers, which asks readiness whether it may go in.

Most modules have their tests beside them. src/sessions/ tests whole sessions with fake scripts, in a file for each subject, and test/ runs the built program with real ones.
