# Notes

## Open questions about the spec
There are none.

## Rules that must always hold
1. My answer goes only to scripts that I was shown under one of its numbers, and never to one that I left out. If I mistype a number or a name, so that it isn't one that I was shown, no script gets it.
2. A script that has moved on doesn't get my answer, and an answer, Enter included, never lands on a later question. A script that can't be fully seen is still answered, so this has exceptions, and README.md has to list every one.
3. A destructive prompt is never answered for more than one script at a time. Nor is a question that follows a destructive warning, with no answer in between.
4. No question gets two answers.
5. Scripts are shown together only if they ask the same thing and all of their context is the same, apart from the slots of my patterns. The listing marks every place where they differ, so what it shows as plain text, every one of them printed.
6. No script gets an answer that isn't in the record, and the record has what each script really printed.
7. A script that's waiting, chatty, broken or being stopped doesn't hold up the others.
8. A script that I stop gets its grace to clean up, whether or not it logs through `tee`. Nothing that it started is left once the grace is over.
9. The program signals no processes but its own scripts'.
10. Colors never change whether a prompt is spotted, or is destructive.

## Other rules that a user would notice
These are the ones that neither SPEC.md nor README.md gives.

### The plan
- A plan with an unknown field or a repeated name is refused, and so is a wording with a color code, a direction mark or a control character other than a tab. A `*` can stand in for those.
- For a pattern's slots, a letter is one of any alphabet, a digit is 0 to 9, and a combining mark is neither. Patterns read a line as it's shown, so `\xNN` is four characters to them.
- A tab at a pattern's end is a part of it. A pattern that's in the plan twice counts once.

### Questions
- Standard output and standard error are read as one. Blank lines are left out, and a control character that isn't left out or obeyed is shown as `\xNN`.
- A line counts as a prompt once its script has been quiet for 100 ms. New questions are listed when none has come for half a second, or after 3 seconds at most.
- If several wordings match a prompt, the largest `context_lines` is used.
- In a line that was printed over, a prompt may end where the last text did, or at the line's end. What's left there of a question that was already asked isn't a new one.
- A script has left its question as soon as it exits, is told to stop or prints anything more, even into a filter that shows nothing. It can then be queued by hand, as one has to be that pauses, ends its prompt's line and only then reads. If the output arrives but shows nothing, as with a bell or a space, the prompt is asked again as a new question.
- A group keeps its number only if it has the same questions and is shown with the same lines. So `vary` or `unvary` can give the same scripts a new number.

### Warnings
- A warning counts even in the part of a long line that was lost. For one that was lost, overwritten or erased, the `!` line is the text as it stood. In a line of over 64 KB, the parts of a wording with a `*` may count even if they're out of order.
- An answer that a script read only the start of ends a warning. A destructive wording in the answer itself isn't one.

### Typing an answer
- An answer is what follows the colon and one space. It has at most 4,095 bytes and no control characters, and counts only once its line has ended. At a terminal the whole line has to be under 4,095 bytes, since a longer one is cut without a sign.
- A listing counts as shown once its printing has begun, even if the terminal is paused.
- A number that's typed twice counts once, and so does a question that's under several of the numbers. A script that's under them with an old question and a new one is reported for both: as answered, and as no longer on that question.
- A destructive question that's left out, or is no longer waiting, doesn't refuse an answer. A wrong number is reported before a wrong name, and both before a destructive question.
- At a terminal, a Ctrl-D only drops the half-typed line, though after some text it takes two.

### Giving an answer
- A script isn't answered if it has written anything since its question, and prints into a pipe that nobody is seen to read.
- An answer doesn't have to wake a script that wasn't seen waiting at its question, if it has no filter or non-blocking output and another of its processes may be checking the input.
- If a script reads only the start of an answer, the record has the part that it read. After a first key, the rest is given only when the same process waits again for a key, or, if that has ended, a new one that reads a key and has printed nothing. It has a second for that, or 10 behind a filter so long as it doesn't stop reading.
- An answer is echoed into its script's context, so scripts that got different answers aren't grouped at a question that follows closely, unless a slot covers the difference. It gets a line of its own if it would overwrite any text.
- Answers are reported in the order they were typed. A script that's being answered can't be queued, and is stopped only once it has read the answer or that has been taken back.

### The record
- If the record can't be written, no answer is sent, and its questions are listed again. The missing entries are saved with the next ones, after 4,096 spaces unless the file was only locked.
- The record can't be the plan's own file. Later runs add to the same file, and number their questions from 1 again.
- A paused terminal or a locked record may hold up the scripts, despite rule 7. No output is read and no signal is handled while the terminal is paused, or while the record is being written, which takes 2 seconds each time if it's locked. A script runs on until its pipe is full, and one that's being stopped may wait that much longer for its SIGTERM.

### Starting and stopping
- A script that can't be started, as when there are too few file descriptors (each takes nine), fails alone.
- A script never sees its input end. It inherits descriptor 63 for that.
- Every script's shell runs below two more shells, in their process group. So `kill 0` works, but `kill -- -$$` finds no group. If that shell itself dies of SIGINT or SIGPIPE, it counts as exiting with 130 or 141.
- What a script leaves running when it exits, or when its shell dies of those two signals, is left alone. If that still has the script's output open, the script's end is reported only when it closes it or after 3 seconds, and a later write gets SIGPIPE. Killing this program ends all that its running scripts started.
- A script that's stopped has its processes paused for a moment, so that they all get SIGTERM before any runs on. They then get SIGCONT. A process that its cleanup starts gets no SIGTERM, nor does one that `ps` names `tee`. Processes that are slow to pause are waited for, up to 2 seconds for each script, which gets no answer until it has been told.
