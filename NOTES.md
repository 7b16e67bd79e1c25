# Notes

## Open questions about the spec
There are none.

## Rules that must always hold
1. My answer goes only to scripts that I was shown under one of its numbers, and never to one that I left out.
2. A script that has moved on doesn't get my answer, and an answer, Enter included, never lands on a later question, except in the cases that README.md lists.
3. A destructive prompt is never answered for more than one script at a time. Nor is a question that follows a destructive warning, with no answer in between.
4. No question gets two answers.
5. Scripts are shown together only if they ask the same thing and all of their context is the same, apart from the slots of my patterns.
6. No script gets an answer that isn't in the record.
7. A script that's waiting, chatty, broken or being stopped doesn't hold up the others.
8. A script that I stop gets its grace to clean up, whether or not it logs through `tee`.
9. Nothing that a stopped script started is left once the grace is over.
10. The program signals no processes but its own scripts'.
11. Wherever a listing's scripts differ, the listing marks it. What it shows as plain text, every one of them printed.
12. The record has what each script really printed.
13. If I mistype a number or a name, so that it isn't one that I was shown, no script gets that answer.
14. Colors never change whether a prompt is spotted, or is destructive.

## Other rules that a user would notice
- For a pattern's slots, a letter is one of any alphabet, and a digit is 0 to 9. A combining mark is neither. Patterns read a line as it's shown, so `\xNN` is four characters to them.
- A tab at a pattern's end is a part of it. A pattern that's in the plan twice counts once.
- A group keeps its number only if it has the same questions and is shown with the same lines. So `vary` or `unvary` can give the same scripts a new number.
- A script has left its question as soon as it prints anything more, exits or is told to stop. That includes output from a job that it runs in the background. If the output shows nothing, as with a bell or a space, the prompt is asked again as a new question. A script that pauses, ends its prompt's line and only then reads has to be queued by hand.
- A script that can't be fully seen is still answered, so rule 2 holds only as far as it can be seen. README.md has to list every case in which an answer can land on a later question.
- A script with a filter or non-blocking output isn't answered if it's never seen waiting, as when it only checks its input between sleeps. Nor is one that has written anything since its question, and prints into a pipe that nobody is seen to read.
- A script that isn't in the wait that it was in when its question was spotted keeps an answer only if that wakes it. One that wasn't seen waiting then is let off, if it has no filter or non-blocking output and another of its processes may be checking the input.
- If the operator is gone, because the terminal hung up or the input ended, each script runs on to its next declared question, and is stopped there. One at an undeclared prompt waits, so the program stays until it gets SIGTERM.
- A paused terminal or a locked record may hold up the scripts, despite rule 7. No output is read and no signal is handled while the terminal is paused, or while the record is being written, which takes 2 seconds each time if it's locked. A script runs on until its pipe is full, and one that's being stopped may wait that much longer for its SIGTERM.
- Answers are recorded in the clear. The record is created readable by its owner alone.
- A line counts as a prompt once its script has been quiet for 100 ms. New questions are listed when none has come for half a second, or after 3 seconds at most.
- Standard output and standard error are read as one. Blank lines, indentation, colors and text that was overwritten or erased are left out, and other control characters are shown as `\xNN`.
- An answer is echoed into its script's context, so scripts that got different answers aren't grouped at a question that follows closely, unless a slot covers the difference. It gets a line of its own if it would overwrite any text.
- In a line that was printed over, a prompt may end where the last text did, or at the line's end. What's left there of a question that was already asked isn't a new one.
- If several wordings match a prompt, the largest `context_lines` is used.
- A warning counts even if it was overwritten or erased, or it's in the part of a long line that was lost. The `!` line is then the text as it stood. In a line of over 64 KB, the parts of a wording with a `*` may count even if they're out of order.
- An answer that a script read only the start of ends a warning. A destructive wording in the answer itself isn't one.
- A script's name is one word, with no colon or comma. A plan with an unknown field or a repeated name is refused, and so is a wording with a color code, a direction mark or a control character other than a tab. A `*` can stand in for those.
- An answer is what follows the colon and one space. It has at most 4,095 bytes and no control characters, and counts only once its line has ended. At a terminal the whole line has to be under 4,095 bytes, since a longer one is cut without a sign.
- An answer with any number that hasn't been shown yet is refused. A listing counts as shown once its printing has begun, even if the terminal is paused.
- A number that's typed twice counts once, and so does a question that's under several of the numbers. A script that's under them with an old question and a new one is reported for both: as answered, and as no longer on that question.
- A destructive question refuses an answer only if it would get it along with another. One that's left out, or is no longer waiting, doesn't count. A wrong number is reported before a wrong name, and both before that.
- A script that has printed into a filter since its question has moved on, even if the filter shows nothing. It can then be queued by hand.
- If a script reads only the start of an answer, the rest is taken back, and the record has the part that it read. After a first key, the rest is given only when the same process waits again for a key, or, if that has ended, a new one that reads a key and has printed nothing. It has a second for that, or 10 behind a filter so long as it doesn't stop reading.
- Answers are reported in the order they were typed. A script that's being answered can't be queued, and is stopped only once it has read the answer or that has been taken back.
- If the record can't be written, no answer is sent, and its questions are listed again. The missing entries are saved with the next ones, after 4,096 spaces unless the file was only locked. The record can't be the plan's own file. Later runs add to the same file, and number their questions from 1 again.
- One Ctrl-C only drops the half-typed line. At a terminal, so does a Ctrl-D, though after some text it takes two. Two Ctrl-Cs within 3 seconds, or SIGTERM, act as `quit`.
- A script that's stopped has its processes paused for a moment, so that they all get SIGTERM before any runs on. They then get SIGCONT. A process that its cleanup starts gets no SIGTERM. Processes that are slow to pause are waited for, up to 2 seconds for each script, which gets no answer until it has been told.
- Every script's shell runs below two more shells, in their process group. `kill 0` works as usual, but `kill -- -$$` finds no group. If that shell itself dies of SIGINT or SIGPIPE, it counts as exiting with 130 or 141, and what it started is left alone.
- A process is a `tee` if `ps` gives it that name.
- A script has no terminal, and never sees its input end. It inherits descriptor 63 for that.
- What a script leaves running when it exits is left alone. If that still has the script's output open, it can write there for 3 more seconds, and the script's end is reported only then. A later write gets SIGPIPE. Stopping a script, or killing this program, ends all that the script started.
- A script that can't be started, as when there are too few file descriptors (each takes nine), fails alone.
