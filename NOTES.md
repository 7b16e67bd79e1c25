# Notes

## Open questions about the spec
- **How alike is "the same recent context"?** Here it's exact: the last two lines that aren't blank, unless the plan gives another number. So scripts that print their customer's name just above a prompt don't group until that prompt's `context_lines` is lowered. Guessing which differences don't matter seemed worse than asking twice.
- **When has a script left its question?** Here, as soon as it prints anything more, exits or is told to stop. That includes output from a job that it runs in the background.
- **What if the operator is gone,** because the terminal hung up or the input ended? Here each script runs on to its next question, and is stopped there. Closing its input would pick the default answer for it.
- **May an answer be a secret?** The spec wants every answer in the record, so none is hidden. The record is created readable by its owner alone.

## Rules that must always hold
1. My answer goes only to scripts that I was shown under that number, and never to one that I left out.
2. A script that has moved on doesn't get my answer, and an answer never lands on a later question.
3. A destructive prompt is never answered for more than one script at a time.
4. No question gets two answers.
5. Scripts are shown together only if they ask the same thing after the same lines.
6. No script gets an answer that isn't in the record.
7. A script that's waiting, chatty or broken doesn't hold up the others.
