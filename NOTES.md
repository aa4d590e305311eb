# Notes

## Open questions about the spec
- Does a checker that kills its parent count as a writer that "ends by itself"? The system kills the checker's own process along with that parent, before the program can pause anything. So if that very process writes to a pipe, the reader sees its input end. It's taken to count. The checker's other processes, such as both sides of a shell's pipeline, aren't affected.
- Should a crash of the program be an exception to rule 12, as SIGKILL is? A panic, or a signal that stands for a fault, such as SIGSEGV or SIGABRT, leaves it no chance to stop the checkers. It's taken to be one.

## Rules that must always hold
1. An early decision is the one that I'd have got by waiting for every checker, whatever they'd have said.
2. A checker that crashes, times out or can't start never gets an upload accepted, and never gets one rejected.
3. A checker is never stopped while its answer could change the decision, and is stopped as soon as it can't. But with over 12 checkers outstanding that are each mentioned more than once, one may run longer than it had to.
4. Every checker gets the same upload, in order and for as long as it reads, whatever the others do. None sees its input end before the upload has. Each try gets it from the first byte.
5. The verdicts that I'm told settled the decision are enough to settle it, and none of them is spare.
6. When the program has ended, nothing that a checker started is still running, even if that checker killed its parent. README.md gives the limits.
7. If a policy loads, none of its commands has a word that a POSIX shell would have expanded.
8. A checker never starts before it has what it waits for, or once it can't matter. If it's still needed when it has that, it starts. Rule 3's limit applies here too: beyond it, a checker that can't matter may still be taken as needed, so it may start, and keep those that come after it waiting.
9. A checker that's given a file finds exactly the whole upload in it, whatever the others do to theirs, and whatever its earlier tries did.
10. A try that crashes never counts as a pass or a fail.
11. No checker is tried more often than its policy allows, or again after a pass or a fail.
12. No checker, or process that it started, is led to take part of an upload for the whole, however its try ends and whatever write fails. The exceptions are SIGKILL of the program, a process that it can't kill, and a pipe whose writer ends by itself.
13. A settled decision is printed promptly, however deep a checker's folders are, and whether or not standard error is read.

## Other rules
- A checker's time limit runs from just before its start until the program sees it end, and includes any time that it then waits for input, but no waiting before its start. An answer that's seen late is late, so if the program is paused or starved of CPU past a checker's limit, that checker has timed out even if it answered in time.
- Checkers that are ready are started in the policy's order, about a millisecond apart, and only once every answer that has been seen is taken into account. One that can't matter by then isn't started, and is listed as not needed.
- A checker's turn comes as soon as each one in its `after` list has answered or is no longer needed. Those that they wait for don't count.
- For `waits`, the upload has ended when the program has read its end, even if it's a file. An end that's seen late is late, as an answer is. One that was read before the checker's turn is always in time, and preparing the file doesn't count against either of its limits.
- A checker's file is named `upload`, and is alone in a folder that isn't its TMPDIR. Files are prepared one at a time, in the policy's order, and only for a checker that's needed and whose wait is over. If the checker stops being needed, its file is given up, and a failure to store that one doesn't matter.
- A try that can't start is tried again, as one that crashes is. A crash that's seen after the try's time limit has run out of time, so it's final, though its detail still names any signal.
- A checker that's to be tried again takes its place among those that are ready, or that await a file. If it stops mattering before that try starts, the `trying again` line has still been written.
- By rule 9, each further try waits for a new copy of the upload, at the same path. The folder of the old one is removed first, with all that's in it. A file that a try has moved or linked into its TMPDIR stays there, and takes room as anything else there does.
- Human review can be an early decision too, once no outstanding verdict could lead to anything else.
- Where several sets of verdicts would settle the decision, the report prefers checkers that come first in the policy. The other verdicts are under "also answered", and which those are depends on timing.
- What has been read of the upload is kept in a nameless file in $TMPDIR, so there has to be room for it. It's read a little ahead of the fastest checker, or as fast as it comes while one waits for a file, and no further than the decision, so a program that's piping it in may get SIGPIPE.
- A piped upload doesn't need `--size`. Without it, whatever arrives before the pipe closes is reviewed as the whole, and may be accepted.
- If the upload can't be read or stored, can't be written to a checker that still has its input open, or is found not to match `--size`, the checkers are killed and there's no decision. A decision that's settled before then stands. For a failed write, that takes in every checker that has ended by then, and for the other failures, only the answers that the program has already taken into account. A checker's input is open while any of its processes has it open, and a failed write isn't tried again.
- If the upload is a file, and its size or modification time changes before the checkers have all been stopped, there's no decision, not even an early one. Renaming, removing or replacing it is no change: the decision is about the file that was opened. Standard input that's partly read already, or open for writing too, is treated like a pipe.
- Each checker gets a TMPDIR of its own, which is removed at the end, after the report is printed. So a great many folders can delay the program's exit. Checkers write errors to the program's standard error. A remark is cut at 200 bytes, and its control characters are replaced.
- Checkers are trusted. One that an upload takes over can reach the others' files too.
- A checker that kills its parent is unknown. What it started runs on, with its input open but given no more, until the review ends or any checker's file is replaced for another try, and is killed before the decision is printed. A process that the program has no right to kill is named on standard error, and one that's stuck in the kernel is given up on after 10 s. The decision stands in both cases.
- If the system won't pass orphaned processes to the program, as on a Linux without /proc, no checker starts and there's no decision.
- A running checker takes about six open files. One that starts when the hard limit on those has been reached is unknown.
- If $TMPDIR is a link that's in /tmp and leads out of it, there's no decision.
- Any signal that would end the program and can be caught, such as SIGINT, SIGTERM, SIGQUIT or SIGUSR1, stops the checkers, and ends the program by that signal. There's no decision, unless it was settled first. A signal that the program was started with ignored stays ignored, but one that was only blocked counts. SIGKILL ends the checkers too, but leaves their TMPDIR, and they may see their input end just before they die. It also leaves running what a checker that killed its parent had started.
- A message of the program's own that finds standard error full is written later, so it may come after the report, or after what checkers wrote since. The program's exit waits up to a second for those, and the rest are dropped. A checker that writes to a full standard error waits, and its time limit runs.
- A policy is refused if it never mentions one of its checkers, repeats an item word for word within a list, asks for at least 0 or for more than a list has, has a shell operator in a command (any of ``; & | < > ( ) ` `` that isn't quoted, escaped or in a comment), or nests about 1,000 deep.
- An `after` list may end with a comma, as a condition's may. `{upload}` is recognized once quotes and backslashes are removed, so no checker can be given that word as a whole argument.
- By rule 7, an unquoted `~` is also refused just after the `=` or a `:` of an assignment such as `PATH=~/bin`, if the command begins with an assignment, `!`, `command`, `export` or `readonly`. In any other command, as in `env A=~/b scan`, it's passed as written, and so are braces, as in `{a,b}`, which bash would expand.
