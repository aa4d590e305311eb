# Enough Scanners Have Spoken

`enough` streams an app submission to several checkers at once, and stops each one as soon as its answer can no longer affect the decision. It prints accept, reject or human review, with the verdicts that settled it. It runs on Linux.

    stet release -o out/enough
    out/enough example/marketplace.policy example/torch.app

The usage is `enough [--size BYTES] POLICY [UPLOAD]`. Without UPLOAD it reads standard input, and it doesn't wait for more than it needs:

    $ { echo 'permission: read-sms'; sleep 3; } | out/enough example/marketplace.policy
    reject
    settled by:
      permissions  fail     asks for read-sms
    not needed:
      size
      open-source
      contract
      gambling
      tracking
      adverts

It exits with 0 to accept, 1 to reject and 3 for human review. It exits with 2 if there's no decision, as for a bad policy, an upload that can't be read or can't be delivered to a checker, or an upload file that changes during its review. A pipe whose writer died looks like a finished upload, so pass `--size` if you know how long it should be. If someone else chose the upload's name, write it as `./NAME`, or it could be taken for an option or for `-`, which is standard input.

## A policy
    checker size     within 30s  fails with 3  runs ./size.sh 1000000
    checker mit      within 5s   fails with 3  runs ./manifest-has.sh 'license: MIT'
    checker contract within 5s   fails with 3  runs ./manifest-has.sh 'contract: [0-9]+'

    accept if all of (size, any of (mit, contract))

Conditions are `all of (…)`, `any of (…)` and `at least N of (…)`. They nest, and may mention a checker more than once. `#` begins a comment.

A checker reads as much of the upload as it likes on standard input, and answers by exiting. 0 is a **pass**, and the code after `fails with` is a **fail**. Any other code, a signal, a timeout or a failure to start is **unknown**. So pick a code that the checker doesn't crash with: Python, Node and Java crash with 1. The first line that it prints is shown beside a pass or a fail.

An upload is accepted if the passes alone meet the condition, and rejected if it couldn't be met even had every unknown passed. Otherwise it goes to human review.

The checkers in example/ read a manifest through manifest-has.sh. It ignores a UTF-8 byte-order mark at the start, and spaces, tabs and carriage returns at either end of a line. The manifest ends at the first line that's then empty.

A command is quoted as for a shell, but no shell runs it, and nothing in it is expanded. So a policy is refused if a command has one of these, outside a comment and not escaped by a backslash:
- An unquoted operator, such as `;` or `|`.
- A `$` that's unquoted or in double quotes, unless a space, a tab, the end of the line or the closing double quote comes next. So `end$` loads, but `$WORD` and `$'\t'` don't.
- A backtick in double quotes.
- An unquoted `*`, `?` or `[`, or an unquoted `~` that begins a word.

Use single quotes if the text is meant as written, or else ask for a shell, as in `sh -c './content.sh "$BANNED"'`.

A checker starts in the policy's folder, with your rights and no sandbox. When it's no longer needed, it's killed with SIGKILL, along with all that it started. What it has started is killed when it exits or times out, too. They're all paused before any is killed, so that none sees its input end early, even in a pipeline of the checker's own. That isn't promised if `enough` crashes or is killed with SIGKILL, for a process that it can't kill, or for a pipe whose writer ends by itself. A checker's own process dies with its parent, so killing that parent counts as ending by itself.

Checkers share standard error with `enough`, whose own messages wait their turn if that's full, and hold nothing up. At the end, any that can't be written within a second are dropped.

When `enough` has ended, nothing that a checker started is still running, even if that checker killed its parent. That isn't promised if `enough` itself is also killed with SIGKILL, or for a process that it has no right to kill, along with what's running under that one.

Children that `enough` began with, such as the gpg in `enough POLICY < <(gpg -d app)`, are left alone. But a daemon that one of them leaves behind during the review can't be told from a checker's, so it may be killed too. A plain pipe, as in `gpg -d app | enough POLICY`, isn't affected.

## Checkers that wait
A checker normally starts at once, on a pipe. Two optional clauses, in this order and just before `runs`, make it wait:

    checker zip within 5s fails with 3 after (size, permissions) waits 2m for a file runs unzip -tq {upload}

**`after (NAMES)`** lists checkers that are declared earlier. This one's turn comes as soon as each of them has answered, with any verdict, or is no longer needed. However late it starts, it gets the upload from the first byte. The condition still has to mention those that are listed.

**`waits TIME for a file`** waits, from the checker's turn, for the upload to end and to match any `--size`. Meanwhile the upload is read as fast as it comes. If it hasn't ended in TIME, the checker never starts, and is unknown, with a detail such as `no whole upload after 120s`. Otherwise each argument that's exactly `{upload}`, quoted or not, becomes the absolute path of a file that holds the whole upload, and standard input gives it too. The file is the checker's own, to overwrite, rename or remove.

A policy is refused if a checker has this clause and no `{upload}` argument, or the reverse. Nothing is replaced inside a longer argument, so for a shell write `sh -c 'scan "$1"' sh {upload}`.

`within` runs from the checker's start, so no waiting counts against it. A checker that stops mattering while it waits never starts, and is listed as not needed.

**Disk space.** $TMPDIR needs room for one copy of the upload, and one more for each checker that waits for a file. So a 1 GB upload with three such checkers takes up to 4 GB, until the review ends. `after` needs no further copy. If a copy can't be stored, there's no decision. While a checker waits for a file, only its TIME and `--size` limit how much of an endless upload is stored.

## Trying again
An optional clause, just after `fails with CODE`, gives a checker that crashes another go:

    checker scan within 30s fails with 3 tries 3 after (size) runs ./scan.sh

**`tries N`** allows N tries in all, from 1 to 10. Without it there's one. If a try ends as unknown and one is left, the same command is run again with no pause, and a line goes to standard error:

    enough: scan: killed by signal 11; trying again

A pass, a fail and running out of time (`timed out` or `no whole upload`) are final. Each try has the whole of `within`, gets the upload from the first byte, and finds its TMPDIR as the last one left it. The report shows only the last try's verdict and detail.

A checker hasn't answered until its last try has ended, so those that come `after` it keep waiting. If it stops mattering before then, it's stopped and listed as not needed.

A try may have changed its file, so a checker that waits for one gets a new copy at the same path, and its next try starts once that's made. The old copy is removed first, with all that's beside it, so trying again takes no more disk space. But a file that a try has moved or linked into its TMPDIR stays there, and takes room of its own.

## What's proved
These hold for every condition, any number of checkers, and every order of verdicts. They go by the verdicts that the program has recorded. That each checker's exit is noticed and recorded promptly, and under the right name, is only tested. A checker is *dismissed* when the program marks it as not needed.
- **The decision.** It's one that no outstanding verdict could overturn. There is one as soon as that's so, and every outstanding checker is then dismissed.
- **Unknowns.** Accept and reject both stand whatever the unknown checkers would have said. Only exit code 0 is a pass, only the policy's code is a fail, and neither counts if it's seen after the checker's time limit. No upload is accepted without a pass, or rejected without a fail.
- **Starting.** A checker is only started while it's still needed, and once each one in its `after` list has answered or been dismissed. One that waits for a file is only started once the upload has ended and matched any `--size`. It runs its own command, in which nothing but `{upload}` arguments is replaced.
- **Waiting.** A checker's turn comes as soon as each one in its `after` list has answered or been dismissed. One whose wait for a file runs out is unknown.
- **Tries.** No checker is started more often than its `tries` allow, or once it has answered. Only a try that's unknown is set aside for another, and a crash is never a pass or a fail. That a checker that keeps crashing gets all its tries is only tested.
- **Stopping.** No checker is dismissed while its answer could change the decision, and each is dismissed as soon as it can't. That second half holds while at most 12 outstanding checkers are each mentioned more than once. With more, one may be started, or run longer, when it didn't have to. After a verdict, a stop is sent to each checker that it dismissed, and to none that's still needed.
- **Leftovers.** No checker starts until the system has agreed to hand the program any process that a checker leaves behind. The program looks for those when the review ends, with or without a decision. That leaves out a panic, and being killed by a signal that it doesn't catch. That they're all found and killed is only tested.
- **The bytes.** What a try is sent is the upload from its start, with no byte skipped, repeated or out of order. The end of its input is only queued after the last byte. This covers the way from the program's temporary copy of the upload to the queue for the checker's pipe, and assumes that the disk reads back what was written.
- **The pipe.** While a try runs, its pipe is only closed once that queue has ended and is empty, or when the system says that nobody has it open. If a write fails while somebody does, the pipe isn't written to again or closed. That the bytes leave the queue intact, and that such a failure gives no decision, are only tested.
- **Copying.** Copying the upload to a checker's file only succeeds once its full length has been written, with each piece in its place.
- **The report.** The rows under "settled by" are verdicts that were recorded, are enough by themselves, and have none to spare. The printed decision is the review's, and is printed before the temporary folder is removed. Exit codes 0, 1 and 3 come only after that report is printed, and match it, except that `--help` exits with 0 when it's the only argument.
- **The policy.** One that loads has a condition that names only its own checkers, mentions every one, and asks for between one and all of each list. No two checkers share a name. An `after` list names only earlier checkers, and a checker has an `{upload}` argument just when it waits for a file.

## What's checked at run time
The program panics, with no decision and exit code 101, if a checker is started while it's still running, or exits without having been started. It isn't proved never to panic, or always to finish.

## What's only tested
- That a policy is read as it was written, and that a command with a shell's operator or expansion is refused. The words of 2,000 drawn commands are compared with a real shell's, for those that load.
- Carrying the upload from its source to the temporary file, noticing that its file has changed, and going on with a checker whose pipe was full.
- That every needed checker is started, and gets the upload in good time, even among 1,000.
- When a wait for a file runs out, that each checker's path leads to a whole copy that's its own, and that preparing it holds up no other checker.
- That a further try does start, with no pause, the same TMPDIR and a whole file in the old one's room, that none follows a timeout, and the line on standard error.
- Measuring how long each try took. That includes a program that's paused, and one that's busy with 600 checkers.
- That no process sees its input end as its try ends. That's tried with 47 arrangements of processes, for each way of ending.
- That the decision is printed promptly once it's settled, and that 30,000 nested folders are removed in seconds.
- That a full standard error holds nothing up, and that messages arrive whole and in order. The compiler checks that they only take a call that can wait if the system won't open standard error in another way.
- How the example's checkers read a manifest.
- All that the system does: pipes, signals, killing a checker at its time limit, killing its descendants even if it has killed its parent, and making and removing its TMPDIR.

src/main.tests tries those on a simulated machine with faults, and test/ with real processes, up to a gigabyte. The decision rules are also compared with a separate model that tries every outcome of five checkers, and so is the time at which each try starts.
