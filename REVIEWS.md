# Reviews

## 2027-01-07, at c9cdedd
Three bugs. None of them accepts or rejects an upload wrongly.

### What was tried
- About 11,000 drawn policies with real processes, four at a time, against a separate model. They mixed `tries`, `after`, files, crashes, killed parents and spoiled copies. Every decision, verdict, count of tries and copy of the upload was right.
- Uploads: empty, over 4 GiB with further tries, through links, late and silent named pipes, closed and non-blocking input, overwritten or replaced in use, names that aren't UTF-8, and `enough` piped into itself or run as a checker.
- Policies: the edges of `tries` and of times, keywords as names, 990 levels, and up to 200 repeated checkers. None took over 3 s.
- Signals, low limits on open files and file size, a closed or full output, a stalled standard error, and deep folders in a TMPDIR.

### Bugs
**1. While standard error is full, trying a checker again freezes the whole review.**

    checker noisy within 2s fails with 3 runs sh -c 'seq 100000 >&2; exit 3'
    checker flaky within 2s fails with 3 tries 2 runs sh -c 'sleep 0.2; exit 1'
    checker good  within 2s fails with 3 runs sleep 0.5
    accept if any of (noisy, flaky, good)

Run `enough policy example/torch.app 2>&1 > out | { sleep 10; cat > /dev/null; }`, or use any other upload. The pipe stands for a log reader that has fallen behind.
- Right: `accept`, since `good` passes after 0.5 s, and `noisy` is stopped then (NOTES.md, rule 3). That's what happens without `tries 2`.
- Seen: nothing until standard error is read, though every limit is 2 s. Then `human review`, exit code 3, with `good  unknown  timed out after 2s`. A caller that reads errors only after the program's exit was still waiting at 15 s.

**2. Deep folders in a TMPDIR hold back a settled decision for minutes.**

    checker a within 5s fails with 3 runs python3 -c 'import os; os.chdir(os.getenv("TMPDIR")); [(os.mkdir("d"), os.chdir("d")) for _ in range(30000)]; exit(3)'
    accept if a

- Right: `reject` in a second or two. The checker takes under a second, and `rm -rf` removes its folders in 0.7 s.
- Seen: `reject` after 130 s, nearly all of it CPU time. 5,000 levels took 4 s, and 10,000 took 14 s. Given SIGTERM after 3 s, the program ran for 15 s more, printed `stopped: the grace period after a signal ran out`, and left its temporary folder behind.
- A submitter can cause it if a checker unpacks uploads, as with `sh -c 'tar xzf - -C $TMPDIR'`. For each N from 0 to 15, put in a file `lN/d/…/d/f` with 1,900 `d`s, and then a symbolic link `l(N+1)` to that file's folder. That's a 1 KB upload. With `within 30s`, the checker timed out, and the decision came at 134 s.

**3. Signals other than SIGKILL can leave a checker's process running.** This one is minor.

    checker a within 5s fails with 3 runs sh -c 'setsid sleep 6 & echo $! > pid; sleep 0.1; kill -KILL $PPID'
    checker b within 5s fails with 3 runs sleep 3
    accept if any of (a, b)

Send `enough` SIGQUIT, as Ctrl-\ does, after 1 s.
- Right: the `sleep 6` is gone once `enough` has ended (rule 6). The only signal that README.md excepts is SIGKILL.
- Seen: it runs on. SIGUSR1, SIGALRM and SIGXCPU do the same. Even if no checker kills its parent, all four leave the temporary folder behind.

### For the owner to decide
README.md or NOTES.md names each of these gaps. Each was tried, and could hurt a user.
- **A cut-off upload can be accepted.** Without `--size`, the first 10 bytes of a bad app were accepted from a pipe. With `--size 9000000`, a file of 5,000,000 bytes was accepted by a checker that only reads the start. Should a file of the wrong size be refused at once?
- **The file that's there afterward may not be the one that was accepted.** A bad file was renamed over a good one during its review, and the answer was `accept` with no warning. So it was after `cp -p` of a bad file with the same size and time.
- **Two mistakes in a command still load, and accepted an app that mentions a casino.** One is `sh -c '! grep -q casino {upload} || exit 3'` with no `waits` clause. The other is `./content.sh {casino,poker}`. Should they be refused?
- **What's left of one try can spoil the next one's work.** A piped checker killed its parent, and a process that it left overwrote the copy that the second try had saved in their TMPDIR. A bad app was accepted.
- **A low limit on open files sends good uploads to human review,** even with `tries 3`. That was 40 checkers under `ulimit -n 64`.
- **With over 12 repeated checkers, one that can't matter may run.** With 20 it did, and the decision was right.

## 2027-01-07, at ff2369a
A second review of the same code, which looked where the first didn't. Four more bugs. The first two can get a bad upload accepted, and so can the third, which is only in the example's checkers.

### What was tried
- How checkers end: each of the 64 signals sent to a checker and to its parent, also with the caller's signals ignored or blocked. Stopping pipelines, traced processes, 2,000 daemons, and one whose main thread has exited.
- About 1,100 runs in which strace made a system call fail. Only a failed write to a checker's pipe gave a wrong accept or reject.
- Uploads from a socket that's reset, a terminal that hangs up, and /proc. Odd `--size` values, policy paths, TMPDIRs, environments, commands, line endings and remarks.
- Replacing the program, the policy's folder and the temporary folder during a review, and signals while it cleans up.
- A gigabyte beside 1,000 idle checkers or 8 chatty ones, a chain of 5,000 `after`s, 3,000 tries, 500 repeated checkers, and 400,000 files in a TMPDIR. None took over 8 s. 1,500 reviews, 16 at a time, lost no remark.

### Bugs
**1. As a checker is killed, a scanner that it runs under `timeout` in a pipeline sees its input end early, and has time to act on it.** Put this in scan.sh:

    while read -r line; do case $line in *casino*) exit 3;; esac; done
    echo clean >> results

Run `{ echo 'name: dice'; sleep 1.3; echo casino; } | enough policy`, with:

    checker scan within 1s fails with 3 runs sh -c 'tr A-Z a-z | timeout 60 sh scan.sh'
    accept if scan

- Right: nothing is written to `results`, since no checker sees its input end before the upload has (NOTES.md, rule 4). That's what happens without `timeout 60`.
- Seen: `human review`, but `clean` was written in 20 runs of 20. So it was when the checker was stopped as not needed. With no pipeline and no `timeout`, it was written too if the checker killed its parent.

With `tries`, this can change the decision. Here save.sh keeps the upload for its next try, and its second line stands for a crash:

    cd "$TMPDIR"
    [ -e tried ] || { touch tried; (sleep 0.2; kill -SEGV $$) & }
    [ -e saved ] || tr A-Z a-z | timeout 60 sh -c 'cat > app && : > saved'
    ! grep -q casino app || exit 3

Run `{ echo 'name: dice'; sleep 1; echo casino; } | enough --size 18 policy`, with:

    checker a within 5s fails with 3 tries 2 runs sh save.sh
    accept if a

- Right: `reject`, as in all 100 runs without `timeout 60`.
- Seen: `accept` in 13 runs of 100.

**2. If a write to a checker's pipe fails, the checker takes what it has for the whole upload, and its pass counts.** I only saw this by injecting the error, which Linux gives when it has no memory for the pipe.

    checker a within 5s fails with 3 runs example/content.sh casino
    accept if a

Run:

    { seq 200000; echo casino; } > app
    strace -o /dev/null -e inject=write:error=ENOMEM:when=5 enough policy app

- Right: anything but `accept` (rule 4). Without the fault it's `reject`, and a failure to read or store the upload gives no decision.
- Seen: `accept`, exit code 0 and no warning, in 20 runs of 20. `--size` doesn't help. In the same way, a checker that fails a short input got a good upload rejected.

**3. The example's checkers misread a manifest with a byte-order mark, a space on its blank line, or Windows line endings.** Pipe each of these to `enough example/marketplace.policy`:

| Upload | Right | Seen |
|-|-|-|
| `printf '\357\273\277permission: read-sms\nlicense: MIT\n\nx\n'` | Not `accept`, since it asks for read-sms | `accept` |
| `printf 'name: a\nlicense: secret\n \nlicense: MIT\n'` | `reject`, since MIT is only named after the blank line | `accept` |
| `printf 'license: MIT\r\n\r\nx\r\n'` | `accept`, since the permission checker reads such lines | `reject`, with `not in the manifest` |

**4. A signal can end the program with a decision printed, or with its temporary folder left.** This one is minor.

    checker a within 1m fails with 3 runs sh -c '(cd $TMPDIR; seq 50000 | xargs mkdir); touch made'
    accept if a

Send `enough` SIGTERM 0.3 s after `made` appears.
- Right: it ends by that signal "with no decision" (NOTES.md), or else it accepts with exit code 0.
- Seen: about 2 s after the signal it prints `accept` and the report, and then ends by the signal, with status 143. SIGINT and SIGHUP do the same.
- If the checker is still running, two SIGINTs 0.3 s apart leave its folders behind. With 200,000 folders side by side, one SIGTERM took 15 s, and left the temporary folder too.

### For the owner to decide
- **A review can mix two releases of a policy.** It was started as `enough current/policy app`, and the link `current` was then moved to the next release. A checker that came `after` another ran in the new folder, under the old policy. A banned word had moved from its list to the other's, so an app that each release rejects was accepted. Should a review keep to the folder that it began in?
- **Preparing a file has no time limit,** as NOTES.md says. While the system refused new threads, a checker with `within 1s` and `waits 1s` had no verdict after 8 s, when I stopped it. If even the first thread is refused, the exit code is 102, which README.md doesn't list. Both faults were injected.
- **Two odd sources get a short upload accepted, without `--size`.** `cat policy | enough /dev/stdin` reviews an empty one. From a SOCK_SEQPACKET socket, only 4,096 bytes of a 100,000-byte message were reviewed.
- **On a terminal with `stty tostop`, a checker that prints a warning is unknown,** with `tried to use the terminal`. So a good upload goes to human review.
