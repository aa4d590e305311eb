# Reviews

## 2027-01-07, at c9cdedd
Three bugs. None of them accepts or rejects an upload wrongly.

### What was tried
- About 11,000 drawn policies with real processes, four at a time, against a separate model. They mixed `tries`, `after`, files, crashes, killed parents and spoiled copies. Every decision, verdict, count of tries and copy of the upload was right.
- Uploads: empty, over 4 GiB with further tries, through links, late and silent named pipes, closed and non-blocking input, overwritten or replaced in use, names that aren't UTF-8, and `enough` piped into itself or run as a checker.
- Policies: the edges of `tries` and of times, keywords as names, 990 levels, and up to 200 repeated checkers. None took over 3 s.
- Signals, low limits on open files and file size, a closed or full output, a stalled standard error, and deep folders in a TMPDIR.

### Bugs
**1. While standard error is full, trying a checker again freezes the whole review.**

    checker noisy within 2s fails with 3 runs sh -c 'seq 100000 >&2; exit 3'
    checker flaky within 2s fails with 3 tries 2 runs sh -c 'sleep 0.2; exit 1'
    checker good  within 2s fails with 3 runs sleep 0.5
    accept if any of (noisy, flaky, good)

Run `enough policy example/torch.app 2>&1 > out | { sleep 10; cat > /dev/null; }`, or use any other upload. The pipe stands for a log reader that has fallen behind.
- Right: `accept`, since `good` passes after 0.5 s, and `noisy` is stopped then (NOTES.md, rule 3). That's what happens without `tries 2`.
- Seen: nothing until standard error is read, though every limit is 2 s. Then `human review`, exit code 3, with `good  unknown  timed out after 2s`. A caller that reads errors only after the program's exit was still waiting at 15 s.

**2. Deep folders in a TMPDIR hold back a settled decision for minutes.**

    checker a within 5s fails with 3 runs python3 -c 'import os; os.chdir(os.getenv("TMPDIR")); [(os.mkdir("d"), os.chdir("d")) for _ in range(30000)]; exit(3)'
    accept if a

- Right: `reject` in a second or two. The checker takes under a second, and `rm -rf` removes its folders in 0.7 s.
- Seen: `reject` after 130 s, nearly all of it CPU time. 5,000 levels took 4 s, and 10,000 took 14 s. Given SIGTERM after 3 s, the program ran for 15 s more, printed `stopped: the grace period after a signal ran out`, and left its temporary folder behind.
- A submitter can cause it if a checker unpacks uploads, as with `sh -c 'tar xzf - -C $TMPDIR'`. For each N from 0 to 15, put in a file `lN/d/…/d/f` with 1,900 `d`s, and then a symbolic link `l(N+1)` to that file's folder. That's a 1 KB upload. With `within 30s`, the checker timed out, and the decision came at 134 s.

**3. Signals other than SIGKILL can leave a checker's process running.** This one is minor.

    checker a within 5s fails with 3 runs sh -c 'setsid sleep 6 & echo $! > pid; sleep 0.1; kill -KILL $PPID'
    checker b within 5s fails with 3 runs sleep 3
    accept if any of (a, b)

Send `enough` SIGQUIT, as Ctrl-\ does, after 1 s.
- Right: the `sleep 6` is gone once `enough` has ended (rule 6). The only signal that README.md excepts is SIGKILL.
- Seen: it runs on. SIGUSR1, SIGALRM and SIGXCPU do the same. Even if no checker kills its parent, all four leave the temporary folder behind.

### For the owner to decide
README.md or NOTES.md names each of these gaps. Each was tried, and could hurt a user.
- **A cut-off upload can be accepted.** Without `--size`, the first 10 bytes of a bad app were accepted from a pipe. With `--size 9000000`, a file of 5,000,000 bytes was accepted by a checker that only reads the start. Should a file of the wrong size be refused at once?
- **The file that's there afterward may not be the one that was accepted.** A bad file was renamed over a good one during its review, and the answer was `accept` with no warning. So it was after `cp -p` of a bad file with the same size and time.
- **Two mistakes in a command still load, and accepted an app that mentions a casino.** One is `sh -c '! grep -q casino {upload} || exit 3'` with no `waits` clause. The other is `./content.sh {casino,poker}`. Should they be refused?
- **What's left of one try can spoil the next one's work.** A piped checker killed its parent, and a process that it left overwrote the copy that the second try had saved in their TMPDIR. A bad app was accepted.
- **A low limit on open files sends good uploads to human review,** even with `tries 3`. That was 40 checkers under `ulimit -n 64`.
- **With over 12 repeated checkers, one that can't matter may run.** With 20 it did, and the decision was right.
