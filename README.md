# Enough Scanners Have Spoken

`enough` streams an app submission to several checkers at once, and stops each one as soon as its answer can no longer affect the decision. It prints accept, reject or human review, with the verdicts that settled it. It runs on Linux.

    stet release -o out/enough
    out/enough example/marketplace.policy example/torch.app

The usage is `enough [--size BYTES] POLICY [UPLOAD]`. Without UPLOAD it reads standard input, and it doesn't wait for more than it needs:

    $ { echo 'permission: read-sms'; sleep 3; } | out/enough example/marketplace.policy
    reject
    settled by:
      permissions  fail     asks for read-sms
    not needed:
      size
      open-source
      contract
      gambling
      tracking
      adverts

It exits with 0 to accept, 1 to reject and 3 for human review. It exits with 2 if there's no decision, as for a bad policy or an upload that can't be read. A pipe whose writer died looks like a finished upload, so pass `--size` if you know how long it should be.

## A policy
    checker size     within 30s  fails with 3  runs ./size.sh 1000000
    checker mit      within 5s   fails with 3  runs ./manifest-has.sh 'license: MIT'
    checker contract within 5s   fails with 3  runs ./manifest-has.sh 'contract: [0-9]+'

    accept if all of (size, any of (mit, contract))

Conditions are `all of (…)`, `any of (…)` and `at least N of (…)`. They nest, and may mention a checker more than once. `#` begins a comment.

A checker reads as much of the upload as it likes on standard input, and answers by exiting. 0 is a **pass**, and the code after `fails with` is a **fail**. Any other code, a signal, a timeout or a failure to start is **unknown**. So pick a code that the checker doesn't crash with: Python, Node and Java crash with 1. The first line that it prints is shown beside its verdict.

An upload is accepted if the passes alone meet the condition, and rejected if it couldn't be met even had every unknown passed. Otherwise it goes to human review.

A command is quoted as for a shell, but no shell runs it, so `$HOME` and `*` aren't expanded, and an unquoted operator such as `;` or `|` is refused. It starts in the policy's folder, with your rights and no sandbox. When it's no longer needed, it's killed with SIGKILL, along with all that it started.

## What's proved
For every condition, and every order of verdicts:
- A decision is one that no outstanding verdict could overturn, and there is one as soon as that's so.
- Accept and reject both stand whatever the unknown checkers would have said. Only exit code 0 is a pass, and only the policy's code is a fail.
- No checker is dismissed while its answer could change the decision, and once all have answered or been dismissed, there is a decision.
- The verdicts that are picked as settling it were really recorded, and are enough by themselves.

## What's only tested
- That a checker is dismissed as soon as it can't matter, and that no settling verdict is spare. Both are compared with a model that tries every outcome. If over 12 outstanding checkers are each mentioned more than once, one may run longer than it had to.
- Reading the policy, passing exits to the proved rules, and printing the report and the exit code.
- All that touches the system: that each checker gets the same bytes whatever the others do, timeouts, signals, and killing checkers and their descendants. src/main.tests does that on a simulated machine with faults, and test/ with real processes, up to a gigabyte and a hundred checkers.
