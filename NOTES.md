# Notes

## Open questions about the spec
- **How does a checker give its verdict?** The spec doesn't say. Here it's the exit code: 0 passes, and the policy names the one code that fails. That code has no default, because Python, Node and Java exit with 1 when they crash, and a crash has to count as unknown.
- **Does a crash always mean human review?** Here it doesn't. An upload is accepted if the passes alone meet the policy, and rejected if the policy couldn't be met even had every unknown passed. Only what's between goes to a person.

## Rules that must always hold
1. An early decision is the one that I'd have got by waiting for every checker, whatever they'd have said.
2. A checker that crashes, times out or can't start never gets an upload accepted, and never gets one rejected.
3. A checker is never stopped while its answer could change the decision, and is stopped as soon as it can't.
4. Every checker gets the same upload, in order and for as long as it reads, whatever the others do. None sees its input end before the upload has.
5. The verdicts that I'm told settled the decision are enough to settle it, and none of them is spare.
6. When the program has ended, nothing that a checker started is still running.
