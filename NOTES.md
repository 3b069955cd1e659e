# Notes

## Open questions
- SPEC.md reports each entry as signaled, gone or changed. An entry that passes every check can
  still be refused by the kernel. None of the three is true of it, so it's reported as `failed`.
- SPEC.md doesn't define a near miss. Here it's a process in the tree that would match if one test
  came out differently, or whose answer is unknown, or that matches but has to be spared.
- SPEC.md doesn't say whether the root belongs to its tree. Here it does, so it can be a target.

## Rules that must always hold
1. Nothing is signaled unless it's in the plan that I reviewed, even if it matches now.
2. A process whose start time or program has changed isn't signaled.
3. A process that no longer matches, or has left the tree, isn't signaled.
4. What can't be read never makes a process match, however I negate it.
5. Part of a name never matches, unless I wrote a wildcard.
6. Making a plan signals nothing, and no process can write itself into a plan.
7. Every entry is reported once, and as signaled only if its signal was sent.
