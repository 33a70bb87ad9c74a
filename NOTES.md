# Notes

## Open questions
SPEC.md is a short brief, so these were decided here.
- **Can traffic that the normal period never saw be blamed?** A new version can't have got worse,
  yet it's a common cause. It's reported as `new`, and never as `worse`. The price is that
  traffic which was always fragile, but too rare to show it, is also reported as `new` if it surges.
- **What does a group's size count?** Its requests in the troubled period. For a finding, only those
  that it's credited with.
- **Should uploads outlive the server, or be private?** The brief asks for neither, so they're kept
  in memory, and anyone who can connect can use or drop any of them.

## What must always hold
1. The counts that I'm shown are exactly those in my upload.
2. No failure is credited to two findings.
3. A group is never said to have got worse when only the mix of traffic changed.
4. A group below the minimum size is never blamed.
5. Once my exclusion is confirmed, no later finding is credited with any of its requests.
6. A search in progress never keeps me from testing a guess.
