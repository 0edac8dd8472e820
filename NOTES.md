# Notes

## Open questions
SPEC.md is a short brief. These are the readings that were chosen, each on the cautious side.

- **Does a window limit the departure, or the whole journey?** The whole journey. A group has to
  be back before the window closes, even at its slowest.
- **Is the return a second departure?** No. A group has one departure, from its camp. It walks
  out, stays for a stated range of minutes and walks back, so a delay on the way out carries over.
- **Is a capacity a number of people, or a flow?** The number of people on the path at one time,
  with both directions counted together.
- **May a group that has already left be moved?** Yes. The server plans, and doesn't know where
  anyone really is, so it never looks at the clock.

## Rules that must always hold
1. No path ever has more people on it than its capacity, however fast or slowly each group walks
   within its stated ranges.
2. A group stays together: it has one departure, and counts once, in full, wherever it may be.
3. A group is only away from its camp within one of its permitted windows.
4. A rescheduling happens whole or not at all. If it fails, every group has exactly its previous
   departure, and if it's confirmed, it survives a crash.
5. Nobody sees my changes before I commit them, and my commit never overwrites a change that I
   couldn't have seen.
6. A time that I'm offered really fits, and a bottleneck names exactly the groups that may be in it.
7. Only a steward can read or change the plan.
