# Notes

## Open questions
- **Should "scripts must use relative paths" be enforced by the kernel?** It's taken as a duty of the script's author. The wrapper catches the likely slips, but it isn't a sandbox.
- **What does a limit that isn't stated mean?** It's taken as 0, and no stated scope as no path, so a forgotten option refuses a run and never allows one.
- **Is a new modification time alone a change?** For a file it's taken as an edit, since retention scripts go by those times.

## Rules that must always hold
1. The real run never starts if the rehearsal failed.
2. The real run never starts if the rehearsal went over a limit, or changed a path outside the scope.
3. The real run never starts if the folder or the script has changed since the rehearsal's starting state.
4. A link that leads outside the folder causes a refusal.
5. Each changed path is classified exactly once, and an unchanged path never is.
6. Every difference between the rehearsal's changes and the real run's is reported as a surprise.
7. Rehearsing a script that uses relative paths leaves the original folder as it was.
