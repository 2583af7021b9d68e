# Notes

## Open questions
None.

## Rules that must always hold
1. The real run never starts if the rehearsal failed.
2. The real run never starts if the rehearsal went over a limit, or changed a path outside the scope.
3. The real run never starts if the folder or the script has changed since the rehearsal's starting state.
4. A link that leads outside the folder causes a refusal.
5. Each changed path is classified exactly once, and an unchanged path never is.
6. Every difference between the rehearsal's changes and the real run's is reported as a surprise.
7. Rehearsing a script that uses relative paths leaves the original folder as it was, apart from access times.
8. A script or an argument with two dots that count, as README.md defines them, never gets a run, rehearsed or real.
9. Both runs are of the same script, under the name that the user gave and with the same arguments, the rehearsal in a copy and the real run in the folder.
10. Exit code 1 or 2 means that the real run wasn't started, or with `--undo`, that nothing was changed.
11. If a rehearsal changes the original, the user is told, however the run ends, unless the program is killed outright.
12. A script that's found to name the folder through the user's home, or to go by change times, never gets a run, rehearsed or real.
13. A scope pattern that ends in a slash never allows a change to a file or link that isn't below a folder that it matches.
14. With `--backup`, the real run never starts without a whole, checked backup of its starting state.
15. After an undo that says OK, every path that the real run changed is as it was before that run.
16. An undo never changes any other path, inside the folder or outside it, and never loses what was written after the real run's script ended, within the limits that README.md gives.
17. With `--ask`, the real run never starts without a yes, read after the rehearsal's changes were listed. At a terminal, only a yes that's entered after the question counts.
18. Without `--ask`, nothing is asked, and standard input isn't read.
19. While Ctrl-Z has the program stopped, the script is stopped too.

## Other rules
- An edit is a new kind, contents, link target, mode, owner, access list or extended attribute, or a new modification time for anything but a folder. SELinux labels are ignored.
- A rename is a path that's gone and a new path that match in all of those, including the time. So a file that's moved and changed is a deletion and an addition, and a move over another file is a deletion and an edit.
- Among identical files, renames are paired by name first, and then in order of their paths.
- Folders and links count toward the limits as files do. Moving a folder is one rename for it and one for each path in it.
- Both ends of a rename have to be in the scope. Only `--scope .` covers the folder's own mode and owner.
- What's below a matched folder is in the scope even if that folder was a file before the run, or is one after it. `logs/**/` matches the folders below logs, and not logs itself. A slash can't end an alternative in braces, so write `{a,b}/`.
- A scope pattern can't be absolute, have `..` in it or begin with `!`. An option that takes a value, other than `--scope`, can't be given twice.
- Two runs are compared without their modification times.
- A link leads outside if it's absolute, even to a place in the folder, or if it climbs out and back in. So does a hard link whose file has a name elsewhere. A link that dangles inside the folder is fine.
- A loop of links, a pipe, a socket and a device are refused too. All of these are looked for before the rehearsal and after it, and one that the real run leaves is a surprise.
- A disk that's mounted inside the folder counts as part of it.
- Any change to the original counts against the starting state, even one that was undone or is outside the scope. Files outside the folder that the script reads aren't watched.
- The rehearsal runs a copy of the script, so a helper that's beside it and outside the folder isn't there. A script that climbs out without two dots that count is refused if its rehearsal changes anything around the copy.
- If SCRIPT is a link, the folder part of `$0` is the link's own folder, and `readlink -f "$0"` gives the file, or its copy in the rehearsal. Replacing that link counts as a change of the script, even if it ends up pointing where it did.
- A script in the folder that's saved while the folder is being read isn't rehearsed. It's refused for its two dots if it now has any, and otherwise as changed.
- If a path in the copy has the same device and inode as in the original, nothing is rehearsed, and the exit code is 2.
- Two dots are reported after any other reasons for a refusal: once for each such line of the script, counted from 1, and then once for each such argument, in order. Only a line feed ends a line. If the folder or the script can't be read or locked, that comes first, with exit code 2.
- A compiled program is searched for absolute paths and paths from the home folder, as a script is. Debian's /bin/sh has `$HOME/.profile` in it, so `rehearse ~ /bin/sh …` is always refused.
- An absolute path that leads into the folder is refused even in a comment of the script. Quotes and backslashes don't hide it, nor does an option that it touches, as in `-o/srv/books`. If a disk fails while such a path is followed, the exit code is 2.
- For a path from the home folder, the script's line gives the absolute path, and an argument's line gives the argument as it was typed. Slashes may come first, as in `file://$HOME/books`, but a name may not, as in `logs/~/books`. A tilde that comes soon after an `s~` may be a delimiter, as in `sed 's~^~/srv/books/~'`, so the path after it also counts by itself.
- A word that asks for access or change times counts even in a comment, but only as a whole word of ASCII letters, digits, underscores and dashes. The folder isn't read then, so no other reason for the refusal is given. Each word gets one line, in order of first appearance, with the script before the arguments. One that asks for both, such as `-newerac`, gets the line on access times.
- A run fails if it exits with a code other than 0, is killed, asks at the terminal, or leaves a process running for 2 seconds after it ends. That process is killed. There's no time limit.
- The folder is locked with flock throughout, even while `--ask` waits, and a second run on it stops with exit code 2. A run on a folder above or below it isn't kept out.
- The first SIGINT, SIGTERM or SIGHUP is passed on to the script and all that it started, which get 10 seconds to clean up. The copy is removed, what a real run had done is reported, and the program ends by that signal. A second Ctrl-C, or another signal that ends the program, leaves the copy behind.
- A pause doesn't count toward those 2 or 10 seconds. Its end continues all of the script's processes, even one that was stopped before it. A signal that came during it is passed on first. Where no shell could continue the program, Ctrl-Z only holds the script for a second.
- A copy that can't be removed is named on standard error, and the job goes on.
- If a failure or a signal ends the job during or after the rehearsal, the paths that have changed in the original are listed on standard error, before the reason.
- The report and the script's own output share standard output. If the rehearsal's report can't be written, the real run isn't started.
- A path in the report is quoted if it has a space, a quote or a backslash, and what can't be printed is shown as `\xhh`.
- With `--ask`, the original is looked at before the question as well as after the answer. If it has already changed, the rehearsal is refused and nothing is asked. If it changes during the wait, that's a refusal whatever the answer, and its paths follow any `! the answer was not yes`.
- At a terminal, a job in the background stops just before the question, until `fg`. If printing the question is held up for over a quarter of a second, what was typed meanwhile is dropped too. If the waiting input can't be dropped, the exit code is 2.
- Only a line feed or the end of the input ends the answer, which may be of any length. What follows it is left unread. A byte-order mark, a form feed or any other blank than a space, a tab or a carriage return makes it not a yes.
- A link at the backup's DIR counts as being there, even if it dangles. DIR is checked with `--rehearse-only` too, and before any reason for a refusal is looked for.
- The backup is made after the rehearsal has passed and any question has had its yes, and before the last look. If it fails and the original has changed, that's a refusal, with exit code 1.
- If the real run's changes can't be written to the backup, it keeps everything and can't be undone. That, or a failure to trim it, is told on standard error, and the exit code is still the run's.
- A backup is damaged if its record is, or if a path that the run edited, renamed or deleted is missing from DIR/before, or is a file or link that has been edited there. That holds even if the path is already back. Anything else in DIR is ignored.
- For an undo, a path is as it was, or as the run left it, if the difference wouldn't be an edit. So a file that was only touched since the run is in the way.
- An undo lists every later path below a folder that would have to go, and every missing folder above a path that isn't back, not just the top one.
- A folder that an undo makes again gets its old modification time. One that stayed doesn't.
- An undo never replaces a folder to take an extended attribute off it. It puts back the rest, names the folder and the attribute, and exits with 3. After `setfattr -x`, a second undo says OK.
- An undo makes each file, link or folder under a name that begins with `.rehearse-`, beside its place, and then renames it. If it's killed, the next undo of that backup removes those.
- A folder that stayed gets its owner, attributes and mode back in several steps, with such a name beside it meanwhile. While that name is there, a mix of what the folder had and what the run left isn't in a second undo's way.
- An undo looks at each path again just before it replaces or removes it. If it has changed meanwhile, it's left, and isn't back.
- An undo goes on past a path that it can't put back, and gives the reasons on standard error. It also exits with 3 if all is back but couldn't be synced. A signal stops it between two paths, and it reports before it ends by that signal.
- If its owner may not write to a folder, an undo allows that for one step at a time, and puts the mode back.
