# Notes

## Open questions
None.

## Rules that must always hold
1. The real run never starts if the rehearsal failed, went over a limit or changed a path outside the scope, or if the folder or the script has changed since the rehearsal's starting state.
2. A link that leads outside the folder causes a refusal.
3. Each changed path is classified exactly once, and an unchanged path never is.
4. Every difference between the rehearsal's changes and the real run's is reported as a surprise.
5. Rehearsing a script that uses relative paths leaves the original as it was, apart from access times and the ways out of the copy that README.md gives. If a rehearsal does change the original, the user is told, however the run ends, unless the program is killed outright.
6. A script or an argument that has two dots that count, or is found to name the folder or to go by access or change times, never gets a run, rehearsed or real.
7. Both runs are of the same script, under the name that the user gave and with the same arguments, the rehearsal in a copy and the real run in the folder.
8. Exit code 1 or 2 means that the real run wasn't started, or with `--undo`, that nothing was changed.
9. A scope pattern that ends in a slash never allows a change to a file or link that isn't below a folder that it matches.
10. With `--backup`, the real run never starts without a whole, checked backup of its starting state.
11. After an undo that says OK, every path that the real run changed is as it was before, in all that counts as an edit. An undo never changes any other path, inside the folder or outside it, and never loses what was written after the script ended, within the limits that README.md gives.
12. With `--ask`, the real run never starts without a yes, read after the rehearsal's changes were listed. At a terminal, only a yes that's entered after the question counts. Standard input is read for nothing else.
13. While Ctrl-Z has the program stopped, the script is stopped too.

## Other rules

### Changes, scope and limits
- An edit is a new kind, contents, link target, mode, owner, access list or extended attribute, or a new modification time for anything but a folder. SELinux labels and a link's attributes are ignored. Two runs are compared without their modification times.
- A rename is a path that's gone and a new path that match in all of those, including the time. So a file that's moved and changed is a deletion and an addition, and a move over another file is a deletion and an edit. Identical files are paired by name first, and then in order of their paths.
- Folders and links count toward the limits as files do. Moving a folder is one rename for it and one for each path in it. Both ends of a rename have to be in the scope.
- Only `--scope .` or `./` covers the folder's own mode and owner. A pattern can't be absolute, have `..` in it or begin with `!`. No other option that takes a value can be given twice.
- A pattern that ends in a slash doesn't match a link to a folder, or a file that becomes a folder or the reverse, though it covers what's below the latter. `logs/**/` doesn't match logs itself. A slash can't end an alternative in braces, so write `{a,b}/`.

### The folder and its copy
- A link leads outside if it's absolute, even to a place in the folder, or if it climbs out and back in. So does a hard link whose file has a name elsewhere. One that dangles inside the folder is fine. A loop of links, a pipe, a socket and a device are refused too. All are looked for before the rehearsal and after it, and one that the real run leaves is a surprise.
- A disk that's mounted inside the folder counts as part of it. If a path in the copy has the same device and inode as in the original, the exit code is 2.
- Any change to the original counts against the starting state, even one that was undone or is outside the scope. Files outside the folder that the script reads aren't watched. A rehearsal that changes anything around its copy is refused.
- The lock is held throughout, even while `--ask` waits, and a second run stops with exit code 2. A copy that can't be removed is named on standard error, and the job goes on.
- A link that leads out of /tmp or $TMPDIR is denied on the way to FOLDER or the backup's DIR, so name its target.

### The script
- If SCRIPT is a link, both runs start the link, and its text is searched through it. `$0` has the link's folder and name, and `readlink -f "$0"` gives the file or its copy. Replacing the link counts as a change of the script, even if it ends up pointing where it did.
- /dev/stdin, or any other link that leads through /proc/self, is turned away as SCRIPT with exit code 2. `/dev/fd/3` with `3< tidy.sh` works.
- The script sees its own date and permissions in both runs, even through a link, but the folders above it have others. A copy of someone else's script is yours unless you're root, and you may always read and run it. The copy has no extended attributes but an access list, if $TMPDIR can hold that.
- A script in the folder that's saved while the folder is being read isn't rehearsed. It's refused for its two dots if it now has any, and otherwise as changed.

### The search of a script and its arguments
- Every argument for the script is searched, and so is a `#!` script, comments included. Any other program is only searched for paths. Debian's /bin/sh has `$HOME/.profile` in it, so `rehearse ~ /bin/sh …` is always refused. FOLDER and SCRIPT themselves may be spelled in any way.
- Two dots count when no ASCII letter, digit, underscore or third dot stands directly before or after them, even where they'd have stayed inside. So `cd ..` and `${TOP:-..}` count, while `1..5` and `...` don't.
- They're reported after any other reasons: once for each such line, counted from 1 and ended only by a line feed, and then once for each such argument. If the folder or the script can't be read or locked, that comes first, with exit code 2.
- A path into the folder is followed anywhere on the disk, and if a disk fails meanwhile, the exit code is 2. Quotes, a backslash that only escapes a character of a name, and an option that it touches, as in `-o/srv/books`, don't hide it. README.md lists what does.
- A path from the home folder counts as if HOME's value were written there, unless HOME is unset or isn't absolute. Slashes may come first, as in `file://$HOME/books`, but a name may not, as in `logs/~/books`. Soon after an `s~`, a tilde may be a delimiter, so the path after it also counts by itself. A refusal gives the script's path in full, and an argument as it was typed.
- The words for access times are `-atime`, `-amin`, `-anewer`, `-used`, `st_atime`, `st_atime_ns`, `getatime` and a `-newerXY` with an `a`. Those for change times are `-ctime`, `-cmin`, `-cnewer`, `st_ctime`, `st_ctime_ns`, `getctime` and any other `-newerXY` with a `c`.
- Those only count as whole words of ASCII letters, digits, underscores and dashes. The folder isn't read then, so no other reason is given. Each word gets one line, in order of first appearance, with the script before the arguments.

### Running, signals and the report
- A run fails if it exits with a code other than 0, is killed, asks at the terminal, or leaves a process running for 2 seconds after it ends. That process is killed. There's no time limit.
- The first SIGINT, SIGTERM or SIGHUP goes to the script and all that it started. After their cleanup, the copy is removed, what a real run had done is reported, and the program ends by that signal. A second Ctrl-C, or another signal that ends the program, leaves the copy behind.
- A pause is by SIGSTOP, isn't a failure, and doesn't count toward the time for a leftover process or a cleanup. Its end continues all of the script's processes, even one that was stopped before, after passing on any signal that came during it.
- If a process can't be stopped within 5 seconds, nothing stays stopped. A disk call that's under way still finishes, and the clock and work that was handed elsewhere go on. Where no shell could continue the program, Ctrl-Z only holds the script for a second. One that comes just as the script ends may be ignored, and `kill -STOP` stops this program alone.
- If a failure or a signal ends the job during or after the rehearsal, the paths that have changed in the original are listed on standard error, before the reason. If the rehearsal's report can't be written, the real run isn't started.
- A path in the report is quoted if it has a space, a quote or a backslash, and what can't be printed is shown as `\xhh`.

### The question
- The original is looked at before the question as well as after the answer. If it has already changed, nothing is asked. Paths that change during the wait follow any `! the answer was not yes`.
- The answer is one line of any length, and what follows it is left unread. It may be in any capitals, between spaces, tabs and carriage returns, but no other blank or byte-order mark. Any other line, or an empty input, is a refusal with exit code 1. A read that fails gives exit code 2.
- From a pipe or a file, a yes that's already waiting counts. At a terminal, all that was typed earlier is dropped, even half a line, and if that fails, the exit code is 2. So is what's typed while the question's printing is held up for over a quarter of a second. A job in the background stops just before the question, until `fg`.

### The backup
- DIR has to be in a folder that exists, and outside FOLDER wherever links lead. A link at DIR counts as being there, even if it dangles. That's checked with `--rehearse-only` too, and before any reason for a refusal is looked for. Only its owner may enter DIR.
- The backup is made after the rehearsal and any question, and before the last look. If it fails and the original has changed, that's a refusal, with exit code 1.
- It's trimmed to the old files and the folders above them once the real run's changes are known, even if that run failed or was interrupted. If those can't be recorded, it keeps everything and can't be undone. That, or a failure to trim it, is told on standard error, and the exit code is still the run's.
- A backup is damaged if its record is, or if a path that the run edited, renamed or deleted is missing from DIR/before, or is a file or link that has been edited there. That holds even if the path is already back. Anything else in DIR is ignored.
- A file or a link is marked as later work if its change time is after the moment when the program saw the script's last process end. So is a new folder, with all that's in it, if both it and the folder above have changed since. A pause or a `kill -STOP` can put that moment off. A backup from before this rule has no marks.

### An undo
- An undo takes no script and no other option, follows no link in the folder, and leaves DIR as it is. It skips a path that's already back.
- A path is as it was, or as the run left it, if the difference wouldn't be an edit. So a file that was only touched since the run is in the way. A refusal lists every later path below a folder that would have to go, and every missing folder above a path that isn't back.
- A folder that's made again gets its old modification time, if the same undo also fills it. One that stayed doesn't, and is never replaced. If its owner may not write to it, an undo allows that for one step at a time.
- Each file, link or folder is made under a name that begins with `.rehearse-`, and then renamed. The next undo of that backup removes any that a killed one left. Such a name also stands beside a folder while its owner, attributes and mode are put back, and a mix of the old and the new isn't in a second undo's way then. Only on a disk that can't swap two names can a kill leave a file missing, as it changes places with a folder.
- An undo looks at each path again just before it replaces or removes it, and leaves one that has changed. It goes on past a path that it can't put back, and also exits with 3 if all is back but couldn't be synced. A signal stops it between two paths, and it reports before it ends by that signal.
