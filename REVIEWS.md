# Reviews

## 2027-01-07, at fee708d
I tried the built program as root, on ext4:
- `--ask` with odd answers, a socket, a closed or non-blocking input, a terminal with Ctrl-Z, `bg` and `fg`, the program piped into itself, and the folder edited, replaced or removed during the wait.
- A backup and its undo with 25 odd names, times from 1901 to 2446, 1,100 levels of folders, access lists, set-ID bits, 30,000 hard links and 30,000 identical files.
- FOLDER, DIR and TMPDIR behind links, scope patterns at their edges, scripts of up to 13 MB, `nohup`, Ctrl-C and `kill -9`.

I didn't try another user, a full disk or a mount. No real run started without a yes.

### Bugs, worst first
Each begins with books/ledger, books/logs/jan.log, books/logs/jan.tmp and an empty books/archive. tidy.sh is beside books, has mode 755, and is `#!/bin/sh` and the line that's shown.

**1. A script that goes by its own date passes its rehearsal, and then deletes files beyond the scope and limits.**
- Input: `touch -d 2026-01-01 books/logs/*`, a new tidy.sh with `find logs -type f ! -newer "$0" -delete`, and `echo yes | rehearse books tidy.sh --ask`.
- Right: 2 deletions are listed and refused, with exit code 1, as they are when tidy.sh is inside books. Both runs are to be of the same script, and modification times and modes aren't among what README.md says a copy can't keep.
- Seen: `The rehearsal changed nothing.` and the question. The real run then deleted both files, with exit code 3. In the rehearsal, `stat "$0"` shows 1970-01-01 and mode 700.
- The mode gives a false alarm too. With `cp "$0" archive/` and `--scope archive --max-additions 1`, the right answer is OK. It exits with 3, and `added both times, but differently (mode 700 became 755)`.

**2. An undo loses what was written just after the real run.**
- Input: add a 400 MB file books/big, and run `rm logs/jan.tmp` with `--scope . --max-deletions 1 --backup kept`. From another shell, 0.2 seconds after the real run's script has ended, `echo 200 >> books/ledger`. When the program has ended, `rehearse books --undo kept`.
- Right: the ledger keeps its new line. README.md says "Later work at other paths stays", and rule 16 of NOTES.md says that an undo never loses what was written after the real run. The warnings about other programs are about the last look and the undo itself.
- Seen: the report lists the ledger as an edit that the real run made, with exit code 3, which invites an undo. That put the old ledger back and said OK. The new line is neither in the folder nor in the backup.

**3. A rehearsal writes into the original through an absolute path that's a link to a file that isn't there yet.**
- Input: `ln -s "$PWD/books/logs/new.log" out.log`, a tidy.sh with `echo hi >> /full/path/to/out.log`, and `rehearse books tidy.sh --rehearse-only`. A link to a log is like that just after the log was rotated.
- Right: it's refused beforehand, and books is left alone. README.md promises that for an absolute path into the folder, "even if the path goes through a link", and it's what happens once new.log exists.
- Seen: it was rehearsed, and made books/logs/new.log in the original. It was refused afterward, with that path listed.

**4. Nothing can be rehearsed if TMPDIR has a default access list.**
- Input: an empty folder on the same disk as books, with a default access list that names one more user. With that as TMPDIR, rehearse `rm ledger` with `--scope . --max-deletions 1`.
- Right: OK. README.md only asks that TMPDIR has room and lets programs run.
- Seen: exit code 2, and `the copy of . isn't like the original, which is changing or needs TMPDIR on the same kind of disk`. Neither is so.

**5. A link's extended attributes aren't seen or brought back.** Only root can set these.
- Input: a link books/l to ledger, with the attribute `trusted.x`. Run a script that gives the link `trusted.y`, with no scope or limits. Separately, run `rm l` with `--backup`, and undo it.
- Right: the first is an edit by NOTES.md, and is refused. The undo brings back `trusted.x`, or doesn't say OK. README.md's lists of what's unseen, and of what an undo can't bring back, have neither.
- Seen: `The rehearsal changed nothing.` and OK, with the attribute set in the original. The undo said OK, and the link had no attributes.

**6. A script that has `/dev/fd/9` in it is refused for naming the folder.**
- Input: books/list holds `logs/jan.tmp`, tidy.sh has `xargs -a /dev/fd/9 rm 9< list`, and the options are `--scope logs --max-deletions 1`.
- Right: OK, as it is with 8 in place of 9. The script names its own descriptor, and opens that by a relative path.
- Seen: exit code 1, and `! the script names /dev/fd/9, but has to use relative paths`.

**7. `--ask` hangs on one kind of input that can't be read.** The last closing note told of this, but neither README.md nor NOTES.md does.
- Input: `rehearse books /bin/true --ask 0>&1 | cat`, where standard input is the writing end of a pipe.
- Right: exit code 2, as the ticket and README.md say. `cat` fails at once on such an input.
- Seen: it was still waiting after 30 seconds. A signal ended it, with no real run.

### For the owner to decide
I saw each of these. All but the last are gaps that README.md or NOTES.md names.
- **A `y` that was meant for the script answers the question.** A script with `rm -i` shows its prompt during the rehearsal, and gets no input. I typed `y` at that prompt, and the real run started as soon as the question was printed. This bears on the open question in NOTES.md. Should what was typed earlier at a terminal be dropped?
- **Files outside the folder can be deleted with an OK.** Both `rm -f "$(dirname "$PWD")"/other/keep`, and `rm -f ../other` in a file that's run as `rehearse books /bin/sh t.sh`, did so in the real run alone. No backup covers them.
- **A rehearsal can delete from the original, even with `--rehearse-only`.** An absolute path with `*` in place of the folder's name did, and so did `cd logs && rm *.tmp` with the folder in an exported CDPATH. It's reported, but there's no backup yet. Should `--backup` come before the rehearsal?
- **The real run can go beyond the limits, and beyond what the yes was for.** With every limit at 0, `find -mmin +1 -delete` deleted a file that came of age during the wait. So did a script that reads a settings file beside itself if there is one, since the rehearsal has none. Both exit with 3.
- **A script that goes by access times uncaught is told OK for the wrong result.** Perl's `unlink grep { -A > 30 } …` spared a file that was last read in 2020, in both runs, and its old time is gone.
- **Some changes pass with no scope or limit,** such as `chattr +i ledger`, and a hard link that replaces an identical file.
- **An undo says OK but leaves hard links apart,** if the run deleted one of a file's two names, or ran `sed -i` on it. Later writes to one no longer reach the other.
- **A sparse file is copied in full.** One of 2 GB that took no room took 2 GB in the copy, in the backup, and in the folder after an undo of its rename. A large disk image could fill any of those disks.

## 2027-01-07, a second look, at e3fef69
The code is as it was for the review above, so its bugs stand. I tried the built program where that one didn't:
- File permissions, as root with no capabilities, which binds it to modes as an owner is: read-only files and folders, folders that can't be listed, and odd umasks.
- A failure of each disk call in turn, injected by `strace`: 2,057 in a run with `--backup`, and 1,102 as a full disk in an undo. Also `kill -9` at each of an undo's 81 writes. No contents were lost, exit code 1 or 2 always meant that nothing had changed, and a second undo always said OK.
- 800 runs with a signal at a random moment, `timeout`, and Ctrl-C, Ctrl-Z and a hang-up at a real terminal during the real run.
- Odd names in the paths of FOLDER, SCRIPT, DIR and TMPDIR, `link/..` in the first and third, paths of 6,000 bytes, TMPDIR and DIR on tmpfs, and a run that moves or removes the user's working folder.
- The script's environment and odd arguments, an option whose value is missing, a script that takes 10 minutes, and a reader of the report that stalls for 6.
- 30,000 arguments, which took 3 seconds. With a `--scope` for each, they took 46.

I didn't try another user, a mount, or a disk that was really full.

### Bugs, worst first
Each begins with the same books and tidy.sh as above.

**8. A rehearsal deletes from the original through an absolute path that the script spells out.**
- Input: `rehearse books tidy.sh --rehearse-only`, with any of these as the script:
  - `printf 'logs/jan.tmp\n/full/path/books/ledger\n' | xargs rm`
  - `echo X/ledger | sed 's/X/\/full\/path\/cur/' | xargs rm`, where cur is a link to books
  - `rm /full/path/\` on one line, and `books/ledger` on the next
- Right: it's refused beforehand, and books is left alone. README.md promises that for a spelled-out path, "even if the path goes through a link", and NOTES.md says that backslashes don't hide one. It's what happens if printf's two paths change places, or if sed has books in place of cur.
- Seen: each was rehearsed, and deleted the original ledger. It was refused afterward, with the ledger listed, at a point where there's never a backup.

**9. After Ctrl-C, a script's cleanup for Ctrl-C doesn't run.**
- Input: `trap 'mv busy ledger; exit 1' INT; mv ledger busy; sleep 3; mv busy ledger`. Run `rehearse books tidy.sh` at a terminal, and press Ctrl-C during the real run's sleep.
- Right: the ledger is moved back, as it is when the script is run directly. NOTES.md says that after SIGINT the script "gets 10 seconds to clean up". Neither it nor README.md says that the script has to catch another signal for that.
- Seen: the script ended at once, and books was left with busy and no ledger, which was reported as a surprise. A Python script that moves it back in a `finally` did the same. A trap on TERM does run.

**10. After Ctrl-Z, the real run goes on deleting while the shell says that it's stopped.**
- Input: `sleep 2; rm ledger`, with `--scope . --max-deletions 1`, at a terminal. Press Ctrl-Z during the real run's sleep.
- Right: the ledger stays until `fg`, as with any stopped job. Someone who pauses a run to think again relies on that, and neither README.md nor NOTES.md warns them.
- Seen: bash said `Stopped`, and `ls` showed the ledger. Three seconds later it was gone, and `jobs` still said `Stopped`.

**11. An undo that takes two tries says OK, but leaves hard links apart and folders with the wrong time.**
- Input: put 5,000 files in books/a, then `cp -al books/a books/b` and `touch -d 2020-01-01 books/a books/b`. Run `rm -r a b` with `--scope . --max-deletions 10002 --backup kept`. Undo it, send SIGTERM as soon as books/a/1 is back, and undo it again.
- Right: what one undo gives, where every file has both its names. README.md says that a second undo "finishes the job", and its two exceptions aren't these. NOTES.md says that a folder that's made again gets its old modification time.
- Seen: OK, with 72 of the pairs now separate files, so a write to one no longer reaches the other. Both folders had today's date. The same can follow `kill -9` or a full disk.
- For the time alone, with no race: add a 3 MB logs/big, run `rm -r logs` with a backup, and undo it under `ulimit -f 1000` and then without.

**12. An owner who isn't root can't rehearse a folder with a read-only file that has both an access list and an attribute.**
- Input: give the ledger the attribute `user.sum` and an access list that names one more user, and then `chmod a-w` it. Rehearse `rm logs/jan.tmp` with `--scope . --max-deletions 1 --rehearse-only`, as its owner. I stood in for one with `setpriv --bounding-set=-all --inh-caps=-all`.
- Right: OK, as it is before the chmod, or without the access list. README.md only asks that it's run as the files' owner, and Python's `shutil.copy2` keeps both with the same rights.
- Seen: exit code 2, and `"ledger (copying its attribute user.sum)": access is denied`.

**13. An attribute whose name isn't UTF-8 stops every run, for a reason that isn't true.**
- Input: give the ledger an attribute named `user.caf` and the byte E9, and rehearse `true`.
- Right: OK, as it is for a file with such a name. At the least, the message should name the attribute.
- Seen: exit code 2, and `"books/ledger": it isn't UTF-8 text`. The ledger is plain ASCII.

### For the owner to decide
I saw each of these.
- **`~` or `$HOME` with no slash after it isn't caught.** With the folder as HOME, `find ~ -name '*.tmp' -delete` and `cd "$HOME" && rm ledger` deleted from the original under `--rehearse-only`. README.md only promises the forms with a slash, but its list of what isn't followed doesn't have these.
- **A git worktree leads outside, though it has no link.** In one, `git add a; git commit -m tidy` under `--rehearse-only` made a commit on the real branch. The report said `The rehearsal changed nothing.` and OK.
- **An undo can bring back a file that has since moved on.** A run moved logs/jan.log to archive, and it was gzipped there later. The undo wasn't refused, and left both logs/jan.log and archive/jan.log.gz. A payment file could be handled twice that way. Should a rename whose new path is gone be in the way?
- **A backup belongs to a path, and not to a folder.** After `mv books books.2026` and a new books/logs, the undo put a deleted file into the new books and said OK. It refused books.2026.
- **The copy's own path and birth times can hide changes from the rehearsal,** and README.md's list of what a copy can't keep has neither. With every limit at 0, `find "$PWD" -name '*.log' ! -path '*/tmp/*' -delete` rehearsed as no change, and then deleted a file. So did a script that goes by `stat -c %W`. Both exit with 3.
- **A script that locks its own folder can't run.** `flock . rm logs/jan.tmp` waits with no message until it's interrupted. `exec 8<.; flock -n 8 || exit 0` skips its work in both runs, and is told OK.
- **Runs on a folder and on one inside it go ahead together,** as NOTES.md warns. Two that each added a line to logs/jan.log both started for real, and both exited with 3.
- **A script can spoil the report.** Under `rehearse … > report 2>&1`, an `echo tidying > /dev/stderr` wiped the list of changes from the file, which is the only list that a run with an OK prints. And after `printf done`, the verdict's line begins `doneOK.`
