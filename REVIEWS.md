# Reviews

## 2027-01-07, at fee708d
I tried the built program as root, on ext4:
- `--ask` with odd answers, a socket, a closed or non-blocking input, a terminal with Ctrl-Z, `bg` and `fg`, the program piped into itself, and the folder edited, replaced or removed during the wait.
- A backup and its undo with 25 odd names, times from 1901 to 2446, 1,100 levels of folders, access lists, set-ID bits, 30,000 hard links and 30,000 identical files.
- FOLDER, DIR and TMPDIR behind links, scope patterns at their edges, scripts of up to 13 MB, `nohup`, Ctrl-C and `kill -9`.

I didn't try another user, a full disk or a mount. No real run started without a yes.

### Bugs, worst first
Each begins with books/ledger, books/logs/jan.log, books/logs/jan.tmp and an empty books/archive. tidy.sh is beside books, has mode 755, and is `#!/bin/sh` and the line that's shown.

**1. A script that goes by its own date passes its rehearsal, and then deletes files beyond the scope and limits.**
- Input: `touch -d 2026-01-01 books/logs/*`, a new tidy.sh with `find logs -type f ! -newer "$0" -delete`, and `echo yes | rehearse books tidy.sh --ask`.
- Right: 2 deletions are listed and refused, with exit code 1, as they are when tidy.sh is inside books. Both runs are to be of the same script, and modification times and modes aren't among what README.md says a copy can't keep.
- Seen: `The rehearsal changed nothing.` and the question. The real run then deleted both files, with exit code 3. In the rehearsal, `stat "$0"` shows 1970-01-01 and mode 700.
- The mode gives a false alarm too. With `cp "$0" archive/` and `--scope archive --max-additions 1`, the right answer is OK. It exits with 3, and `added both times, but differently (mode 700 became 755)`.

**2. An undo loses what was written just after the real run.**
- Input: add a 400 MB file books/big, and run `rm logs/jan.tmp` with `--scope . --max-deletions 1 --backup kept`. From another shell, 0.2 seconds after the real run's script has ended, `echo 200 >> books/ledger`. When the program has ended, `rehearse books --undo kept`.
- Right: the ledger keeps its new line. README.md says "Later work at other paths stays", and rule 16 of NOTES.md says that an undo never loses what was written after the real run. The warnings about other programs are about the last look and the undo itself.
- Seen: the report lists the ledger as an edit that the real run made, with exit code 3, which invites an undo. That put the old ledger back and said OK. The new line is neither in the folder nor in the backup.

**3. A rehearsal writes into the original through an absolute path that's a link to a file that isn't there yet.**
- Input: `ln -s "$PWD/books/logs/new.log" out.log`, a tidy.sh with `echo hi >> /full/path/to/out.log`, and `rehearse books tidy.sh --rehearse-only`. A link to a log is like that just after the log was rotated.
- Right: it's refused beforehand, and books is left alone. README.md promises that for an absolute path into the folder, "even if the path goes through a link", and it's what happens once new.log exists.
- Seen: it was rehearsed, and made books/logs/new.log in the original. It was refused afterward, with that path listed.

**4. Nothing can be rehearsed if TMPDIR has a default access list.**
- Input: an empty folder on the same disk as books, with a default access list that names one more user. With that as TMPDIR, rehearse `rm ledger` with `--scope . --max-deletions 1`.
- Right: OK. README.md only asks that TMPDIR has room and lets programs run.
- Seen: exit code 2, and `the copy of . isn't like the original, which is changing or needs TMPDIR on the same kind of disk`. Neither is so.

**5. A link's extended attributes aren't seen or brought back.** Only root can set these.
- Input: a link books/l to ledger, with the attribute `trusted.x`. Run a script that gives the link `trusted.y`, with no scope or limits. Separately, run `rm l` with `--backup`, and undo it.
- Right: the first is an edit by NOTES.md, and is refused. The undo brings back `trusted.x`, or doesn't say OK. README.md's lists of what's unseen, and of what an undo can't bring back, have neither.
- Seen: `The rehearsal changed nothing.` and OK, with the attribute set in the original. The undo said OK, and the link had no attributes.

**6. A script that has `/dev/fd/9` in it is refused for naming the folder.**
- Input: books/list holds `logs/jan.tmp`, tidy.sh has `xargs -a /dev/fd/9 rm 9< list`, and the options are `--scope logs --max-deletions 1`.
- Right: OK, as it is with 8 in place of 9. The script names its own descriptor, and opens that by a relative path.
- Seen: exit code 1, and `! the script names /dev/fd/9, but has to use relative paths`.

**7. `--ask` hangs on one kind of input that can't be read.** The last closing note told of this, but neither README.md nor NOTES.md does.
- Input: `rehearse books /bin/true --ask 0>&1 | cat`, where standard input is the writing end of a pipe.
- Right: exit code 2, as the ticket and README.md say. `cat` fails at once on such an input.
- Seen: it was still waiting after 30 seconds. A signal ended it, with no real run.

### For the owner to decide
I saw each of these. All but the last are gaps that README.md or NOTES.md names.
- **A `y` that was meant for the script answers the question.** A script with `rm -i` shows its prompt during the rehearsal, and gets no input. I typed `y` at that prompt, and the real run started as soon as the question was printed. This bears on the open question in NOTES.md. Should what was typed earlier at a terminal be dropped?
- **Files outside the folder can be deleted with an OK.** Both `rm -f "$(dirname "$PWD")"/other/keep`, and `rm -f ../other` in a file that's run as `rehearse books /bin/sh t.sh`, did so in the real run alone. No backup covers them.
- **A rehearsal can delete from the original, even with `--rehearse-only`.** An absolute path with `*` in place of the folder's name did, and so did `cd logs && rm *.tmp` with the folder in an exported CDPATH. It's reported, but there's no backup yet. Should `--backup` come before the rehearsal?
- **The real run can go beyond the limits, and beyond what the yes was for.** With every limit at 0, `find -mmin +1 -delete` deleted a file that came of age during the wait. So did a script that reads a settings file beside itself if there is one, since the rehearsal has none. Both exit with 3.
- **A script that goes by access times uncaught is told OK for the wrong result.** Perl's `unlink grep { -A > 30 } …` spared a file that was last read in 2020, in both runs, and its old time is gone.
- **Some changes pass with no scope or limit,** such as `chattr +i ledger`, and a hard link that replaces an identical file.
- **An undo says OK but leaves hard links apart,** if the run deleted one of a file's two names, or ran `sed -i` on it. Later writes to one no longer reach the other.
- **A sparse file is copied in full.** One of 2 GB that took no room took 2 GB in the copy, in the backup, and in the folder after an undo of its rename. A large disk image could fill any of those disks.
