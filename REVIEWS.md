# Reviews

## 2027-01-07, second review, at 1d7ad84
One new bug, which loses sheets but needs rare timing. The first review's two bugs, below, are still there. No wrong prime, color or picture was found.

### Bugs
**1. If its hidden folder is deleted just after the last sheet is written, the run deletes the old wall too.**

    primewall --count 100 --paper a4 --across 2 --out wall.svg
    strace -f -o /dev/null -e inject=renameat:delay_enter=3s:when=1 \
      primewall --count 200 --paper a4 --across 2 --out wall.svg &
    sleep 1; rm -r .saving~*; ls; wait; ls -A

`strace` only pauses the run. The `rm` deletes just four drafts, and the first `ls` still shows the four old sheets.

- Right: it names a sheet, exits with 1 and keeps the old wall, as it does if the folder goes a moment sooner. README.md says that if a sheet can't be written, "the older sheets stay as they were".
- Seen: it says `"./wall-r01-c01.svg": no such file or folder`, exits with 1, and itself deletes all four old sheets. The folder is empty, and nothing says that they're gone.
- How likely: after a killed run, README.md says to run the command again and delete the `.saving~` folder, and the new run's folder has the same sort of name. Without `strace`, `rm -rf .saving~*` at a random moment of a 90-sheet save lost sheets in 2 of 150 runs. In those two, the `rm` may have deleted some of them.

### For the owner to decide
These do as README.md or NOTES.md says, but could hurt a user.
- **`--clean` misses a leftover that arrives during the save.** With `wall-r09-c09.svg` put in the folder while the new sheets were being written, the run said `Removed 12 leftover sheets.`, exited with 0 and left it there. NOTES.md says that a run looks when its turn comes, but rule 12 has no such exception.
- **A suspended run holds up every wall in its folder.** While one save is suspended, a save of `other.svg` sheets beside it waits with no limit. After 10 s it says that it's waiting for a lock, in words about WASI that won't help a teacher.
- **`--top` makes the poster wide as well as tall.** `--count 25000000 --top 1000 --out wall.ppm` turns a chart of 5,000 × 5,000 pixels into a poster of 30,857 × 170,830. That took 15 GB of memory and of disk, with no warning. README.md only warns of height, and its example is 4 GB for `--top 1000000`.
- **Close rays' outlines run over each other.** With `--layout triangle --start 41 --count 2000000` and the default `--top`, outline 5 runs down the middle of outline 4 for its whole length, so that ray's composite numbers are painted in the other ray's color.

### What was tried, and held
- The colors in 300 random PPM posters, 210,000 cells in all, against `factor` and a winding written for this review: every layout, coloring and theme, cells of 1 to 14 pixels, and starts up to 10¹⁴.
- Six walls of 25 to 440 SVG sheets, put back together in Chromium and compared with their posters. No pixel was far off its color, even at the cuts.
- Whether later outlines bury an earlier one, with `--top 50` on 36 charts of up to 25 million numbers. None was buried.
- 804 `--clean` runs with a passing or lasting disk error at the calls that the first review left out: opening, looking up, listing, locking and making a folder. None lost a sheet or mixed two sets.
- Changes during a save: a leftover deleted, made read-only or turned into a folder, a sheet turned into a link, a draft deleted, and the folder renamed. The last leaves the hidden folder behind.
- 47 odd names, as the file's and as the folder's, including bytes that aren't UTF-8. Folders reached through links, a group's shared folder, and a limit on file size.
- `--out` as a pipe, a device, another descriptor or an appended file. Badly formed, repeated and enormous options.
- Four million numbered cells on 360 sheets (25 s), and a hundred million numbers from 10¹⁸ with divisors (47 s).

Still not tried: a user other than root, a disk that ignores capitals, and a real printer.

## 2027-01-07, at 14ed109
Two bugs, both small and both in saving sheets. No wrong prime, formula, ranking or picture was found.

### Bugs
**1. Run as root, it overwrites a read-only sheet without a word.**

    echo keep > wall-r01-c01.svg
    chmod 444 wall-r01-c01.svg
    primewall --count 100 --paper a4 --out wall.svg

- Right: it names the file, prints no ranking, exits with 1 and leaves `keep`. NOTES.md says that a sheet can't be written if its name is taken by a read-only file, with no exception for root.
- Seen: it exits with 0, and `keep` is lost. The file is the new sheet, still with mode 444. The same happens with `--clean`, which does refuse a read-only leftover for root. Only root was tried.

**2. Sheets can't be saved if `--out` has `/./` just before the file's name.**

    mkdir walls
    primewall --count 100 --paper a4 --out walls/./wall.svg

- Right: it saves `walls/wall-r01-c01.svg` and exits with 0. The name ends in `.svg` and the folder is writable. The same `--out` works without `--paper`, and `walls//wall.svg` works with it. A script makes such a name when it joins a folder to `./wall.svg`.
- Seen: it saves nothing, exits with 1, and says `"walls/wall-r01-c01.svg": the path or the operation is invalid`, of a path that's valid. So do `././wall.svg` and `"$PWD/./wall.svg"`, with or without `--clean`.

### For the owner to decide
These do as README.md or NOTES.md says, but could hurt a user.
- **One read-only leftover stops the whole save.** After `--count 100 --paper a4 --across 3 --out wall.svg` and `chmod 444 wall-r03-c03.svg`, a run with `--across 1 --clean` names that file, exits with 1 and saves nothing. The ticket could also mean that the new sheets are saved first. It's the open question in NOTES.md.
- **`--clean` doesn't clear up after a killed run.** A run that was killed while it moved the old sheets left only part of the old wall in view. The next run saved its wall and said `Removed 0 leftover sheets.`, while six old sheets and four drafts stayed in a hidden `.saving~` folder that it didn't mention. That folder holds its disk space until someone deletes it by hand.
- **An outline on the default chart holds numbers that its formula doesn't give.** With `--out ulam.svg`, a cell is one pixel wide and an outline is five inside. A pupil has to know that the ray is the line down the middle, and the poster doesn't say so.

### What was tried, and held
- The whole ranking and the count of primes, against a model written for this review, on 696 charts: every layout, every count from 1 to 44, and starts from 0 to 10¹².
- 80 random walls of PPM sheets, saved over each other with `--clean`. Each went back together as exactly its poster, and each count of removed sheets was right.
- Posters and sheets looked at in Chromium. A sheet printed to PDF as one page of the right size on each paper.
- A disk error, a lasting disk error, Ctrl-C, SIGQUIT and SIGKILL at the renames, removals, writes and syncs of a real `--clean` run. None left old sheets beside new ones.
- Six runs at once in one folder, two saves of one picture at once, `nohup`, few file handles, and a full or closed standard output.
- Odd names for `--out`: links, hard links, `..`, a newline, 255 bytes, no stem, other capitals, and a wall named after another wall's sheet.
- One number, the widest cell, the top of the range (30 s with divisors), a hundred million numbers (13 s as one PPM, and 26 s as hexagonal SVG sheets), and `--top 1000000`.

Not tried: a user other than root, a disk that ignores capitals, and a real printer.
