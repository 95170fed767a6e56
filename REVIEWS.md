# Reviews

## 2027-01-07, at 14ed109
Two bugs, both small and both in saving sheets. No wrong prime, formula, ranking or picture was found.

### Bugs
**1. Run as root, it overwrites a read-only sheet without a word.**

    echo keep > wall-r01-c01.svg
    chmod 444 wall-r01-c01.svg
    primewall --count 100 --paper a4 --out wall.svg

- Right: it names the file, prints no ranking, exits with 1 and leaves `keep`. NOTES.md says that a sheet can't be written if its name is taken by a read-only file, with no exception for root.
- Seen: it exits with 0, and `keep` is lost. The file is the new sheet, still with mode 444. The same happens with `--clean`, which does refuse a read-only leftover for root. Only root was tried.

**2. Sheets can't be saved if `--out` has `/./` just before the file's name.**

    mkdir walls
    primewall --count 100 --paper a4 --out walls/./wall.svg

- Right: it saves `walls/wall-r01-c01.svg` and exits with 0. The name ends in `.svg` and the folder is writable. The same `--out` works without `--paper`, and `walls//wall.svg` works with it. A script makes such a name when it joins a folder to `./wall.svg`.
- Seen: it saves nothing, exits with 1, and says `"walls/wall-r01-c01.svg": the path or the operation is invalid`, of a path that's valid. So do `././wall.svg` and `"$PWD/./wall.svg"`, with or without `--clean`.

### For the owner to decide
These do as README.md or NOTES.md says, but could hurt a user.
- **One read-only leftover stops the whole save.** After `--count 100 --paper a4 --across 3 --out wall.svg` and `chmod 444 wall-r03-c03.svg`, a run with `--across 1 --clean` names that file, exits with 1 and saves nothing. The ticket could also mean that the new sheets are saved first. It's the open question in NOTES.md.
- **`--clean` doesn't clear up after a killed run.** A run that was killed while it moved the old sheets left only part of the old wall in view. The next run saved its wall and said `Removed 0 leftover sheets.`, while six old sheets and four drafts stayed in a hidden `.saving~` folder that it didn't mention. That folder holds its disk space until someone deletes it by hand.
- **An outline on the default chart holds numbers that its formula doesn't give.** With `--out ulam.svg`, a cell is one pixel wide and an outline is five inside. A pupil has to know that the ray is the line down the middle, and the poster doesn't say so.

### What was tried, and held
- The whole ranking and the count of primes, against a model written for this review, on 696 charts: every layout, every count from 1 to 44, and starts from 0 to 10¹².
- 80 random walls of PPM sheets, saved over each other with `--clean`. Each went back together as exactly its poster, and each count of removed sheets was right.
- Posters and sheets looked at in Chromium. A sheet printed to PDF as one page of the right size on each paper.
- A disk error, a lasting disk error, Ctrl-C, SIGQUIT and SIGKILL at the renames, removals, writes and syncs of a real `--clean` run. None left old sheets beside new ones.
- Six runs at once in one folder, two saves of one picture at once, `nohup`, few file handles, and a full or closed standard output.
- Odd names for `--out`: links, hard links, `..`, a newline, 255 bytes, no stem, other capitals, and a wall named after another wall's sheet.
- One number, the widest cell, the top of the range (30 s with divisors), a hundred million numbers (13 s as one PPM, and 26 s as hexagonal SVG sheets), and `--top 1000000`.

Not tried: a user other than root, a disk that ignores capitals, and a real printer.
