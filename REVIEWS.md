# Reviews

## 2027-01-08, at 5a46b41

One bug, which is rare and loses no data.

### Bug: a transfer to an empty territory panics if its line ends in odd white space

The line has no entries and no comment, and ends in a carriage return and then a no-break space.

    $ printf 'Central: LS1-6\nNorth:\r\302\240\n' > t.txt
    $ lockers transfer t.txt LS1 --to North

- **Right answer:** `Central: LS2-6` and `North: LS1`, with exit code 0. check accepts this file,
  and the transfer works if the space is an ordinary one, or comes before the carriage return. If
  the line is a mistake, every command should refuse it with its number and exit code 2.
- **What it did:** `Panic … "the rewritten lines don't say what they should"`, with exit code 101.
  Nothing tells the user which line is at fault. With `--write`, the file is unchanged, and a hidden
  `.saving~` file stays beside it until the next save.

A form feed in place of the carriage return does the same. So does a vertical tab, U+0085, U+2003 or
U+3000 in place of the no-break space.

### For the owner to decide

README.md or NOTES.md allows each of these, but they could hurt a user.
1. **A parcel can go to its return address.** `LS1O 1AA (return to M1 1AA)`, with a letter O, is
   `served` as M1 1AA. So are `LS1 OAP (return to M1 1AA)` and
   `LS91 AA West Yorkshire (return to M1 1AA)`. Should a near miss make a line `ambiguous`?
2. **Ordinary words can pass for a postcode,** since only the shape is checked. Where W and M are
   served, `Mill St, Leeds, W 30cm` is `served` as W3 0CM, and `Services, M1 J4 NB` as M1J 4NB. A
   good address with a note, such as `2 Mill St, Leeds LS1 4AP (by 10am)`, is `ambiguous` with
   BY1 0AM. Should only real areas count, or less spacing be repaired?
3. **A transfer that moves nothing can remove a territory.** With `Backup: LS1  # keep` and
   `North: LS1 0-9`, transferring `LS1 5` to North says `no changes`, but empties Backup, whose
   entry is wider than the place named. `--drop-empty` then removes it and its comment, and the
   message does name it. Should an entry that narrower ones override be kept as a fallback?
4. **A `#` in a name isn't always refused.** `NW #2: LS1-6` is read as the area NW and a comment. So
   NW goes to `line 1`, and LS1-6 falls to any wider claim, with no warning.
5. **A closed group's line can stay.** With `A: LS1 1`, transferring `LS1 1AA-ZZ` leaves
   `A: LS1 1, !LS1 1AA-ZZ`, even with `--drop-empty`. Transferring `LS1 1` is the way to empty it.
6. **assign exits with 0 on an empty list,** so a failed export that's piped in looks like success.

### Also tried, with no bug found

- About 13,000 generated cases of transfer and changes against a separate model, with nameless
  lines, exceptions, comments, mixed line endings, byte order marks, Unicode spaces and all of
  transfer's options. It compared who serves what, the rows and counts, the lines and comments that
  are kept, and the last message. Only the panic above turned up.
- About 60 odd addresses, with countries, floors, two postcodes and bytes that aren't UTF-8. Odd
  names and ranges, options in other orders, and a list that's cut short.
- 60 saves at once through a file's name and two symbolic links, a file that's appended to or
  replaced during a save, a kill, and a write that fails part way. Nothing was lost. A save keeps a
  symbolic link, the mode and the owner, but another hard link keeps the old text.
- Output to a full device, assign piped into itself, and transfer piped into changes.
- 1.8 million postcodes on one line or scattered over 3,000, 300,000 nameless lines, and 30,000
  sectors in one transfer. The slowest run moved 2 million single postcodes, in 33 s.
