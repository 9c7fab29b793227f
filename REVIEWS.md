# Reviews

## 2027-01-08, at 5a46b41

One bug, which is rare and loses no data.

### Bug: a transfer to an empty territory panics if its line ends in odd white space

The line has no entries and no comment, and ends in a carriage return and then a no-break space.

    $ printf 'Central: LS1-6\nNorth:\r\302\240\n' > t.txt
    $ lockers transfer t.txt LS1 --to North

- **Right answer:** `Central: LS2-6` and `North: LS1`, with exit code 0. check accepts this file,
  and the transfer works if the space is an ordinary one, or comes before the carriage return. If
  the line is a mistake, every command should refuse it with its number and exit code 2.
- **What it did:** `Panic … "the rewritten lines don't say what they should"`, with exit code 101.
  Nothing tells the user which line is at fault. With `--write`, the file is unchanged, and a hidden
  `.saving~` file stays beside it until the next save.

A form feed in place of the carriage return does the same. So does a vertical tab, U+0085, U+2003 or
U+3000 in place of the no-break space.

### For the owner to decide

README.md or NOTES.md allows each of these, but they could hurt a user.
1. **A parcel can go to its return address.** `LS1O 1AA (return to M1 1AA)`, with a letter O, is
   `served` as M1 1AA. So are `LS1 OAP (return to M1 1AA)` and
   `LS91 AA West Yorkshire (return to M1 1AA)`. Should a near miss make a line `ambiguous`?
2. **Ordinary words can pass for a postcode,** since only the shape is checked. Where W and M are
   served, `Mill St, Leeds, W 30cm` is `served` as W3 0CM, and `Services, M1 J4 NB` as M1J 4NB. A
   good address with a note, such as `2 Mill St, Leeds LS1 4AP (by 10am)`, is `ambiguous` with
   BY1 0AM. Should only real areas count, or less spacing be repaired?
3. **A transfer that moves nothing can remove a territory.** With `Backup: LS1  # keep` and
   `North: LS1 0-9`, transferring `LS1 5` to North says `no changes`, but empties Backup, whose
   entry is wider than the place named. `--drop-empty` then removes it and its comment, and the
   message does name it. Should an entry that narrower ones override be kept as a fallback?
4. **A `#` in a name isn't always refused.** `NW #2: LS1-6` is read as the area NW and a comment. So
   NW goes to `line 1`, and LS1-6 falls to any wider claim, with no warning.
5. **A closed group's line can stay.** With `A: LS1 1`, transferring `LS1 1AA-ZZ` leaves
   `A: LS1 1, !LS1 1AA-ZZ`, even with `--drop-empty`. Transferring `LS1 1` is the way to empty it.
6. **assign exits with 0 on an empty list,** so a failed export that's piped in looks like success.

### Also tried, with no bug found

- About 13,000 generated cases of transfer and changes against a separate model, with nameless
  lines, exceptions, comments, mixed line endings, byte order marks, Unicode spaces and all of
  transfer's options. It compared who serves what, the rows and counts, the lines and comments that
  are kept, and the last message. Only the panic above turned up.
- About 60 odd addresses, with countries, floors, two postcodes and bytes that aren't UTF-8. Odd
  names and ranges, options in other orders, and a list that's cut short.
- 60 saves at once through a file's name and two symbolic links, a file that's appended to or
  replaced during a save, a kill, and a write that fails part way. Nothing was lost. A save keeps a
  symbolic link, the mode and the owner, but another hard link keeps the old text.
- Output to a full device, assign piped into itself, and transfer piped into changes.
- 1.8 million postcodes on one line or scattered over 3,000, 300,000 nameless lines, and 30,000
  sectors in one transfer. The slowest run moved 2 million single postcodes, in 33 s.

## 2027-01-08, second review, at aa8c0fb

Three bugs, all in reading addresses. The first two need an unusual address, but send its parcel to
the wrong territory with no warning. Each line below was given to `lockers assign t.txt`, after:

    $ printf 'East: E\nSouth: SE\nLeeds: LS\nManchester: M\n' > t.txt

### Bug 1: a lone letter after a comma is joined to the postcode that follows it

    Smith, S E1 6AN

- **Right answer:** `ambiguous`, with E1 6AN and SE1 6AN, as it is for `Smith S E1 6AN`. NOTES.md
  says so of an ending that gives two postcodes, and of a different postcode with its usual space.
  Its rule 6 says that an unclear postcode is never guessed.
- **What it did:** `served` as SE1 6AN, by South, with exit code 0.

`Blocks R, S E1 6AN` does the same. One test expects a line that's only `L S 11 5 AB` to be read as
LS11 5AB, but that line has no other postcode with its usual space.

### Bug 2: a postcode that ends like an ordinal is lost if the next word is Floor or Avenue

    Leeds LS6 2ND. Floor tiles (return to M1 1AA)
    LS6 4TH|Avenue Road|sender M1 1AA

- **Right answer:** `ambiguous`, as it is with LS6 2NE in place of LS6 2ND. Each line has two
  postcodes with their usual space. NOTES.md excuses only a numbered floor or avenue, and here a full
  stop or a bar parts the two words.
- **What it did:** both are `served` as M1 1AA, by Manchester, so they go to the sender.

### Bug 3: punctuation is taken for a postcode's space, so a good address is refused

    Flat B2 - 2nd door, Leeds LS1 4AP
    Unit A1/3rd gate, Leeds LS1 4AP

- **Right answer:** `served` as LS1 4AP, by Leeds. NOTES.md counts a postcode in the middle of a part
  only "with its usual space or none", and says that only spacing and case are repaired.
- **What it did:** `ambiguous`, with B2 2ND and with A1 3RD. No parcel goes astray.

### For the owner to decide

README.md or NOTES.md allows each of these. They're numbered on from the first review's.

7. **A transfer in central London can seem to work, and leave the real postcodes behind.** With
   `City: EC`, transferring `EC1-4` to North reports `served EC1-4 City North`, but EC1A 1BB and
   EC4M 7RF stay with City. Likewise `West: SW1-20` leaves SW1A 1AA to `Outer: SW`. This is rule 11.
   Should naming such a district bring a warning?
8. **An exception that does nothing is accepted in silence.** If `Central: LS1-6` is continued with
   `!LS4 2` on the next line, that line is a territory of its own. Central still serves LS4 2AB, and
   check passes. So it does with `Central: LS4 2-5, !LS4`. Should check point these out?
9. **An oddly spaced postcode loses to a later one.** `LS 9 1AA or M1 1AA` is `served` as M1 1AA.
   README.md names this gap, and the harm is that of question 1.
10. **Some names can't be told apart in a report.** A territory may be called `-`, which in a row
    also means that nobody served the place. `North` followed by a zero-width space, as from pasted
    text, is a second territory beside `North`.

### Also tried, with no bug found

- 500,000 generated addresses against a separate model of the rules in README.md and NOTES.md. Its
  disagreements were sorted into kinds, and the samples of each kind were the three bugs above.
- 15,000 territory files with characters added, deleted or cut off, and odd names for `--new`. About
  2,400 transfers were accepted. Each saved just what it had printed, and a repeat changed nothing.
  The rest were refused with exit code 2, and left the file alone. None panicked.
- 20 chains of 150 saved transfers. Giving all the sectors back restored the first text exactly.
- Files that are swapped or joined, a list in UTF-16, a slow list, a folder, a named pipe, a
  dangling link, closed standard streams, and assign's output appended to its own list.
- Saving to a name of 255 bytes, to one that isn't UTF-8, and with a link where the hidden
  `.saving~` file goes. A save keeps extended attributes.
- Lines of 20 MB, 1.8 million postcodes as one address, 3,000 territories that claim one area, and
  changes with 1.8 million rows. The slowest took 7 s.
