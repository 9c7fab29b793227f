# lockers

lockers is a command for people who run a network of parcel lockers. You describe each territory as
a short list of British postcode areas and districts, and it tells you which territory serves each
address. It also finds the postcodes that have no territory or several, rewrites the lists when a
place changes hands, and shows who lost what to whom.

## A first example

From this folder, build the program, describe two territories, and look up two addresses:

    $ stet release -o out/lockers
    $ export PATH="$PWD/out:$PATH"
    $ cd "$(mktemp -d)"
    $ printf '# Leeds\nCentral: LS1-6, LS11 5-9, !LS4 2\nNorth:   LS6-8\n' > leeds.txt
    $ printf '2 Mill St, Leeds ls115ab\n9 Low Rd, LS10 1AA\n' | lockers assign leeds.txt
    served	LS11 5AB	Central	2 Mill St, Leeds ls115ab
    gap	LS10 1AA	-	9 Low Rd, LS10 1AA

The first address goes to Central, and no territory serves the second. The examples below use the
same leeds.txt.

## Territory files

Each line gives a territory's name and its places. A line with no name is called by its number, as
in `line 3`, and `#` starts a comment.

    # Leeds
    Central: LS1-6, LS11 5-9, !LS4 2
    North:   LS6-8

| From least specific to most | One | A range |
|-|-|-|
| Area | `LS` | |
| District | `LS1`, `EC1A` | `LS1-6`, `EC1A-V` |
| Sector | `LS11 5` | `LS11 5-9` |
| Postcode | `LS11 5AB` | `LS11 5AB-AZ` |

The most specific entry wins, and equally specific claims are a conflict, as they are for LS6 here.
A range is as specific as its members. `!` makes an exception from its own line's equal or wider
entries, so Central doesn't serve `LS4 2`, though another line's `LS` would pick that sector up.

## Commands

### assign finds each address's territory

`lockers assign TERRITORIES [LIST]` prints a row for each address in a file, or on standard input.
Tabs separate the status, the postcode with its spacing and case repaired, the territory and the
address.

| The status | What it means |
|-|-|
| `served` | One territory serves the postcode. |
| `conflict` | Several territories have an equal claim to it. |
| `gap` | No territory serves it. |
| `unreadable` | The address has no clear postcode. |
| `ambiguous` | The address could have more than one postcode. |

A line that's `unreadable` or `ambiguous` is called *unclear*.

### check finds conflicts and gaps

check reads a list of postcodes as assign does, and prints only the problems, each once.

    $ printf 'LS1 4AP\nLS6 1AA\nLS4 2AB\n' | lockers check leeds.txt
    conflict	LS6 1AA	Central, North	line 2: LS6 1AA
    gap	LS4 2AB	-	line 3: LS4 2AB
    3 postcodes: 1 served, 1 conflict, 1 gap

### transfer moves places to a territory

transfer gives places to a territory, whoever had them, and prints the new file. `--write` saves
it over the old one instead, and `--new` starts a new territory.

    $ lockers transfer leeds.txt 'LS5-6, LS4 3' --to North
    # Leeds
    Central: LS1-4, LS11 5-9, !LS4 2-3
    North:   LS4 3, LS5-8
    served	LS4 3, LS5	Central	North	-
    served	LS6	Central, North	North	-
    2 changes
    new lines for: Central, North (not saved without --write)

The last four lines go to standard error. They start with what `changes` would say of the two texts,
and `--list LIST` fills in the counts. With `--write`, they're printed once the file is saved.

A territory that loses everything keeps an empty line, such as `Central:`. `--drop-empty` removes
that line instead, with the comment at its end, and the last message names the territory.

    $ lockers transfer leeds.txt 'LS1-6, LS11 5-9' --to North --drop-empty
    # Leeds
    North:   LS1-8, LS11 5-9
    served	LS1-3, LS4 0-1, LS4 3-9, LS5, LS11 5-9	Central	North	-
    served	LS4 2	-	North	-
    served	LS6	Central, North	North	-
    3 changes
    new lines for: North; removed: Central (not saved without --write)

Only what this transfer emptied goes. A territory that was already empty stays, and so do blank
lines and lines that are only a comment. A later transfer to a removed territory needs `--new`. If a
line with no name moves up, it's given the name that it was called by, as in `line 3: LS9`, so that
its postcodes keep their territory. It's then listed among the new lines.

### changes compares two territory files

changes compares an old file with a new one over every possible postcode, and prints a row for each
way that some changed hands. Tabs separate the status afterwards, the places, who served them, who
serves them, and how many different postcodes of a list are in them. The list is optional, and is
read as check reads it, but from standard input only if it's given as `-`.

    $ printf 'Central: LS1-5, !LS4 2\nNorth: LS5-8\n' > edited.txt
    $ printf 'LS1 4AP\nLS5 1AA\nLS11 5AB\n' | lockers changes leeds.txt edited.txt -
    conflict	LS5	Central	Central, North	1
    served	LS6	Central, North	North	0
    gap	LS11 5-9	Central	-	1
    3 changes: 2 of 3 listed postcodes

Territories are matched by name, whatever its case, so moving a line that has no name is a change.
The places are the widest whole ones that changed that way, as in `LS4 0-1, LS4 3-9`. But if the
files' whole-area entries alone would make that change, they're the area and its exceptions, as in
`LS, !LS1-3`. Rows are in the order of their first places.

### Messages and exit codes

Summaries and warnings go to standard error. The exit code is 1 if assign or check met anything that
isn't `served`, or if changes printed a `conflict` or a `gap`, or met an unclear line in its list.
It's 2 for a bad argument or a file that can't be used. It's 2 as well for a list that's empty or
has only blank lines, except in assign, which exits with 0. Unclear lines don't stop a transfer, or
change its exit code.

## Fine points and limits

### Writing places and names

A place may have spaces at two points: before the district's number, and before the sector's digit.
So `LS 11`, `ls 11  5` and `LS115AB` are read. Any other space in a place is refused, in a line or a
transfer, since a comma may be missing, as in `LS11 BD`. Spaces may surround a dash, a comma or `!`.

No British district ends in I or O, so `LS1O 1AA`, with a letter O, isn't a postcode, and is never
corrected. A territory's line or a transfer that names such a district is refused. A range of
lettered districts steps over both letters, so `EC1N-P` is two districts. Beyond this, only a
postcode's shape is checked, so a mistyping such as `MI4 5AB` still passes for one.

These mistakes in a territory file bring no warning:
- A `#` starts a comment even in a name, so `NW #2: LS1-6` is the area NW and a comment.
- An exception with no equal or wider claim on its line is accepted, and does nothing.
- Names that only look alike, as when one has an invisible character, are different territories. A
  territory called `-` looks like nobody in a row.

### Central London

EC1, EC2, EC3, EC4, SW1, W1, WC1 and WC2 are used only with a letter, and `EC1` doesn't cover
`EC1A`. If a transfer's places, or the territory file given to check, name one of these as a
district, and name no place in any of its lettered districts, you're warned:

    warning: EC1 doesn't cover EC1A-Z

A range or an exception names a district too. Each is warned of once, in the order above, just
before check's summary or the transfer's rows. A warning changes nothing else.

### Lines that a transfer empties

- A transfer that moves no postcode can still empty a line whose entries were all overridden. With
  `Backup: LS1` and `North: LS1 0-9`, transferring `LS1 5` to North empties Backup.
- Transferring `LS1 1AA-ZZ` doesn't empty the line `A: LS1 1`, but only adds an exception to it.
  Transfer `LS1 1` to empty it.

### Reading addresses

An address is one line, and commas and the like divide it into parts. Its postcode has to end a
part, so one that has other words after it isn't enough by itself.

An address's spacing is repaired, as in `LS14AP`, `LS115 AB` or `LS1 15AB`, with three limits:
- A space between an area's letters is repaired only if the postcode is the line's only part that
  isn't blank, as in `L S1 4AP`. Elsewhere the first letter may be an initial, so
  `Smith, S E1 6AN` is `ambiguous`, and so is `Leeds, L S1 4AP`.
- If the area's letters are followed by two digits together and then a space, no parcel is sent by a
  reading that splits those digits. So `Leeds LS11 WY` is `unreadable`, and so is `LS14 AP`, even if
  it was typed for LS1 4AP. Such a reading still casts doubt on another postcode, so
  `LS14 AP (return to LS11 5AB)` is `ambiguous`.
- A second postcode is overlooked if it's both oddly spaced and in the middle of a part of the
  address, as the first one is in `LS 9 1AA or LS1 1AA`.

A *slip* is text that would be a postcode, with its usual space or none, but for a letter O or I
after its district's first digit, or in place of its sector's digit, or both. It's never corrected,
and a line that has one is `unreadable` if it would otherwise get one postcode. So
`LS1O 1AA (return to M1 1AA)` and `LS1 OAP (return to M1 1AA)` don't go back to their sender. An
`ambiguous` line stays as it is. There are two limits, past which the other postcode is still used:
- A slip counts only where it ends a part, as a postcode has to. `Unit B2 Old Mill` has none, and
  nor has `LS1O 1AA West Yorkshire`.
- Other mistypings, such as `LSI 4AP` or `LS 1O 1AA`, are overlooked.

Punctuation counts as a second postcode's space, or a slip's. So `LS1-4AP (return to M1 1AA)` is
`ambiguous`, and so is `Flat B2 - 2nd door, Leeds LS1 4AP`, while `Flat B2 - Old, Leeds LS1 4AP` is
`unreadable`. But `LS1-4AP` alone isn't read as a postcode, and is `unreadable` too.

Ordinary words can pass for a postcode or a slip. `Leeds, W 30cm` is read as W3 0CM,
`LS1 4AP (by 10am)` is `ambiguous`, and `The A1 Inn, Leeds LS1 4AP` is `unreadable`.

A numbered floor or avenue, as in `Unit B2 1st Floor`, isn't a second postcode. The ordinal and its
noun have to be parted by just spaces, or by a single hyphen (`-`), so
`LS6 2ND. Floor tiles (return to M1 1AA)` is `ambiguous`. Without its full stop, LS6 2ND can't be
told from a floor, and that line is read as M1 1AA.

## How sure it is

Some rules are proved, which means that the compiler has shown them to hold for every input. Others
are only tested, on examples and on generated inputs. In short, it's proved that a postcode goes to
the territory that the entries give it, and that a transfer moves only what you name. Finding the
postcode in an address, and reading and printing text, are mostly only tested.

### What is proved

Each item also says where its proof stops.
- **Matching.** A place matches a postcode only by whole parts, so district LS1 never matches LS10.
  No district that's looked up, transferred or put in a new line ends in I or O.
- **Postcodes.** A postcode or a place that's read has just the letters and digits that were typed.
  Every place reads back as the program writes it. Two places with only spaces between them are
  never read as one. Tidying case and odd kinds of space is only tested. So is reading a place that
  has unusual spacing, including whether it's a district or a sector.
- **Ranges.** A range is accepted just when its ends are in order and differ only in their last
  part. It has exactly the places from one end to the other. The ranges in a new line cover exactly
  its entries, and each reads back as those places. Reading commas, `!` and ranges that are typed in
  other ways is only tested.
- **Lines.** A line's entries go to its own territory and no other, and a name leads to just the
  territory that has it.
- **Territories.** A postcode's territories are exactly those with the most specific claim that they
  haven't excepted. If there are none, it's a gap, and if there are several, it's a conflict.
- **Addresses.** An address gets a territory only if just one postcode is found in it. That postcode
  has to end a part of the address, and not split a district as `LS11 WY` does. If it's found beside
  a different one, the address is `ambiguous`. It gets no territory if a slip is found in it. A run
  of letters and digits is called a slip just when it's a postcode but for an O or an I where a slip
  has one, and no such run is read as a postcode. Finding the parts, their postcodes and the run
  that ends each is only tested. So is telling a split district, a floor or an initial.
- **Reports.** assign makes a row for each address that it looks up. check makes one for each
  `unreadable` or `ambiguous` line, and for each conflict or gap when it first meets it. It counts
  each such line, and each different postcode once.
- **The exit code** of an assign or a check that finishes is 0 if all that it looked up was served,
  and otherwise 1. check never passes without looking up a line. For changes, it's 0 just when each
  postcode that changed now has one territory, and no line was counted as unclear. A command that
  refuses a file, a list, a place or a name exits with 2. The code for a bad option isn't proved.
- **Transfers.** After a transfer, the postcodes named are served by the new territory alone. Every
  other postcode has the same territories as before, even in a gap or a conflict, however the
  entries are shortened. The new file's text is checked as below. Only `transfer --write` changes a
  file.
- **Changes.** Every possible postcode that changed is in exactly one row, which has the territories
  that assign would find before and after. No other postcode is in any row, and no row is empty. A
  row's count is exactly the different listed postcodes in its places, and an unclear line adds to
  none. That a row's places are the widest possible is only tested.

### What is checked on every transfer

Before anything is printed or saved, the program checks that the new text reads back as those proved
entries, under the same names and on the same lines, less any removed. Of a text that passes, it's
proved that:
- The places named go to the territory that `--to` names, and no other postcode changes hands.
- A territory is removed just when `--drop-empty` was given, it claimed some place, and the transfer
  left it no entry.
- A removed territory served no postcode but those named. It may still have had other entries, if
  narrower ones overrode them. Which overridden entries a transfer keeps isn't proved.
- A removed territory's name is somewhere in the text that's made for the last message. That it's
  printed, and isn't just part of a longer name, is only tested.

If the check fails, the program stops with exit code 101 and saves nothing. That it never fails on a
valid file is only tested.

### What is only tested

- The right files are read, and every line of a list is looked at.
- A territory file is split correctly into lines, names and comments.
- Rows, summaries and messages are printed in the right order and with the right words.
- The warnings about central London are given when they should be.
- The text that a transfer checked is the one that it prints or saves. Its new lines are short, and
  it keeps comments and blank lines.
- A saved file survives a crash, and other runs at the same time.

Each command is also compared with an independent model, and run at the size of the whole country,
which is 1.8 million postcodes in 3,000 districts. `stet prove --thorough` checks the proofs, and
`stet test --thorough --scripts` runs the tests.
