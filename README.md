# lockers

Works out which parcel locker territory serves each British address, reports conflicts and gaps,
and rewrites the territories when a district or a sector changes hands.

Build it with `stet release -o out/lockers`, and put out/ on your PATH.

## Territories

Save this as leeds.txt:

    # Leeds
    Central: LS1-6, LS11 5-9, !LS4 2
    North:   LS6-8

| From least specific to most | One | A range |
|-|-|-|
| Area | `LS` | |
| District | `LS1`, `EC1A` | `LS1-6`, `EC1A-V` |
| Sector | `LS11 5` | `LS11 5-9` |
| Postcode | `LS11 5AB` | `LS11 5AB-AZ` |

The most specific entry wins, and equally specific claims are a conflict. A range is as specific as
its members. `!` makes an exception from its own line's equal or wider entries. A line with no name
is called by its number, as in `line 3`, and `#` starts a comment.

No British district ends in I or O, so `LS1O 1AA`, with a letter O, isn't a postcode, and is never
corrected. An address with no other postcode is `unreadable`, and a territory's line or a transfer
that names such a district is refused. A range of lettered districts steps over both letters, so
`EC1N-P` is two districts. Beyond this, only a postcode's shape is checked, so a slip such as
`MI4 5AB` still passes for one.

## Commands

**assign** prints a row for each address in a file, or on standard input. Tabs separate the status,
the repaired postcode, the territory and the address.

    $ printf '2 Mill St, Leeds ls115ab\n9 Low Rd, LS10 1AA\n' | lockers assign leeds.txt
    served	LS11 5AB	Central	2 Mill St, Leeds ls115ab
    gap	LS10 1AA	-	9 Low Rd, LS10 1AA

The other statuses are `conflict`, `unreadable` (no postcode) and `ambiguous` (more than one).

**check** reads a list of postcodes in the same way, and prints only the problems, each once.

    $ printf 'LS1 4AP\nLS6 1AA\nLS4 2AB\n' | lockers check leeds.txt
    conflict	LS6 1AA	Central, North	line 2: LS6 1AA
    gap	LS4 2AB	-	line 3: LS4 2AB
    3 postcodes: 1 served, 1 conflict, 1 gap

**transfer** gives places to a territory, whoever had them, and prints the new file. `--write` saves
it over the old one instead, and `--new` starts a new territory.

    $ lockers transfer leeds.txt 'LS5-6, LS4 3' --to North
    # Leeds
    Central: LS1-4, LS11 5-9, !LS4 2-3
    North:   LS4 3, LS5-8
    new lines for: Central, North (not saved without --write)

Summaries go to standard error. The exit code is 1 if assign or check met anything that isn't
`served`, and 2 for a bad argument or a file that can't be used.

## How sure it is

**Proved,** for every possible postcode, once the lines have been read into entries:
- A place matches a postcode only by whole parts, so district LS1 never matches LS10.
- No district that's looked up, transferred or put in a new line ends in I or O. Each step of a
  range of lettered districts goes to the very next one. Reading and writing the range's text is
  only tested.
- The territories found are exactly those with the most specific claim that they haven't excepted.
  None is a gap, and several are a conflict.
- After a transfer and its compaction, the postcodes named are served by the new territory alone.
  Every other postcode has the same territories as before, even in a gap or a conflict.

**Checked on every transfer,** before anything is printed or saved: the new lines read back as
those proved entries.

**Only tested:** reading postcodes, addresses, ranges and files; the printed rows and counts; how
short the new lines are; keeping comments; and that a saved file survives a crash or a second run
at the same time. Each command is also compared with an independent model, and run at the size of
the whole country, which is 1.8 million postcodes in 3,000 districts.
