# Notes

## Rules that must always hold
1. A place matches only by whole parts, so LS1 never matches LS10, and EC1 doesn't cover EC1A.
2. My address goes to the territory with the most specific claim that its own line hasn't excepted.
   A range is as specific as its members. Equally specific claims are reported as a conflict, and
   the order of lines never picks a winner.
3. After a transfer, every postcode that I named is served by the new territory alone, even if it
   was a gap, a conflict or a third territory's. No other postcode changes hands, however the lines
   are shortened.
4. No address, gap or conflict is left out of a report.
5. An unclear postcode is never guessed. No slip is corrected, and no address with one is given a
   territory.
6. Two places with only spaces between them are never read as one.
7. No command accepts or writes a district that ends in I or O. A range steps over those two, and
   still covers every other district between its ends.
8. Every postcode that changed is in exactly one row of changes, and no other is in any. The row
   names its territories before and after as assign would, and counts exactly the different listed
   postcodes in its places.
9. A territory is removed only if I gave `--drop-empty` and this transfer emptied its line, and then
   the message names it.
10. Only `transfer --write` changes a file. My territory file is never left half written, and no
    saved transfer is lost to another.
11. A transfer never crashes on a file that check accepts.

## Other rules

### Territory files
- A sector needs its space: `LS11` is a district, `LS1 1` is a sector, and `LS115` is refused.
- `LS01` and `GIR 0AA` don't have the shape of a place.
- Any refused entry with a stray space gets the hint about a comma, even `LS1 OAP`.
- A territory file has to be UTF-8, and its lines end in LF or CR LF. It's refused if a line runs on
  past a CR or any other line break, such as a form feed or U+2028.
- The first mistake in a territory file stops any command. A stray comma is one, and so is a name
  used twice, whatever its case. A name can't have a colon, a comma, a # or a control character.

### Addresses and lists
- An address is one line, which ends in LF or CR LF. A list whose lines end in CR alone is one
  address, so it's `ambiguous` if it has several postcodes.
- A list's blank lines are skipped, and a header row is `unreadable`. If no lines are left, check
  prints no rows, and says `no postcodes to check`.
- An address's parts are set off by a comma, a semicolon, a tab, a carriage return, quotes or round
  brackets. One country and a full stop may follow the postcode or the slip that ends a part. The
  words `UK`, `GB` and `NI` are countries, and never a postcode's final letters.
- `Block E N1 9GU` is `ambiguous`, since it could end in N1 9GU or EN1 9GU. A comma just before the
  postcode settles it, as in `Block E, N1 9GU`.
- An address is `ambiguous` too if a different postcode is anywhere else in it, with its usual space
  or none, as in `LS9 1AA or LS1 1AA`. The nouns of a numbered floor or avenue, which isn't one, are
  `Floor`, `Flr`, `Avenue` and `Ave`.
- An accented letter counts as a second postcode's space, but not as a slip's, so `Unit B2 Éire` has
  no slip.
- With a split district and no postcode that's enough by itself, a line is `ambiguous` if it has
  another postcode, as `LS14 AP, LS11 5AB West Yorkshire` does. Otherwise it's `unreadable`, as
  `LS11 WY, M62 EB` and `LS14 AP, LS1 4AP West Yorkshire` are.
- In a printed address, a tab becomes a space, and other control characters and bytes that aren't
  UTF-8 become U+FFFD.

### Transfers
- A transfer can't have exceptions. It rewrites only the lines whose entries change, or that need a
  name before they move up, and keeps their comments.
- A new line has claims and then exceptions, in order, joined into ranges, and without exceptions
  that have no wider claim. It's compact, but not always the shortest possible: the giver's line
  shows what it lost, though the receiver's narrower entry would win anyway.
- A transfer removes all lines' entries inside the places named, but doesn't rewrite a line just to
  drop an exception that has no wider claim. If it leaves the receiver with all of a district, it's
  written as a transfer of that district.
- `--drop-empty` goes by the line that would have been written. So when LS1 moves, `A: LS1, !M1`
  goes, but `B: !LS1` isn't rewritten, and stays. A byte order mark stays if the first line goes.
- A transfer reads all of its list before it opens the territory file, so a slow list holds up no
  other run.

### Changes and warnings
- An area has 340 possible districts: 0 to 99, and 0 to 9 with each letter but I and O. So a change
  to `LS0-99` isn't one to all of `LS`.
- If narrower entries keep every postcode of an area from changing as its whole-area entries do,
  that change's row leaves the area out, and never says `LS, !LS`.
- A row's count is plain digits. The summary's numbers have commas and singulars as check's do, as
  in `no changes: 0 of 1 listed postcode`.
- A transfer warns about central London even if it changes nothing. A command that's refused, such
  as a check of an empty list, prints no warning.
