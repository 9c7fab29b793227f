# Notes

## Open questions
- Does punctuation count as a slip's space, as it does for a second postcode? For now it does, so
  `LS1O-1AA (return to M1 1AA)` is `unreadable`, and doesn't go back to its sender. The cost is that
  `Flat B2 - Old, Leeds LS1 4AP` is `unreadable` too.

## Rules that must always hold
1. LS1 never matches LS10, nor any other place whose text merely starts alike.
2. My address goes to the territory with the most specific entry for it, and never to one that has
   excepted it.
3. Equally specific claims are reported as a conflict. The order of lines never picks a winner.
4. After a transfer, every postcode that I named is served by the new territory alone.
5. A transfer changes nothing for any other postcode, however the lines are shortened.
6. No address, gap or conflict is left out of a report, and an unclear postcode is never guessed.
7. My territory file is never left half written, and no saved transfer is lost to another.
8. No command accepts or writes a district that ends in I or O. A range steps over those two, and
   still covers every other district between its ends.
9. A range is as specific as its members, so `LS4` and `LS1-6` on two lines conflict over LS4.
10. An exception binds only its own line. After `!LS4 2`, another line's `LS` picks that sector up.
11. `EC1` doesn't cover `EC1A`. `EC1A-Z` names the lettered districts.
12. A district's transfer takes a third territory's sectors inside it, and any gap or conflict too.
13. Two places with only spaces between them are never read as one.
14. Every postcode that changed is in exactly one row of changes, which names its territories before
    and after as assign would. No other postcode is in any row.
15. A row's count is exactly the different listed postcodes in its places.
16. `changes` never writes a file.
17. A territory is removed only if I gave `--drop-empty` and this transfer emptied its line.
18. Every territory that's removed is named in the message.
19. No address with a slip is given a territory, and no slip is corrected.
20. A warning never changes who serves a postcode.
21. A transfer never crashes on a file that check accepts.

## Other rules
- A sector needs its space: `LS11` is a district, `LS1 1` is a sector, and `LS115` is refused.
- Only a postcode's spacing and case are repaired, so `LS1 OAP`, `LS01` and `GIR 0AA` are refused.
- Any refused entry with a stray space gets the hint about a comma, even `LS1 OAP`.
- An address is one line. Its postcode has to end the line, or a part that's set off by a comma, a
  semicolon, a tab, a carriage return, quotes or round brackets. One country and a full stop may
  follow it. The words `UK`, `GB` and `NI` are countries, and never a postcode's final letters.
  A postcode with other words after it isn't enough by itself.
- A line ends in LF or CR LF. A list whose lines end in CR alone is one address, so it's `ambiguous`
  if it has several postcodes. A territory file is refused if a line runs on past a CR or any other
  line break, such as a form feed or U+2028.
- An address is `ambiguous` if that gives two postcodes, as `Block E N1 9GU` does (N1 or EN1). A
  comma just before the postcode settles it, as in `Block E, N1 9GU`.
- It's `ambiguous` too if a different postcode is anywhere else in it, with its usual space or none,
  as in `LS9 1AA or LS1 1AA`. The nouns of a numbered floor or avenue, which isn't one, are `Floor`,
  `Flr`, `Avenue` and `Ave`.
- With a split district and no postcode that's enough by itself, a line is `ambiguous` if it has
  another postcode, as `LS14 AP, LS11 5AB West Yorkshire` does. Otherwise it's `unreadable`, as
  `LS11 WY, M62 EB` and `LS14 AP, LS1 4AP West Yorkshire` are.
- Blank lines in a list are skipped, and a header row is `unreadable`. If that leaves no lines, check
  prints no rows, says `no postcodes to check` and exits with 2, while assign exits with 0.
- In a printed address, a tab becomes a space, and other control characters and bytes that aren't
  UTF-8 become U+FFFD. A territory file has to be UTF-8.
- The first mistake in a territory file stops any command. A stray comma is one, and so is a name
  used twice, whatever its case. A name can't have a colon, a comma, a # or a control character.
- A transfer can't have exceptions. It rewrites only the lines whose entries change, or that need a
  name before they move up, and keeps their comments. A territory that loses everything keeps an
  empty line, unless `--drop-empty` is given.
- `--drop-empty` goes by the line that would have been written. So when LS1 moves, `A: LS1, !M1`
  goes, but `B: !LS1` isn't rewritten, and stays. A byte order mark stays if the first line goes.
- A new line has claims and then exceptions, in order, joined into ranges, and without exceptions
  that have no wider claim. It's compact, but not always the shortest possible: the giver's line
  shows what it lost, though the receiver's narrower entry would win anyway.
- A transfer removes all lines' entries inside the places named, but doesn't rewrite a line just to
  drop an exception that has no wider claim. If it leaves the receiver with all of a district, it's
  written as a transfer of that district.
- An area has 340 possible districts: 0 to 99, and 0 to 9 with each letter but I and O. So a change
  to `LS0-99` isn't one to all of `LS`.
- If narrower entries keep every postcode of an area from changing as its whole-area entries do,
  that change's row leaves the area out, and never says `LS, !LS`.
- A row's count is plain digits. The summary's numbers have commas and singulars as check's do, as
  in `no changes: 0 of 1 listed postcode`.
- A transfer warns about central London even if it changes nothing. A command that's refused, such
  as a check of an empty list, prints no warning.
- A transfer reads all of its list before it opens the territory file, so a slow list holds up no
  other run.
