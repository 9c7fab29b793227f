# Notes

## Open questions
- **Is `LS4` more specific than `LS1-6`?** Taken as no. A range is shorthand for its members, so on
  two lines these conflict over LS4.
- **Does an exception bind other territories?** Taken as no. `!LS4 2` withdraws only its own line's
  claim, so another line's `LS` picks that sector up.
- **Does `EC1` cover `EC1A`?** Taken as no, since E1 and E1W are different districts whose text
  starts alike. `EC1A-Z` names the lettered ones.
- **Does a district's transfer take a sector that a third territory holds?** Taken as yes. Every
  postcode named moves, even one that was in a gap or a conflict.

## Rules that must always hold
1. LS1 never matches LS10, nor any other place whose text merely starts alike.
2. My address goes to the territory with the most specific entry for it, and never to one that has
   excepted it.
3. Equally specific claims are reported as a conflict. The order of lines never picks a winner.
4. After a transfer, every postcode that I named is served by the new territory alone.
5. A transfer changes nothing for any other postcode, however the lines are shortened.
6. No address, gap or conflict is left out of a report, and an unclear postcode is never guessed.
7. My territory file is never left half written, and no saved transfer is lost to another.
