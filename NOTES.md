# Notes

## Rules that must always hold
1. No more tags are issued in a class than its quota, even after midseason.
2. A group gets tags only if its land is connected and meets the minimum area, and no holding is
   counted twice.
3. Changing groups never erases my credit or debt. It changes only by what I earn and the tags that
   I hold.
4. In each class, a season's owners earn exactly the tags that it issues. What I earn is within a
   millionth of my land's part, however my qualifying land is divided into groups. If my part is a
   whole number of tags, I earn exactly that.
5. While I'm in line with a balance above zero, nobody whose balance is zero or less gets the tag.
   If mine is a whole tag or more, nobody with a smaller one does. For a spread season's ordinary
   tags, this is about our totals.
6. Whole tags aside, no group gets a coveted tag ahead of one that's in the rotation and has waited
   longer.
7. Midseason never takes away a tag that I didn't hand back.
8. Spreading a season never changes what anyone earns in it, or who gets its coveted tags.
9. While my spread tag waits for its class, nobody with a smaller sum than my largest is served.
10. A rename changes only my name, and leaves no owner by the old one. Each group keeps its holdings
    and its tags, and I'm never given another owner's land or awards.

## Other rules
### Land and credit
- A partnership takes a holding away from its owner's adjoining land, even if the partners don't
  adjoin, which can leave both parts too small.
- Credit or debt never expires, and stays with the owner if their land is sold or stops qualifying.
- If no group qualifies, no tag is issued and nobody earns, but a quota over 10,000 is still
  refused.

### Turns
- Coveted quotas are dealt in the order listed, so list the most coveted first.
- A coveted tag that's given as a whole tag is a turn too.
- Of those in the rotation who have waited equally long, the one who's owed most goes first, and
  then the earlier name. If the rotation takes in nobody, the least debt wins.
- Earlier awards needn't add up, and one counts in the rotation only if it says `had_turn`.

### Names
- A group is named after its first holding. Names sort by their bytes, so capitals come first.
- When spellings are compared, case is Unicode's default, so "Weiß" is "Weiss", but the Turkish
  "Işık" isn't "IŞIK".
- A book that already spells an owner in two ways can be shown, but takes no new season until one
  spelling is renamed to the other. Other owners can be renamed in the meantime.
- A rename moves no leftover millionth that's already earned.
- On the command line, a name that isn't UTF-8 is as bad as a blank one.

### The book and its inputs
- The book's last year is its open season's, or else its latest earlier award's. Years may be
  skipped, and a season with no quotas can bridge a gap of more than 10 years. A slip in the first
  year that a book gets isn't caught.
- A saved season or report can be undone only from a copy of the book, or by hand. Everyone who can
  write to the book is trusted.
- An old book whose midseason went on an empty report refuses another that season. To mend it by
  hand, set its `is_reassigned` to false.
- A repeated border, or a tag that's listed twice in a report, counts once.
- An unknown field in an input is refused.
- "Tags by group" lists a qualifying group even if the season has no quotas, and "Totals to carry
  forward" lists an owner even if their rows cancel out. The library gives both for any season.
- So that sums stay exact in 64 bits, these are refused: an area finer than a square metre, over ten
  billion hectares in all, a year or a damage bonus over 65,535, and a history whose earnings and
  tags add up to over a trillion. A quota over 4,294,967,295 can't be read at all.
