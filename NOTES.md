# Notes

## Open questions
SPEC.md is a brief, so these were decided without the owner.

1. **Does land outside a qualifying group earn credit?** It doesn't. Its owner's credit or debt
   waits, unchanged, and never expires. If it earned, land could pile up a claim on deer in seasons
   when nobody could hunt there.
2. **Who is charged for a group's tag?** One owner in the group, the one next in line, is charged
   the whole tag. So partners take turns, and each leaves a group with a balance of their own.
3. **How much does damage count?** A hectare of damaged young trees counts twice, unless the season
   sets another bonus. Damage never counts toward the minimum area.
5. **Is an unused tag refunded?** Only if it's handed back at midseason and another group takes it.
   A turn at the coveted kinds is spent either way, or one owner could block the line every year.
6. **Does credit go with land that's sold?** No, it stays with the owner. Nothing transfers it.
7. **May a holding be in two partnerships?** No, the season is refused. Merging the two would put
   owners together who never agreed to it. A partnership also takes a holding away from its owner's
   adjoining land, even if the partners don't adjoin, which can leave both parts too small.
10. **Should a new owner have to be declared?** No, so "O'Neil" retyped as "O’Neil", or any other
    visible slip, starts at 0 with no warning, and the debt stays with the old name. The alternative
    is a list of members, or member numbers.
11. **Can a saved mistake be undone?** Only from a copy of the book, or by hand. A season saved as
    20277 blocks 2028, and a report that left out a tag can't be added to. The alternative is a
    command that takes back the last step.
12. **Is everyone who can write to the book trusted?** Yes. They can pass a tag to another owner with
    a share, change the earlier awards, or delete the season's `terms` to turn off the check on areas
    and borders, and nothing notices. The alternative is to keep each season's input and replay it.

## Rules that must always hold
1. No more tags are issued in a class than its quota, even after midseason.
2. A group gets tags only if its land is connected and meets the minimum area.
3. No holding is counted twice.
4. Changing groups never erases my credit or debt. It changes only by what I earn and the tags that
   I hold.
5. Credit isn't made or lost: in each class, a season's owners earn exactly the tags that it issues.
6. Whole tags aside, no group gets a coveted tag ahead of one that's in the rotation and has waited
   longer.
7. Midseason never takes away a tag that I didn't hand back.
8. I never get a tag while my balance is zero or less and another owner in line has a balance above
   zero.
9. While I'm in line with a balance of a whole tag or more, nobody with a smaller balance gets the
   tag.

## Other rules
- A group is named after its first holding. Names sort by their bytes, so capitals come first.
- Two owners, or two holdings, are refused if their names differ only in case, in invisible
  characters, in the kind or number of spaces around their words, or in how an accent is encoded.
  Case is Unicode's default, so "Weiß" is "Weiss", but the Turkish "Işık" isn't "IŞIK". Any other new
  spelling of an owner is a new owner, with no credit.
- A book that already spells an owner in two such ways can be shown, but takes no new season until
  they're made the same by hand.
- Each season lists all of its land and damage afresh. Its year has to be later than the book's last,
  by no more than 10, and a book with no year in it accepts any. A season with no quotas can bridge a
  longer gap.
- Credit is kept for each class, and can't be spent in another.
- Quotas are dealt in the order listed, so list the most coveted first.
- A quota over 10,000 tags is refused, even if no group qualifies.
- If no group qualifies, no tag is issued and nobody earns.
- Of those in the rotation who have waited equally long, the one who's owed most goes first. If the
  rotation takes in nobody, the least debt wins.
- Earlier awards needn't add up, and one counts in the rotation only if it says `had_turn`.
- A repeated border, or a tag that's listed twice in a report, counts once.
- An unknown field in an input is refused, and `start` never replaces a file.
- In a saved book, each holding of a qualifying group has to adjoin one that's listed before it, so
  reordering them by hand can get the book refused.
- So that sums stay exact in 64 bits, these are refused: an area finer than a square metre, over ten
  billion hectares in all, a year or a damage bonus over 65,535, and a history
  whose earnings and tags add up to over a trillion.
