# Notes

## Open questions
1. **Should an old book get back a midseason that an empty report used up?** The ticket says that a
   saved book's next midseason follows the new rules. Such a book is taken to have had this
   season's, so it refuses another report. Setting its `is_reassigned` to false by hand undoes that.

## Rules that must always hold
1. No more tags are issued in a class than its quota, even after midseason.
2. A group gets tags only if its land is connected and meets the minimum area.
3. No holding is counted twice.
4. Changing groups never erases my credit or debt. It changes only by what I earn and the tags that
   I hold.
5. Credit isn't made or lost: in each class, a season's owners earn exactly the tags that it issues.
6. Whole tags aside, no group gets a coveted tag ahead of one that's in the rotation and has waited
   longer.
7. Midseason never takes away a tag that I didn't hand back.
8. I never get a tag while my balance is zero or less and another owner in line has a balance above
   zero. For a spread season's ordinary tags, this is about our totals.
9. While I'm in line with a balance of a whole tag or more, nobody with a smaller balance gets the
   tag. For a spread season's ordinary tags, this is about our totals.
10. Spreading a season never changes what anyone earns in it, or who gets its coveted tags.
11. Once my name has changed, the book has no owner by my old name.
12. A rename never changes which holdings make up a group, or which group has a tag.
13. A rename never gives me another owner's land or awards.
14. What I earn in a class is within a millionth of my land's part, however my qualifying land is
    divided into groups. If my part is a whole number of tags, I earn exactly that.
15. While my spread tag waits for its class, nobody with a smaller sum than my largest is served.

## Other rules
- Land outside a qualifying group earns nothing. Its owner's credit or debt waits, and never expires.
- One owner in a group is charged for the whole of each tag, so partners take turns.
- A hectare of damaged young trees counts twice, unless the season sets another bonus. Damage never
  counts toward the minimum area.
- An unused tag is refunded only if it's handed back at midseason and another group takes it. Until
  all the midseason's tags are dealt, it still counts against its holder. A turn at the coveted kinds
  is spent either way, and a coveted tag that's given as a whole tag is a turn too.
- Credit stays with the owner when land is sold.
- A season with a holding in two partnerships is refused. A partnership takes a holding away from its
  owner's adjoining land, even if the partners don't adjoin, which can leave both parts too small.
- A saved season or report can be undone only from a copy of the book, or by hand. Everyone who can
  write to the book is trusted.
- A group is named after its first holding. Names sort by their bytes, so capitals come first.
- Two owners, or two holdings, are refused if their names differ only in case, in invisible
  characters, in the kind or number of spaces around their words, or in how an accent is encoded.
  Case is Unicode's default, so "Weiß" is "Weiss", but the Turkish "Işık" isn't "IŞIK". Any other new
  spelling of an owner, such as "O’Neil" for "O'Neil", is a new owner, with no credit and no warning.
  No rename joins the two.
- A book that already spells an owner in two such ways can be shown, but takes no new season until
  they're made the same. Renaming one spelling to the other does that, and adds up their accounts,
  since they're one owner. Other owners can be renamed in the meantime.
- A new name is refused if it's another spelling of someone else's, even if they only have land
  below the minimum. On the command line, a name that isn't UTF-8 is as bad as a blank one.
- A rename changes who wins later ties, but moves no leftover millionth that's already earned.
- Each season lists all of its land and damage afresh. Years may be skipped.
- The book's last year is its open season's, or else its latest earlier award's. A season with no
  quotas can bridge a gap of more than 10 years. A slip in the first year that a book gets isn't
  caught.
- Credit is kept for each class. It counts toward a tag of another class only in a spread season,
  where ordinary tags go by totals: the sum of an owner's balances in all six classes. Even then the
  tag is charged to its own class.
- Coveted quotas are dealt in the order listed, so list the most coveted first.
- Of those in the rotation who have waited equally long, the one who's owed most goes first, and then
  the earlier name.
- "Tags by group" lists a qualifying group even if the season has no quotas, and "Totals to carry
  forward" lists an owner even if their rows cancel out. The library gives both for any season.
- A quota over 10,000 tags is refused, even if no group qualifies.
- If no group qualifies, no tag is issued and nobody earns.
- If the rotation takes in nobody, the least debt wins.
- Earlier awards needn't add up, and one counts in the rotation only if it says `had_turn`.
- A repeated border, or a tag that's listed twice in a report, counts once.
- An unknown field in an input is refused, and `start` never replaces a file.
- In a saved book, each holding of a qualifying group has to adjoin one that's listed before it, so
  reordering them by hand can get the book refused.
- So that sums stay exact in 64 bits, these are refused: an area finer than a square metre, over ten
  billion hectares in all, a year or a damage bonus over 65,535, and a history whose earnings and
  tags add up to over a trillion. A quota over 4,294,967,295 can't be read at all.
