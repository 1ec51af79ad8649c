# Reviews

## 2027-01-09, at af015af
One bug was found. A hind is `adult_female`, and a calf is `male_calf`.

### Bug: in spread seasons, a class's balance can drift without limit
**Input.** Start an empty book, and allocate this season for each year from 2027 to 2056:

    {"year": 2027, "minimum_hectares": 20, "spread": true,
     "quotas": [{"class": "adult_female", "tags": 1}, {"class": "male_calf", "tags": 1}],
     "land": {"holdings": [{"name": "Ash", "owner": "Ann", "hectares": 60},
                           {"name": "Birch", "owner": "Bo", "hectares": 40},
                           {"name": "Cedar", "owner": "Cy", "hectares": 20}],
              "borders": [["Ash", "Birch"]], "partnerships": [["Ash", "Birch"]]}}

**The right answer.** Bo has a third of the land, so he earns 10 hinds and 10 calves, and should get
within a few of each. README.md says that a class's balance can stray "by a few tags for years", and
the ticket on spreading (cb144c5) wants "a fair mix" for both owners and woods. Without `spread`, he
gets exactly 10 of each.

**What it did.** Bo gets 20 calves and never a hind. Cy gets 10 hinds and never a calf. The totals
stay even, but the gap in each class grows every three years, and never closes:

| After | Bo's hinds | Bo's calves |
|-|-|-|
| 10 seasons | 3.333330 | -3.666670 |
| 30 seasons | 9.999990 | -10.000010 |
| 100 seasons | 33.333300 | -33.666700 |

If spreading stops after 20 seasons, Bo then takes the only hind nine years running. It happens
without partners too: with two hinds and a calf a year, where Ann has 40 hectares, Cy has 20, and Bo
has separate woods of 100 and 20, Ann has had 27 hinds and no calf after 40 seasons, and Cy 13
calves and no hind. These deals follow that ticket's steps exactly, so its steps and its promise
disagree, and the owner may have to choose between them.

### For the owner to decide
README.md or NOTES.md names each of these gaps. Each was tried, and could hurt a user.
1. **A split account can't be mended.** "O’Neil" typed for "O'Neil" opens a second account with no
   warning, and `rename` then refuses to join them. This is the open question in NOTES.md. A
   Cyrillic "А" in "Ann" also makes a new owner, and "Ash." beside "Ash" counts the land twice.
2. **A rename can give one owner's land to another.** If Ed and Fay both have only land below the
   minimum, `rename BOOK Ed Fay` works with no warning. Renaming Fay to Ed then gives Ed both
   holdings, so the slip can't be undone that way. Earlier awards that cancel out are joined too.
3. **A qualifying wood may never get a tag.** Ann has 20 and Bo 60 hectares in one partnership, and
   20 each in another, with three hinds a year. In 20 seasons the second partnership earns 20 tags
   and gets none, though both owners get their due.
4. **A slip in a book's first year blocks it.** A first season of 20277 is saved, and 2028 is then
   refused.
5. **Earlier awards are taken on trust.** A line that's pasted twice doubles the credit. If
   `had_turn` is left out, last year's holder of the coveted stag can get it again on a tie.
6. **Edits by hand can pass.** A tag that's moved to another owner with a share is accepted. So is a
   qualifying group of 1 hectare, once `terms` is deleted from the book.

### What else was tried, with no bug found
- A separate model, written for this review, agreed with the command on every tag and carried
  balance in 1,000 random histories of six seasons, with partners, damage, earlier awards,
  spreading, midseasons and renames.
- 300 associations over 100 seasons without spreading, in that model: no balance strayed by more
  than 1.23 tags.
- Names that are blank, invisible, 5,000 characters long or not UTF-8, that have control
  characters, or that look like flags or paths. An old book with two spellings of one owner.
- Books that are cut short, empty, missing, linked or piped in. Swapped arguments, a full or closed
  output, five renames at once, repeated JSON fields, and odd numbers.
- The limits on area, bonus, year, quota and history. The library from another project, which
  can't change a book's fields.
- Speed: 2,000 owners and 60,000 tags take 0.4 s. 100,000 owners take 2.4 s with 600 tags, and 18 s
  with 18,000.
