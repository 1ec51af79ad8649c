# Reviews
Both bugs below have since been mended, and so have gap 2 of the first review, gaps 5 and 6 of the
second, and the empty report in its gap 2. The owner accepts the other gaps as they stand.

## 2027-01-09, at af015af
One bug was found. A hind is `adult_female`, and a calf is `male_calf`.

### Bug: in spread seasons, a class's balance can drift without limit
**Input.** Start an empty book, and allocate this season for each year from 2027 to 2056:

    {"year": 2027, "minimum_hectares": 20, "spread": true,
     "quotas": [{"class": "adult_female", "tags": 1}, {"class": "male_calf", "tags": 1}],
     "land": {"holdings": [{"name": "Ash", "owner": "Ann", "hectares": 60},
                           {"name": "Birch", "owner": "Bo", "hectares": 40},
                           {"name": "Cedar", "owner": "Cy", "hectares": 20}],
              "borders": [["Ash", "Birch"]], "partnerships": [["Ash", "Birch"]]}}

**The right answer.** Bo has a third of the land, so he earns 10 hinds and 10 calves, and should get
within a few of each. README.md says that a class's balance can stray "by a few tags for years", and
the ticket on spreading (cb144c5) wants "a fair mix" for both owners and woods. Without `spread`, he
gets exactly 10 of each.

**What it did.** Bo gets 20 calves and never a hind. Cy gets 10 hinds and never a calf. The totals
stay even, but the gap in each class grows every three years, and never closes:

| After | Bo's hinds | Bo's calves |
|-|-|-|
| 10 seasons | 3.333330 | -3.666670 |
| 30 seasons | 9.999990 | -10.000010 |
| 100 seasons | 33.333300 | -33.666700 |

If spreading stops after 20 seasons, Bo then takes the only hind nine years running. It happens
without partners too: with two hinds and a calf a year, where Ann has 40 hectares, Cy has 20, and Bo
has separate woods of 100 and 20, Ann has had 27 hinds and no calf after 40 seasons, and Cy 13
calves and no hind. These deals follow that ticket's steps exactly, so its steps and its promise
disagree, and the owner may have to choose between them.

### For the owner to decide
README.md or NOTES.md names each of these gaps. Each was tried, and could hurt a user.
1. **A split account can't be mended.** "O’Neil" typed for "O'Neil" opens a second account with no
   warning, and `rename` then refuses to join them. This is the open question in NOTES.md. A
   Cyrillic "А" in "Ann" also makes a new owner, and "Ash." beside "Ash" counts the land twice.
2. **A rename can give one owner's land to another.** If Ed and Fay both have only land below the
   minimum, `rename BOOK Ed Fay` works with no warning. Renaming Fay to Ed then gives Ed both
   holdings, so the slip can't be undone that way. Earlier awards that cancel out are joined too.
3. **A qualifying wood may never get a tag.** Ann has 20 and Bo 60 hectares in one partnership, and
   20 each in another, with three hinds a year. In 20 seasons the second partnership earns 20 tags
   and gets none, though both owners get their due.
4. **A slip in a book's first year blocks it.** A first season of 20277 is saved, and 2028 is then
   refused.
5. **Earlier awards are taken on trust.** A line that's pasted twice doubles the credit. If
   `had_turn` is left out, last year's holder of the coveted stag can get it again on a tie.
6. **Edits by hand can pass.** A tag that's moved to another owner with a share is accepted. So is a
   qualifying group of 1 hectare, once `terms` is deleted from the book.

### What else was tried, with no bug found
- A separate model, written for this review, agreed with the command on every tag and carried
  balance in 1,000 random histories of six seasons, with partners, damage, earlier awards,
  spreading, midseasons and renames.
- 300 associations over 100 seasons without spreading, in that model: no balance strayed by more
  than 1.23 tags.
- Names that are blank, invisible, 5,000 characters long or not UTF-8, that have control
  characters, or that look like flags or paths. An old book with two spellings of one owner.
- Books that are cut short, empty, missing, linked or piped in. Swapped arguments, a full or closed
  output, five renames at once, repeated JSON fields, and odd numbers.
- The limits on area, bonus, year, quota and history. The library from another project, which
  can't change a book's fields.
- Speed: 2,000 owners and 60,000 tags take 0.4 s. 100,000 owners take 2.4 s with 600 tags, and 18 s
  with 18,000.

## 2027-01-09, second review, at 9f4728e
One more bug was found. The one above is still open, and wasn't tried again.

### Bug: rounding can cost an owner of several woods a whole tag, or win them an extra one
**Input.** Start an empty book, and allocate this season:

    {"year": 2027, "minimum_hectares": 20, "quotas": [{"class": "adult_female", "tags": 3}],
     "land": {"holdings": [{"name": "Ash", "owner": "Ann", "hectares": 20},
                           {"name": "Birch", "owner": "Ann", "hectares": 20},
                           {"name": "Cedar", "owner": "Ann", "hectares": 20},
                           {"name": "Dell", "owner": "Bo", "hectares": 40},
                           {"name": "Elm", "owner": "Cy", "hectares": 40},
                           {"name": "Fir", "owner": "Di", "hectares": 40}]}}

**The right answer.** README.md divides the quota "among the owners" by area. Ann has 60 of the 180
hectares, so she earns exactly one of the three hinds, and "Whole tags first" gives it to her. Bo and
Cy get the others. That's what the program does if her woods adjoin.

**What it did.** Ann earns 0.999999 and gets nothing, though she's the largest owner. Bo, Cy and Di
get a hind each. It's the same if the tags are coveted, or the season is spread. She gets two in
2028, but if the season is repeated, she goes without every third year.

Three more first seasons show it. The woods are separate, unless it says otherwise.

| Hectares | Hinds | The right answer | What it did |
|-|-|-|-|
| Ann 40 and 30, Bo 20 and 30, Cy 20 | 2 | Ann earns 1. She and Bo get one each. | Ann earns 1.000001, and gets both. |
| Ann six woods of 20, six others 40 each | 6 | Ann earns 2, and gets two. | Ann earns 1.999998, and gets one. |
| Ash 30, the partners Birch 15 and Cedar 15, Dell 30 | 1 | The groups tie, so Ash gets it. | Birch gets it. |

In the first, Ann has had all that she earned while Bo is owed 0.714285, which rule 8 in NOTES.md is
there to prevent. The second is also outside README.md's "to a millionth of a tag". The claims all
hold, since they allow a millionth for each of an owner's groups, and judge by the rounded balances.

It takes round areas. In 5,000 random first seasons with woods of 20, 30, 40, 50 or 60 hectares, 743
owners were due an exact number of tags. Of those, 14 got one too few, and 16 got one too many. No
credit is lost beyond the millionths. The ticket on whole tags (b8e640c) said that earning stays as
it is, so the owner may need to agree to a change there.

### For the owner to decide
These are besides the six above. Each was tried, and could hurt a user. README.md or NOTES.md gives
the rule behind each, except that neither says that waiting is counted in years.
1. **Midseason can put an owner deep in debt, unasked.** Ann has 380 hectares and Bo 20, with 20
   hinds a year. She hands back her 19, and the report doesn't say that he declines. He's charged for
   them all, and gets no hind from 2028 to 2046. He can't hand them back, as there's one midseason.
2. **A midseason is easily lost.** A report with no unused tags uses it up. Saving next year's season
   early ends it too, with no warning. Either way the real report is refused, and nobody is refunded.
3. **Taking a partner can cost an owner all her tags.** Ann's adjoining woods of 15 and 15 hectares
   qualify. If one is partnered with Bo's adjoining 4, both parts are too small, and she earns nothing.
4. **A new name sheds a debt.** Two equal owners share one stag a year. One wood is listed under a
   new owner each season, which leaves each debt with a name that has no land, and nothing warns of
   it. Debts like those are never repaid.
5. **Coveted tags stop rotating within a season, once everyone has had one.** Two equal owners share
   one coveted tag in each of four classes. They go to Ann, Bo, Ann and Ann, though Bo has waited
   longer for the fourth. With six classes it's five to one. The next season reverses it.
6. **A rename can give away qualifying land too.** In a new book whose season has no quotas,
   `rename BOOK Ann Bo` gives Bo her 25 hectares, as gap 2 above does for land below the minimum.

### What else was tried, with no bug found
- 60 histories of 40 seasons, with land sold, partners changed and a midseason every year. Every
  balance was within 0.00002 of what the land earned, less the tags held.
- 300 books written by builds of d084aee, ccd58a4 and 816c445. Each printed as it had, and took a
  rename and its reverse, a midseason and a spread season.
- 300 seasons with their holdings, borders and partnerships shuffled, which changed nothing.
- Saving: 30 kills during a run, a limit on file size, the book's permissions, and six copies of one
  season or report at once, of which just one is saved. A hard link keeps the old book.
- Inputs with a byte-order mark, in UTF-16 or Latin-1, doubled or piped in. Misspelled fields in a
  book, and a misplaced or misspelled `--dry-run`. 25 pairs of names that are nearly the same.
- Speed: a 50th season of 2,000 owners takes 0.9 s, and the book is 98 MB. 60,000 tags among 5,000
  holdings take under 4 s, whether they're separate, one partnership or one owner's, and so does a
  midseason that hands back half or more.
