# Woodland Deer Tag Shares

A woodland association is given a few deer permits each year, called *tags*, and most of its members
own too little land to earn a whole one. This program shares the tags among them. It combines
adjoining holdings into groups, gives out the tags, and reassigns unused ones at midseason. An owner
who gets less than they earned carries the difference to the next season as credit, and one who gets
more carries a debt. It's a Stet library with a small command.

Each tag is for one *class* of deer: `adult_male`, `adult_female`, `yearling_male`,
`yearling_female`, `male_calf` or `female_calf`. A *quota* is the number of tags in a class for one
season. A season may mark a quota as *coveted*, if everyone wants those tags. Coveted tags rotate,
so that having waited for one counts as well as credit. The rest are *ordinary*. On this page, a
stag is a coveted `adult_male`, and a hind is an ordinary `adult_female`.

## Running a season
Run these commands from this folder. The first builds the program as tmp/main. The second starts the
*book*, which is the JSON file that holds the association's whole record.

    stet build
    tmp/main start tmp/book.json examples/earlier.json

`start` never replaces a file, so remove tmp/book.json to try the example again. Its second file is
optional, and lists what was awarded before there was a book. In examples/earlier.json, Ann earned
0.6 of a stag in 2026 and had her turn at a whole one, so she starts 0.4 in debt:

    [
      {"year": 2026, "owner": "Ann", "class": "adult_male", "earned": 0.6, "tags": 1, "had_turn": true},
      {"year": 2026, "owner": "Bo", "class": "adult_male", "earned": 0.15},
      {"year": 2026, "owner": "Di", "class": "adult_male", "earned": 0.25}
    ]

Each year, write a season file that lists the quotas and all of the land. This is
examples/season.json, which shows every field:

    {
      "year": 2027,
      "minimum_hectares": 20,
      "damage_bonus_percent": 100,
      "spread": false,
      "quotas": [
        {"class": "adult_male", "tags": 1, "coveted": true},
        {"class": "adult_female", "tags": 3}
      ],
      "land": {
        "holdings": [
          {"name": "Ash Hill", "owner": "Ann", "hectares": 45},
          {"name": "Birch Bank", "owner": "Bo", "hectares": 14.5, "damaged_hectares": 5},
          {"name": "Cedar Copse", "owner": "Cy", "hectares": 10.5},
          {"name": "Dell Wood", "owner": "Di", "hectares": 25},
          {"name": "Elm Corner", "owner": "Ed", "hectares": 5}
        ],
        "borders": [
          ["Ash Hill", "Birch Bank"],
          ["Birch Bank", "Cedar Copse"],
          ["Cedar Copse", "Dell Wood"],
          ["Dell Wood", "Elm Corner"]
        ],
        "partnerships": [["Birch Bank", "Cedar Copse"]]
      }
    }

A group needs `minimum_hectares` to qualify for tags. Bo and Cy each have too little, but their
holdings adjoin and they have agreed to be partners. `damaged_hectares` is the part of a holding
where deer have damaged young trees. It counts twice toward what the owner earns, unless
`damage_bonus_percent` sets a bonus other than 100, but it adds nothing toward the minimum. You may
leave out those two fields, and `spread`, `coveted`, `borders` and `partnerships`. "Spreading a
season" explains `spread`.

`allocate` opens the season, gives out its tags and saves the book:

    tmp/main allocate tmp/book.json examples/season.json

It prints the groups, the tags, and each owner's account in each class. What an owner carries
forward is what they brought from earlier seasons, plus what they earned, less the tags that they
hold.

    Season 2027

    Qualifying groups
    group       hectares  holding      owner
    Ash Hill          45  Ash Hill     Ann
    Birch Bank        25  Birch Bank   Bo
                          Cedar Copse  Cy
    Dell Wood         25  Dell Wood    Di

    Below the minimum area
    group       hectares  holding     owner
    Elm Corner         5  Elm Corner  Ed

    Tags for adult_male (coveted): 1 of 1 issued
    number  group      holder
         1  Dell Wood  Di

    Tags for adult_female: 3 of 3 issued
    number  group       holder
         1  Ash Hill    Ann
         2  Birch Bank  Bo
         3  Dell Wood   Di

    Credit to carry forward
    owner  class           brought    earned  tags    carried
    Ann    adult_male    -0.400000  0.450000     0   0.050000
    Ann    adult_female   0.000000  1.350000     1   0.350000
    Bo     adult_male     0.150000  0.195000     0   0.345000
    Bo     adult_female   0.000000  0.585000     1  -0.415000
    Cy     adult_male     0.000000  0.105000     0   0.105000
    Cy     adult_female   0.000000  0.315000     0   0.315000
    Di     adult_male     0.250000  0.250000     1  -0.500000
    Di     adult_female   0.000000  0.750000     1  -0.250000

## Running its midseason
Once a season, a report hands back the tags that won't be used, and may name groups that want no
more. In examples/midseason.json, Ann hands back her hind, and Dell Wood declines:

    {
      "year": 2027,
      "unused": [{"class": "adult_female", "number": 1}],
      "declined": ["Dell Wood"]
    }

`reassign` passes those tags on:

    tmp/main reassign tmp/book.json examples/midseason.json

It prints the whole season again. The table of hinds now shows that Cy has Ann's tag, and he's
charged for it in her place:

    Tags for adult_female: 3 of 3 issued
    number  group       holder
         1  Birch Bank  Cy      handed back by Ann
         2  Birch Bank  Bo
         3  Dell Wood   Di

Next year, run `allocate` on the same book with a new season file. That closes this season.

## More about the command
`show BOOK` prints the book again, and `rename BOOK OLD NEW` changes an owner's name.

A saved season or midseason is final, so add `--dry-run` first, which prints the result and saves
nothing. To catch slips, a season is refused if it's more than 10 years after the book's last year,
or has a quota over 10,000 tags. A book that was saved beyond those limits still opens.

The command exits with 1 if the rules refuse the input, with 2 for a bad command line or a file that
can't be read, parsed or saved, and with 3 if it worked but its output was lost.

## The library
Add it to a Stet project with `stet add DIR woodland/deer_tags`, where DIR is this folder, and write
`import woodland/deer_tags { Book, Season }`. deer_tags.stet lists all that you can import.

Start from `Book(earlier_awards)`. Its methods `open_season(season)`, `reassign(report)` and
`rename(from, to)` do what the commands do. `statement()` returns each owner's account in each
class, and `totals()` adds those up for each owner. Its `current` field has the season's groups and
tags, and their `tags_by_group()`. The library does no input or output. examples/demo.stet is a
short program that uses it.

## How tags are shared
- **Groups.** Adjoining holdings join if they're in the same partnership, or if they have the same
  owner and neither is in a partnership. Each connected piece qualifies if it meets the minimum
  area.
- **Earning.** Each class's quota is divided among the owners of qualifying land, by area plus a
  bonus for damaged young trees. Each owner's earnings are rounded once, on all that land, to a
  millionth of a tag. Leftover millionths go to the largest remainders, and in a tie to the earlier
  owner's name. Their earnings are then divided among their groups by the same measure of land. A
  millionth can still settle a tie between groups, or leave a sum over several classes or seasons
  just short of a whole tag.
- **Balances.** An owner's balance in a class is their earlier credit, plus all that they earn this
  season, less their tags so far, across all their groups. They bring a part of that earlier credit
  to each group, divided as their earnings are, which gives what they're *owed* there. They are *in
  line* if any of their groups may take the tag.
- **Whole tags first.** If anyone in line has a balance of a whole tag or more, the largest balance
  gets the tag, coveted or not, for the group in line where that owner is owed most.
- **Dealing.** Otherwise the tag goes to the group whose owners are owed most, and all of it is
  charged to the owner there who is owed most. Owners with a balance of zero or less are skipped,
  and so are groups that have only such owners, unless that would skip everyone in line. A group
  still counts all its owners. Ties go to the earlier name.
- **Rotation.** In that choice, a coveted tag goes to the group that has waited longest, among those
  that are owed something, and no more than half a tag less than the one that's owed most. Skipped
  groups don't count. Within the group it goes to an owner by the same rule. All coveted classes
  share one rotation, and a group's last turn is the latest of any of its owners.
- **Waiting.** Whoever's last turn came earlier has waited longer. Turns in the open season count in
  the order that they were given, at midseason too, even if the tag was handed back. Turns from
  earlier seasons count by their year alone.
- **Midseason.** Once a season, tags that are handed back are dealt again, and their charge goes
  with them once all are dealt. A group gets none if it declines, or handed back a tag of that
  class, though the holder's other groups may. A tag that nobody can take stays with its holder,
  and the report still counts as the midseason. A report that hands back no tag is refused, even if
  groups decline in it.

Credit is kept for owners and not for woods, so a qualifying wood may never get a tag. Say that Ann
has 20 hectares and Bo 60 in one partnership, that they have 20 each in another, and that there are
three hinds a year. Ann earns one whole tag and Bo two, and they take them all in the first
partnership. In 20 seasons the second earns 20 tags and gets none, though both owners get their due.

## Spreading a season
Dealt one class at a time, tags can bunch: of six equal owners, the first by name gets the one tag
in each of six classes. A season that says `"spread": true` gives them one each. Spreading evens out
how many tags everyone gets, but nothing guarantees an even mix of classes. If hinds and calves are
offered in alternate years, one owner may get all the hinds. Seasons of both kinds may follow each
other, and credit is still earned and recorded for each class.

- **Totals.** An owner's *total* is the sum of their balances in all six classes, even those with no
  quota this season. What they're owed *in all* in a group is the same sum of what they're owed
  there.
- **Coveted tags** are dealt first, just as in any season, and then count in the totals.
- **Ordinary tags,** which are the rest, have all their takers settled first, as if they were one
  class. The owner and group are chosen as above, with totals in place of balances and of what's
  owed.
- **Which class.** The classes are then given out one tag at a time. For each taker who's still
  waiting, and each ordinary class with tags left, the taker's balance in it is added to what their
  group is owed in it. The largest sum of all wins. A tie goes to the waiting tag that was settled
  first, and then to the quota that's listed first. That tag is charged to the class at once, and
  takes its next number.
- **Midseason.** A tag keeps its class and number. Coveted tags are reassigned first. Ordinary ones
  follow by totals, in the quotas' order and then by number. A tag that's handed back counts in its
  holder's total until the tags of every class are dealt.

The printed heading says that the season is spread, and two more tables follow the credit. "Tags by
group" has what each group earned and the tags that it holds. "Totals to carry forward" adds up each
owner's accounts in all classes.

## Changing an owner's name
`rename BOOK OLD NEW` works at any time, and takes `--dry-run`. OLD is spelled exactly as in the
book, and is anyone with an earlier award or with land in the open season, even below the minimum.
Their awards, land, shares and tags all get the new name. Holdings and groups keep theirs, and
nothing is dealt again. From then on the new name decides how owners are listed and who wins a tie,
even at this midseason.

**The old name isn't remembered.** A later season that still uses it opens a new account, with no
credit and no warning, and a rename won't then join the two. So change the name in your season files
too.

NEW may be an unused name, or another spelling of OLD, such as "Ann" for "ann". It's refused if it's
someone else's name, in any spelling and whatever either of them has, so a rename never joins two
owners. A blank name is a bad command line. If a name starts with a dash, put `--` before OLD.

## What's proved
These hold for every call of the library that returns. That it doesn't panic, or run out of memory,
is only tested. The rules below share two gaps:

*The input is taken as given.* That goes for areas, borders and earlier awards. Owners and holdings
are known only by name, so a misspelled owner is a new one, and land that's listed under two names
counts twice. Two spellings of a name are refused only if they differ in case, spacing, invisible
characters or how an accent is encoded, as "Ann" and "ann " do. Spotting those is only tested. Other
lookalikes, such as "O’Neil" for "O'Neil", aren't caught.

*The rules say who gets the next tag, and not that tags even out over the years.* A qualifying wood
may never get one, as in the example under "How tags are shared". If every season is spread, an
owner may never get a tag of one class, as "Spreading a season" says.

- **Quotas.** No class has more tags than its quota, before or after midseason, and the whole quota
  is issued if any group qualifies. In each class, a season's owners earn exactly as many tags as it
  issues.
- **Groups.** Each holding is in exactly one group, and each group's land is connected. Any two
  holdings in a group are partners, or had the same owner and no partnership when the season opened.
  Two such holdings that adjoin are never left apart. A group qualifies if and only if it meets the
  minimum. Only owners in qualifying groups earn or hold tags.
- **Shares.** When a season opens, what an owner earns in a class is within a millionth of their
  qualifying land's part, with its bonus for damage, however that land is divided into groups. If
  that part is a whole number of tags, they earn exactly that. They have one share in each of their
  qualifying groups, which is within a millionth of that land's part of their earnings.
- **Balances.** Nobody gets a tag while their balance is zero or less and another owner in line has
  more than zero. While an owner in line has a balance of a whole tag or more, nobody with a smaller
  balance gets the tag, and it's for the group in line where its taker is owed most. For a spread
  season's ordinary tags, this and the next rule hold of totals and of what's owed in all.
- **Dealing and rotation.** Whole tags aside, an ordinary tag goes to a group that's owed most, of
  those that aren't skipped. A coveted tag never passes over a group that's in the rotation and has
  waited longer. Nor does it pass over one that's owed over half a tag more, unless that one is
  skipped. The same goes for the owners within the group. Balances, what's owed and last turns are
  all worked out correctly from the book's awards and the tags given so far, with turns counted as
  "Waiting" says. An owner's credit is divided among their groups to within a millionth.
  src/round.stet states the rule.
- **Spreading.** A season opens with the same earnings and the same holders of its coveted tags,
  whether it's spread or not. The totals count every coveted tag, and the ordinary ones settled so
  far. Each tag goes to the taker who was settled for it, and its class and number are chosen as
  "Which class" says above, ties included. So while a tag waits for its class, nobody with a smaller
  sum than its taker's largest is served. src/spread_rule.stet states the rule.
- **Carrying over.** Opening a season leaves everyone's credit, debt and turns as they were, however
  the groups change.
- **Midseason.** Only tags that were handed back change. Each goes to whoever is next by the same
  rule, among the groups that didn't decline or hand back one of that class, and stays only if
  there's no such group. Until all are dealt, a tag that's handed back still counts against whoever
  held it, as well as against its taker. Whoever handed back a coveted tag has still had their turn.
  A spread season stays spread, and its tags are reassigned in the order given for spreading. A
  midseason is never spent without a tag being handed back.
- **Renaming.** Once a name has changed, no award, holding, share or tag has the old one as its
  owner. The earlier awards, the groups and the tags differ in nothing but that name, so each group
  keeps its holdings and its tags. The new name has the old one's credit, debt and turns, and no
  owner's balance changes, except that two spellings of one owner in an old book are added up. No
  other two owners ever end up with one name, so nobody is given another's land or awards. A rename
  is refused just as "Changing an owner's name" says. One that's refused, or is to the same name,
  changes nothing. src/renaming_rule.stet states the rule.
- **Refusals.** A season or a midseason report is always refused in these cases, and in no others. A
  refusal changes nothing.
  - The season isn't later than the book's last year, or is more than 10 years later.
  - It has a quota over 10,000, or two quotas for a class.
  - It lists a holding twice, names an unknown one, or has one that borders itself or is in two
    partnerships.
  - An owner is spelled in two ways, in the season and the book taken together.
  - The report isn't for the open season, comes after its midseason, hands back no tag, or names an
    unknown tag or group.
  - The land or the history is too large. NOTES.md has the limits.
- **The statement.** It lists every owner's credit or debt in each class, once. What's brought is
  the earlier awards' balance, and what's carried is all that the owner has earned, less the tags
  that they've held. Each row adds up. Each owner in it has one total, which is the sum of their
  rows. Each qualifying group is listed with all that it earned this season, and the tags that it
  holds.

## What's checked when a book is read
A book is refused, by the command or by any other reader of its JSON, if it has:
- more tags than a quota, two quotas for a class, or shares that don't add up to the tags
- a holding twice, or a qualifying group that's too small, or in which a holding adjoins none that's
  listed before it
- a share outside the qualifying groups, a repeated share, or a tag that names someone with no share

It's proved that the checks find just these, and a group with too much land to add up, and that
every book that the library makes passes them. A group is checked against the minimum and the
borders that are saved with its season. Books from before those were saved skip that one check until
their next season. Other edits by hand go unnoticed, such as changing the earlier awards, an area or
the saved minimum, or passing a tag to another owner who has a share.

## What's only tested
- A slow model is run beside the library on generated histories of both kinds of season, with and
  without earlier awards. That tests which owner or group wins a tie, who gets a leftover millionth,
  the groups' names, the statement's count of tags, and the order of the totals. The histories have
  renames too, which tests that later ties go by the new name, and that an owner's shares stay with
  their groups.
- Generated seasons test that spreading doesn't change who takes a coveted tag at midseason.
- Generated land tests that an owner earns the very same whether their woods adjoin or not, and that
  coveted tags go round equal owners in order, through a midseason.
- Generated names test which ones count as the same.
- Examples test the mix of classes over many spread seasons, which reason a refusal gives, the
  refusal of a malformed file, the statement's order and the printed text. They also cover an
  association of 100,000 holdings, the largest quotas, and books that were saved before the limits,
  spreading or rounding by owner.
- Tests of the command check that it saves and prints what the library worked out, that a saved book
  reads back the same, and that the example on this page runs as shown.
- A script checks that another project can add the library and call it.
- Simulations test that the book survives a crash or a power cut while a season, a report or a
  rename is saved, and that commands that run at once take turns.
