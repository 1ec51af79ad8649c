# Woodland Deer Tag Shares

Shares an association's deer tags among small woodland owners. It combines adjoining holdings into
groups, gives out the tags, rotates the coveted kinds, reassigns unused ones at midseason, and
carries each owner's fraction of a tag to the next season. It's a Stet library with a small command.

## The command
Build it with `stet build`, which writes tmp/main. The association's record is one JSON file, the book.

    tmp/main start tmp/book.json examples/earlier.json
    tmp/main allocate tmp/book.json examples/season.json --dry-run
    tmp/main allocate tmp/book.json examples/season.json
    tmp/main reassign tmp/book.json examples/midseason.json
    tmp/main show tmp/book.json

Each prints the groups, the tags, and the credit that each owner carries forward:

    Tags for adult_female: 3 of 3 issued
    number  group       holder
         1  Birch Bank  Cy      handed back by Ann
         2  Birch Bank  Bo
         3  Dell Wood   Di

    Credit to carry forward
    owner  class           brought    earned  tags    carried
    Ann    adult_male    -0.400000  0.450000     0   0.050000
    Ann    adult_female   0.000000  1.350000     0   1.350000

The three files in examples/ show every field. The earlier awards are optional. The classes are
`adult_male`, `adult_female`, `yearling_male`, `yearling_female`, `male_calf` and `female_calf`.
A saved season or midseason is final, so look at it with `--dry-run` first.

It exits with 1 if the rules refuse the input, 2 for a bad command line or a file that can't be
read, parsed or saved, and 3 if the command worked but its output was lost.

## The library
Start from `Book` in src/book.stet: `Book(earlier_awards)`, `open_season(season)`, `reassign(report)`
and `statement()`. Its `current` field has the season's groups and tags. The library does no input
or output. examples/demo.stet is a short program that uses it.

## How tags are shared
- **Groups.** Adjoining holdings join if they're in the same partnership, or if they have the same
  owner and neither is in a partnership. Each connected piece qualifies if it meets the minimum area.
- **Earning.** Each class's quota is divided among the owners of qualifying land, by area plus a
  bonus for damaged young trees, to a millionth of a tag.
- **Dealing.** Each tag goes to the group whose owners are owed most, counting their earlier credit,
  and is charged to the owner there who is owed most. An owner in several groups brings a part of
  their credit to each, in proportion to what they earn there. Ties go to the earlier name.
- **Rotation.** A coveted tag goes to the group that has waited longest, among those that are owed
  anything, and within it to an owner by the same rule. All coveted classes share one rotation, and
  a group's last turn is the latest of any of its owners.
- **Midseason.** Once a season, tags that are handed back are dealt again, and their charge goes
  with them. A group gets none if it declines, or handed back a tag of that class. A tag that nobody
  can take stays with its holder.

## What's proved
- No class has more tags than its quota, before or after midseason, and the whole quota is issued
  if any group qualifies. In each class, a season's owners earn exactly as many tags as it issues.
- A qualifying group's land is connected and meets the minimum, and each holding is in exactly one
  group. Only owners in qualifying groups earn or are dealt tags.
- Opening a season leaves everyone's earlier credit or debt as it was, however the groups change.
  The credit shown as carried is all that the owner has earned, less the tags that they've held.
- Midseason changes only tags that were handed back, and moves them only to owners who have a share
  in that class. A season or a report that's refused changes nothing.
- Given what each candidate is owed and when it last had a turn, the pick for an ordinary tag is owed
  most, and the pick for a coveted one never passes over one that's owed and has waited longer.

## What's only tested
- Against a slow model, on generated seasons: that just the holdings that should join do, the size
  of each owner's share, working out what's owed and the last turns, giving the tag to the one that
  was picked, who takes a tag at midseason, and that the statement leaves no credit out.
- By examples: refusing bad input, the printed text, and an association of 100,000 holdings.
- By simulation: the book survives a crash or a power cut while a season or a report is saved, and
  commands that run at once take turns.

When a book is read, its tags are checked against its quotas. Other edits by hand may go unnoticed.
