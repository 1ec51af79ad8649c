// Lays a book out as text for people to read.

import unicode
import ./allocation { Allocation, GroupTotal }
import ./book { Balance, Book, Total }
import ./groups { Group }
import ./pool { Pool, Tag }

// Shows the current season's groups and tags, and then what each owner carries forward.
pub fn summarize(book: Book) -> Text {
  var sections = if book.current is some(season) {
    season_sections(season)
  } else {
    ["No season yet\n"]
  }

  sections.push(credit_section(book.statement()))
  if book.current is some(season) and season.is_spread {
    sections.push(group_totals_section(season.tags_by_group()))
    sections.push(totals_section(book.totals()))
  }

  sections.join("\n")
}

fn season_sections(season: Allocation) -> List<Text> {
  kind = if season.is_spread { ", spread" } else { "" }
  stage = if season.is_reassigned { ", after midseason" } else { "" }
  var sections: List<Text> = [
    "Season {season.year}{kind}{stage}\n",
    groups_section("Qualifying groups", season.grouping.qualified),
    groups_section("Below the minimum area", season.grouping.too_small),
  ]
  for pool in season.pools { sections.push(pool_section(pool)) }
  sections
}

// The first row is the columns' names.
fn section(title: Str, rows: [List<Text>], alignments: [unicode.Align]) -> Text {
  if rows.size == 1 {
    "{title}: none\n"
  } else {
    "{title}\n{unicode.format_table(rows, alignments)}"
  }
}

fn groups_section(title: Str, groups: [Group]) -> Text {
  var rows: List<List<Text>> = [["group", "hectares", "holding", "owner"]]
  for group in groups {
    // A row for each holding keeps the table narrow, however large the group is.
    var start: List<Text> = [group.name(), group.hectares().text().without_trailing_zeros()]
    for holding in group.holdings.sorted_by(holding => holding.name[..]) {
      rows.push(start + [holding.name, holding.owner])
      start = ["", ""]
    }
  }

  section(title, rows, [:left, :right])
}

fn pool_section(pool: Pool) -> Text {
  kind = if pool.quota.coveted { " (coveted)" } else { "" }
  title = "Tags for {pool.quota.class.name}{kind}: {pool.tags.size} of {pool.quota.tags} issued"
  if pool.tags.is_empty() { return "{title}\n" }

  var rows: List<List<Text>> = [["number", "group", "holder"]]
  for at, tag in pool.tags {
    var row: List<Text> = ["{at + 1}", tag.holder.group, tag.holder.owner]
    if midseason_note(tag) is some(note) { row.push(note) }
    rows.push(row)
  }

  section(title, rows, [:right])
}

fn midseason_note(tag: Tag) -> Text? {
  seat = try tag.handed_back_by
  if seat == tag.holder {
    "kept, as no other group could take it"
  } else {
    "handed back by {seat.owner}"
  }
}

fn credit_section(balances: [Balance]) -> Text {
  var rows: List<List<Text>> = [["owner", "class", "brought", "earned", "tags", "carried"]]
  for row in balances {
    rows.push([
      row.owner,
      row.class.name,
      "{row.brought}",
      "{row.earned}",
      "{row.tags}",
      "{row.carried}",
    ])
  }

  section("Credit to carry forward", rows, [:left, :left, :right, :right, :right, :right])
}

fn group_totals_section(totals: [GroupTotal]) -> Text {
  var rows: List<List<Text>> = [["group", "earned", "tags"]]
  for row in totals { rows.push([row.group, "{row.earned}", "{row.tags}"]) }
  section("Tags by group", rows, [:left, :right, :right])
}

fn totals_section(totals: [Total]) -> Text {
  var rows: List<List<Text>> = [["owner", "brought", "earned", "tags", "carried"]]
  for row in totals {
    rows.push([row.owner, "{row.brought}", "{row.earned}", "{row.tags}", "{row.carried}"])
  }

  section("Totals to carry forward", rows, [:left, :right, :right, :right, :right])
}
