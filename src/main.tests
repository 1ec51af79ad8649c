// These tests run the real main on a simulated machine.
import server/scenarios {
  CommandResult, check_all_or_nothing, check_concurrent, read_file, run_command, write_file,
}
import ./samples { hind, sharing }

const earlier_json: Str = embed "../examples/earlier.json"
const season_json: Str = embed "../examples/season.json"
const report_json: Str = embed "../examples/midseason.json"

// Runs a test's commands on a machine whose book has the example's season open.
fn with_open_season(scene: fn()) {
  scenarios.run(main, autostart: false, () => {
    write_file("earlier", earlier_json)
    write_file("2027", season_json)
    write_file("2028", season_json.replace("2027", "2028"))
    write_file("report", report_json)
    expect run_command("start book earlier").exit_code == 0
    expect run_command("allocate book 2027").exit_code == 0
    scene()
  })
}

// Runs a test's commands on a machine whose book has just this season, which is in the file 2027.
fn with_first_season(season: Str, scene: fn()) {
  scenarios.run(main, autostart: false, () => {
    write_file("2027", season)
    expect run_command("start book").exit_code == 0
    expect run_command("allocate book 2027").exit_code == 0
    scene()
  })
}

fn refusal(exit_code: u8, message: Str) -> CommandResult {
  CommandResult { exit_code, stderr: "tags: {message}\n" }
}

test "the command saves and prints what the library works out" with scenarios {
  var book = Book(json.decode_strict<List<Award>>(earlier_json))
  book.open_season(json.decode_strict<Season>(season_json))
  book.reassign(json.decode_strict<Report>(report_json))
  with_open_season(() => {
    expect run_command("reassign book report") == CommandResult { stdout: summarize(book) }
    expect json.decode_saved<Book>(read_file("book") else panic("it was saved")) == book
  })
}

const readme: Str = embed "../README.md"

fn is_in_readme(block: Str) -> Bool {
  indented = block.lines().map(line => if line.is_empty() { "" } else { "    {line}" })
  readme.contains("\n{indented.join("\n")}\n")
}

test "the example in README.md runs as shown" with scenarios {
  for file in [earlier_json, season_json, report_json] { expect is_in_readme(file) }
  with_open_season(() => {
    expect is_in_readme(run_command("show book").stdout)

    printed = run_command("reassign book report").stdout
    hinds =
      printed.split_text("\n\n").first_where(part => part.starts_with("Tags for adult_female"))
    expect hinds is some(shown) and is_in_readme(shown)
  })
}

test "damage counts twice if the season sets no bonus" with scenarios {
  with_open_season(() => {
    season = season_json.replace("2027", "2028")
    expect season.count(`"damage_bonus_percent": 100,`) == 1
    write_file("plain", season.replace(`"damage_bonus_percent": 100,`, ""))
    expect run_command("allocate book plain -n") == run_command("allocate book 2028 -n")
  })
}

fn with_spread(setting: Str) -> Text {
  season_json.replace("2027", "2028").replace(`"spread": false`, `"spread": ` + setting)
}

test "the book remembers that a season is spread, until the next one" with scenarios {
  with_open_season(() => {
    write_file("spread", with_spread("true"))
    write_file("report", report_json.replace("2027", "2028"))
    write_file("2029", season_json.replace("2027", "2029"))
    expect run_command("allocate book spread").stdout.starts_with("Season 2028, spread\n")
    expect run_command("reassign book report").stdout
      .starts_with("Season 2028, spread, after midseason\n")
    expect run_command("show book").stdout.contains("\nTotals to carry forward\n")
    expect run_command("allocate book 2029").stdout.starts_with("Season 2029\n")
  })
}

test "a season isn't spread unless it says true, and any other word is refused" with scenarios {
  with_open_season(() => {
    before = read_file("book")
    expect season_json.count(`"spread": false,`) == 1
    write_file("plain", season_json.replace("2027", "2028").replace(`"spread": false,`, ""))
    write_file("slip", with_spread(`"yes"`))
    expect run_command("allocate book plain -n") == run_command("allocate book 2028 -n")
    expect run_command("allocate book slip").exit_code == 2
    expect read_file("book") == before
  })
}

test "a dry run prints what the real run does, and saves nothing" with scenarios {
  command = each("reassign book report", "allocate book 2028", "rename book Ann Zoe")
  with_open_season(() => {
    before = read_file("book")
    preview = run_command("{command} --dry-run")
    expect preview.exit_code == 0 and read_file("book") == before
    expect run_command(command) == preview
    expect run_command("show book") == preview and read_file("book") != before
  })
}

test "a command that's refused says why, and leaves the book alone" with scenarios {
  with_open_season(() => {
    before = read_file("book")
    write_file("stray", season_json.replace("2027", "2028").replace(`["Ash Hill"`, `["Ash"`))
    write_file("typo", season_json.replace("partnerships", "partners"))
    write_file("late", report_json.replace("2027", "2026"))
    expect run_command("allocate book 2027")
      == refusal(1, "the book already goes up to 2027, so the season has to be later")
    expect run_command("allocate book stray") == refusal(1, "there's no holding named 'Ash'")
    expect run_command("reassign book late")
      == refusal(1, "the report isn't for the open season, which is 2027")
    expect run_command("allocate book typo") == refusal(
      2,
      `typo: "land": line 24: the name at column 5 isn't allowed here. Did you mean partnerships?`,
    )
    expect run_command("start book") == refusal(2, "book: it already exists")
    expect run_command("allocate lost 2028") == refusal(2, "lost: no such file or folder")
    expect read_file("book") == before and read_file("lost") is none
  })
}

test "a season more than ten years on is refused, and doesn't block the right one" with scenarios {
  year = each("20277", "2038")
  with_open_season(() => {
    before = read_file("book")
    write_file("slip", season_json.replace("2027", year))
    write_file("2037", season_json.replace("2027", "2037"))
    expect run_command("allocate book slip")
      == refusal(1, "the season {year} is more than 10 years after the book's last year, 2027")
    expect read_file("book") == before
    expect run_command("allocate book 2037").exit_code == 0
  })
}

test "a quota over 10,000 is refused before any tag is dealt" with scenarios {
  with_open_season(() => {
    before = read_file("book")
    season = season_json.replace("2027", "2028")
    for tags in [10_001, 30_000_000, 4_294_967_295] {
      write_file("slip", season.replace(`"tags": 3`, `"tags": ` + "{tags}"))
      expect run_command("allocate book slip")
        == refusal(1, "the quota for adult_female is over the limit of 10,000 tags")
    }

    write_file("unreadable", season.replace(`"tags": 3`, `"tags": 4294967296`))
    expect run_command("allocate book unreadable").exit_code == 2
    expect read_file("book") == before
  })
}

test "a refusal shows the character that makes two names differ" with scenarios {
  with_open_season(() => {
    season = season_json.replace("2027", "2028")
    write_file("owner", season.replace(`"Ann"`, `"Ann\u200e"`))
    write_file("holding", season.replace(`"name": "Elm Corner"`, `"name": "Ash\u00a0Hill"`))
    expect run_command("allocate book owner")
      == refusal(1, "the owner 'Ann<U+200E>' is also spelled 'Ann'")
    expect run_command("allocate book holding")
      == refusal(1, "the holding 'Ash<U+00A0>Hill' is listed twice")
  })
}

test "a book that was edited to exceed a quota is refused" with scenarios {
  with_open_season(() => {
    write_file(
      "book",
      (read_file("book") else panic("it was saved")).replace(`"tags": 3`, `"tags": 2`),
    )
    expect run_command("show book")
      == refusal(2, `book isn't a valid book: "current.pools[1]": has more tags than its quota`)
  })
}

test "a book whose tag was given to a stranger is refused by every command" with scenarios {
  command = each(
    "show book",
    "reassign book report",
    "allocate book 2028",
    "allocate book 2028 -n",
    "rename book Di Zed",
  )
  with_open_season(() => {
    saved = json.encode(decode_book("book", read_file("book") else panic("it was saved")))
    edited = saved.replace(
      `"holder":{"group":"Dell Wood","owner":"Di"}`,
      `"holder":{"group":"Nowhere","owner":"Zed"}`,
    )
    write_file("book", edited)
    expect run_command(command) == refusal(
      2,
      "book isn't a valid book: a tag names 'Zed', who has no share in a group named 'Nowhere'",
    )
    expect read_file("book") == edited
  })
}

test "a rename saves and prints what the library works out" with scenarios {
  with_open_season(() => {
    var book = decode_book("book", read_file("book") else panic("it was saved"))
    book.rename("Ann", "Zoë & Co")
    expect run_command("rename book Ann 'Zoë & Co'") == CommandResult { stdout: summarize(book) }
    expect read_file("book") == encode_book(book).utf8()
  })
}

// Ann and Bo share one hind, which Ann gets, and Ed has too little land.
const ann_bo_and_ed = `
  {"year": 2027, "minimum_hectares": 20,
   "quotas": [{"class": "adult_female", "tags": 1}],
   "land": {"holdings": [{"name": "Ann", "owner": "Ann", "hectares": 25},
                         {"name": "Bo", "owner": "Bo", "hectares": 25},
                         {"name": "Ed", "owner": "Ed", "hectares": 5}]}}
  `

test "a rename that's refused, only tried or to the same name leaves the book alone"
    with scenarios {
  with_first_season(ann_bo_and_ed, () => {
    expect run_command("rename book Ed Ted").exit_code == 0
    before = read_file("book")
    expect run_command("rename book Al Zoe") == refusal(1, "no owner is named 'Al'")
    expect run_command("rename book ANN Zoe") == refusal(1, "no owner is named 'ANN'")
    expect run_command("rename book Ann BO") == refusal(1, "the owner 'BO' is also spelled 'Bo'")
    expect run_command("rename book Ann Bo")
      == refusal(1, "'Bo' is another owner, and a rename can't mix two owners' accounts")
    for names in ["Ann ' '", "Ann ''", "' ' Zoe"] {
      blank = run_command("rename book {names}")
      expect blank.exit_code == 2 and blank.stderr.contains("can't be blank")
    }

    expect run_command("rename book Ann Zoe --dry-run").stdout.contains("\n     1  Ann    Zoe\n")
    expect run_command("rename book Ann Ann") == run_command("show book")
    expect read_file("book") == before
  })
}

test "capitals sort first, and a name that starts with a dash needs `--`" with scenarios {
  with_first_season(json.encode(sharing("ann Zoe", [hind])), () => {
    before = read_file("book")
    shown = run_command("show book").stdout
    expect shown.contains("holding  owner\nZoe ") and shown.contains("carried\nZoe ")
    expect shown.contains("\n     1  Zoe    Zoe\n")
    expect run_command("rename book Zoe -Zoe").exit_code == 2 and read_file("book") == before
    expect run_command("rename book -- Zoe -Zoe").stdout.contains("\n     1  Zoe    -Zoe\n")
  })
}

const hind_handed_back = `{"class": "adult_female", "number": 1}`

fn write_report(unused: Str, declined: Str = "") {
  write_file("report", `{"year": 2027, "unused": [` + unused + `], "declined": [` + declined + "]}")
}

test "a rename to another owner's name is refused, though neither has an award" with scenarios {
  with_first_season(ann_bo_and_ed.replace(`"Bo", "hectares": 25`, `"Fay", "hectares": 5`), () => {
    before = read_file("book")
    expect run_command("rename book Ed Fay")
      == refusal(1, "'Fay' is another owner, and a rename can't mix two owners' accounts")
    expect read_file("book") == before
  })
}

test "a report that hands back no tag is refused, and doesn't block the real one" with scenarios {
  declined = each("", `"Bo"`)
  with_first_season(ann_bo_and_ed, () => {
    before = read_file("book")
    write_report("", declined)
    for command in ["reassign book report", "reassign book report -n"] {
      expect run_command(command)
        == refusal(1, "the report hands back no tag, so there's nothing to reassign")
    }

    expect read_file("book") == before

    write_report(hind_handed_back)
    expect run_command("reassign book report").stdout.contains("Bo      handed back by Ann\n")
  })
}

test "a report whose tag nobody can take still counts as the midseason" with scenarios {
  with_first_season(ann_bo_and_ed, () => {
    write_report(hind_handed_back, `"Bo"`)
    expect run_command("reassign book report").stdout.contains("Ann     kept, as no other group")

    write_report(hind_handed_back)
    expect run_command("reassign book report")
      == refusal(1, "this season's unused tags have already been reassigned")
  })
}

table Concurrent | arguments: Str {
  start          | "start other"
  allocate       | "allocate book 2028"
  reassign       | "reassign book report"
  rename         | "rename book Ann Zoe"
  rename_other   | "rename book Cy Zoe"
  show           | "show book"
}

test "two commands at once act as if one ran after the other" (
  first: Concurrent,
  second: Concurrent,
) with scenarios {
  with_open_season(() => check_concurrent(first.arguments, second.arguments))
}

test "whatever fails, the book is the old one or the new one" with scenarios {
  command = each("allocate book 2028", "reassign book report", "rename book Ann Zoe")
  with_open_season(() => check_all_or_nothing(command, reads: ["show book"]))
}
