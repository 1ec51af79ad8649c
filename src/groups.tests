import ./samples { wood }

fn names(groups: [Group]) -> List<Text> {
  groups.map(group => group.holdings.map(holding => holding.name).sorted().join("+"))
}

// Four holdings in a row, with three owners.
fn row() -> Land {
  Land {
    holdings: [wood("D", "Di", 30), wood("C", "Cy", 5), wood("B", "Ann", 20), wood("A", "Ann", 25)],
    borders: [("A", "B"), ("C", "B"), ("C", "D")],
  }
}

test "one owner's adjoining holdings qualify together, at exactly the minimum" {
  grouping = form_groups(row(), 45)
  expect names(grouping.qualified) == ["A+B"]
  expect names(grouping.too_small) == ["C", "D"]
  expect form_groups(row(), 45.0001).qualified.is_empty()
}

test "partners qualify through a chain of borders" {
  grouping = form_groups(Land { ..row(), partnerships: [["D", "B", "C"]] }, 50)
  expect names(grouping.qualified) == ["B+C+D"]
  expect grouping.qualified[0].name() == "B"
  expect names(grouping.too_small) == ["A"]
}

test "an outsider's land doesn't connect a partnership" {
  grouping = form_groups(Land { ..row(), partnerships: [["A", "B", "D"]] }, 40)
  expect names(grouping.qualified) == ["A+B"]
  expect names(grouping.too_small) == ["C", "D"]
}

test "a ring of borders, or a repeated one, counts no holding twice" {
  land = Land {
    ..row(),
    borders: row().borders + [("D", "A"), ("B", "A"), ("A", "B")],
    partnerships: [["A", "B", "C", "D"]],
  }

  expect form_groups(land, 80).qualified.map(group => group.hectares()) == [80]
  expect form_groups(land, 81).qualified.is_empty()
}

test "damage doesn't count toward the minimum" {
  land = Land { holdings: [Holding { ..wood("A", "Ann", 30), damaged_hectares: 30 }] }
  expect form_groups(land, 31).qualified.is_empty()
}

test "no land makes no groups" {
  expect form_groups(Land { holdings: [] }, 0) == Grouping { qualified: [], too_small: [] }
}
