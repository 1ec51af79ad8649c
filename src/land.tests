fn three_holdings() -> Land {
  Land {
    holdings: [
      Holding { name: "Ash", owner: "Ann", hectares: 10 },
      Holding { name: "Birch", owner: "Ann", hectares: 10 },
      Holding { name: "Cedar", owner: "Bo", hectares: 10 },
    ],
    borders: [("Ash", "Birch"), ("Cedar", "Birch")],
  }
}

test "a border joins one owner's holdings, but not a neighbor's" {
  expect three_holdings().links() == [("Ash", "Birch")]
}

test "a partnership joins just the holdings that it names" {
  land = Land { ..three_holdings(), partnerships: [["Birch", "Cedar", "Birch"]] }
  expect land.links() == [("Cedar", "Birch")]
}

test "partners that don't adjoin aren't joined" {
  expect Land { ..three_holdings(), partnerships: [["Ash", "Cedar"]] }.links().is_empty()
}

test "land that contradicts itself is refused" {
  land = three_holdings()
  expect Land { holdings: land.holdings + land.holdings }.links() fails :repeated_holding("Ash")
  expect Land { ..land, borders: [("Elm", "Ash")] }.links() fails :unknown_holding("Elm")
  expect Land { ..land, borders: [("Ash", "Elm")] }.links() fails :unknown_holding("Elm")
  expect Land { ..land, borders: [("Ash", "Ash")] }.links() fails :borders_itself("Ash")
  expect Land { ..land, partnerships: [["Elm"]] }.links() fails :unknown_holding("Elm")
  expect Land {
    ..land,
    partnerships: [["Ash", "Birch"], ["Birch", "Cedar"]],
  }.links() fails :two_partnerships("Birch")
}

test "a holding can't be listed again under another spelling" {
  var land = three_holdings()
  land.holdings.push(Holding { name: "ash ", owner: "Ann", hectares: 10 })
  expect land.links() fails :repeated_holding("ash ")
}

test "a holding can't be listed again with another kind of space" {
  holding = Holding { name: "Ash Hill", owner: "Ann", hectares: 30 }
  land = Land { holdings: [holding, Holding { ..holding, name: "Ash\u{a0}Hill" }] }
  expect land.links() fails :repeated_holding("Ash\u{a0}Hill")
}

test "more land than the arithmetic holds is refused" {
  var land = Land { holdings: [Holding { name: "All", owner: "Ann", hectares: max_hectares }] }
  expect land.links().is_empty()
  land.holdings.push(Holding { name: "More", owner: "Ann", hectares: 0.0001 })
  expect land.links() fails :too_much_land
}

test "an impossible holding can't be read" {
  expect json.try_decode<Holding>(`{"name":"A","owner":"B","hectares":2.5}`) is not none
  text = each(
    `{"name":" ","owner":"B","hectares":1}`,
    `{"name":"A","owner":"B","hectares":0}`,
    `{"name":"A","owner":"B","hectares":-1}`,
    `{"name":"A","owner":"B","hectares":1,"damaged_hectares":1.0001}`,
  )
  expect json.try_decode<Holding>(text) is none
}
