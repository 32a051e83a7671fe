const due = Moment.from_seconds(12 * 3600)

fn stage(name: Str, fair: Wait, poor: Wait, storm: Wait) -> Stage {
  Stage { name, action: "act", fair, poor, storm }
}

fn three_stages() -> Table {
  Table.new([stage("call", 0s, 0s, 0s), stage("search", 4h, 2h, 1h), stage("rescue", 8h, 8h, 3h)])
}

test "a stage is reached at its wait, and none is until the contact is late" {
  levels =
    [-1h, 0s, 1m, 239m, 4h, 8h, 9000h].map(late => three_stages().level(due, Sky(), due + late))
  expect levels == [0, 0, 1, 1, 2, 3, 3]
}

test "worse weather brings a stage on, and better weather doesn't take it back" {
  var sky = Sky()
  sky.change(:storm, due + 90m)
  expect three_stages().level(due, sky, due + 90m) == 2
  sky.change(:fair, due + 2h)
  expect three_stages().level(due, sky, due + 2h) == 2
  expect three_stages().level(due, sky, due + 7h) == 2
}

test "a storm that ends before its wait is up brings nothing on" {
  var sky = Sky()
  sky.change(:storm, due - 5h)
  sky.change(:fair, due + 59m)
  expect three_stages().level(due, sky, due + 3h) == 1
}

test "a table that contradicts itself is refused" {
  first = stage("a", 2h, 2h, 1h)
  expect Table.new([]) fails :no_stages
  expect Table.new([first, first]) fails :repeated("a")
  expect Table.new([stage("a", 1h, 2h, 1h)]) fails :slower_in_worse_weather("a")
  expect Table.new([stage("a", 2h, 1h, 2h)]) fails :slower_in_worse_weather("a")
  expect Table.new([first, stage("b", 3h, 3h, 30m)]) fails :out_of_order("b")
}
