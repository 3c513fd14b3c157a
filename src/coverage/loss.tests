import ./samples { causes, floor, loss_of }

test "damage is traced to just the causes that led to it, earliest first" {
  loss = loss_of("rain>mold opening>rain wind>opening wind>tree flood", [floor("rain")])
  links = loss.damage(floor("rain"), ["rain"]).links
  expect links.map(link => link.cause) == ["wind", "opening", "rain"]
  expect links.map(link => link.is_direct) == [false, false, true]
  expect links[2].caused_by == [1] and links[2].earlier_perils == ["wind", "opening"]
}

test "a cause that two chains share is traced once" {
  item = Item { ..floor("rain tree"), dominant: "wind" }
  links = loss_of("wind>rain wind>tree", [item]).damage(item, item.caused_by).links
  expect links.map(link => link.cause) == ["wind", "rain", "tree"]
  expect links.map(link => link.is_dominant) == [true, false, false]
}

test "causes that can't be followed are refused" {
  expect loss_of("wind>wind", []) fails :circular_cause("wind")
  expect loss_of("rot>leak>rot", []) fails :circular_cause("rot")
  expect Loss.of(Claim {
    id: "C1",
    causes: causes("wind") + causes("wind"),
    items: [],
  }) fails :repeated_cause("wind")

  expect Loss.of(Claim {
    id: "C1",
    causes: causes("wind>rain")[1..],
    items: [],
  }) fails :unknown_cause("wind")
}

test "items that don't fit the causes are refused" {
  expect loss_of("wind", [floor("")]) fails :no_cause("floor")
  expect loss_of("wind", [floor("rain")]) fails :unknown_cause("rain")
  expect loss_of("wind", [floor("wind"), floor("wind")]) fails :repeated_item("floor")
  expect loss_of("wind flood", [
    Item { ..floor("wind"), dominant: each("flood", "fire") },
  ]) fails :unrelated_dominant("floor")
}

test "shares have to divide an item among its direct causes" {
  shares = each(`{"wind": 1}`, `{"wind": 0, "flood": 0}`, `{"wind": 1, "flood": 1, "storm": 1}`)
  item = Item { ..floor("wind flood"), shares: json.decode<Map<Id, Weight>>(shares) }
  expect loss_of("storm>wind flood", [item]) fails :unfit_shares("floor")
}
