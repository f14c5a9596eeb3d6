import test_tabs { css, open_tab }

with test_tabs

test "each party shows its route, its effort and its neighbors" {
  tab = open_tab("/")
  expect tab.texts(css(".party strong")) == ["4 h", "5 h", "3 h", "4 h 30 min"]
  expect tab.texts(css(".party:first-child p")) == [
    "Cedar Ridge → Hemlock Woods → Mill Pond",
    "4 h · 7:00 AM to 11:30 AM, less 30 min · 2.2 km",
    "Next to Marsh party and Village party",
  ]
}

test "the map draws each route from stop to stop" {
  tab = open_tab("/")
  expect tab.count(css(".route line")) == 2 + 4 + 1 + 3
  leg = css(".route.party-2 line")
  expect ["x1", "y1", "x2", "y2"].map(name => tab.attribute(leg, name) else "")
    == ["280", "80", "345", "160"]
}
