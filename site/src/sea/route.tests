test "every first channel keeps clear of the islands that it passes" {
  for link in chart.first_links { expect Route.of(link).is_clear(link) }
}

test "a route bends further to get around an island" {
  link = chart.link(:juniper, :eider)
  expect not Route.between(chart.atolls[link.from], chart.atolls[link.to]).is_clear(link)
  expect Route.of(link).is_clear(link)
}

test "a route joins its lagoon going clockwise" {
  for link in chart.first_links {
    route = Route.of(link)
    outward = (route.at(1) - chart.atolls[link.to].center).normalize_or_zero()
    expect route.at(0) == chart.atolls[link.from].center
    expect route.heading(1).dot(outward.perpendicular()) > 0.999
  }
}
