test "every first channel keeps clear of the islands that it passes" {
  for link in chart.first_links { expect Route.of(link).is_clear(link) }
}

fn crosses(route: Route, atoll: Atoll) -> Bool {
  for step in 0..=500 {
    from_middle = (route.at(F32(step) / 500) - atoll.center).length()
    if from_middle < atoll.radius + chart.land_width { return true }
  }

  false
}

test "a channel that's dug from Kittiwake to Alder doesn't run across Fulmar or Juniper" {
  route = Route.of(chart.link(:kittiwake, :alder))
  expect not crosses(route, chart.atolls[Int(each(chart.Isle.fulmar, chart.Isle.juniper))])
}

test "a route bends further to get around an island" {
  link = chart.link(:juniper, :eider)
  expect not Route.between(chart.atolls[link.from], chart.atolls[link.to]).is_clear(link)
  expect Route.of(link).is_clear(link)
}

test "a route joins its lagoon going clockwise" {
  for link in chart.first_links {
    route = Route.of(link)
    outward = (route.at(1) - chart.atolls[link.to].center).normalize_or_zero()
    expect route.at(0) == chart.atolls[link.from].center
    expect route.heading(1).dot(outward.perpendicular()) > 0.999
  }
}
