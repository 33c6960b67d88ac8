test "every first channel keeps clear of the islands that it passes" {
  for link in chart.first_links { expect Route.of(link).is_clear(link) }
}

fn crosses(route: Route, atoll: Atoll) -> Bool {
  for step in 0..=500 {
    from_middle = (route.at(F32(step) / 500) - atoll.center).length()
    if from_middle < atoll.radius + chart.land_width { return true }
  }

  false
}

test "a channel that's dug from Kittiwake to Alder doesn't run across Fulmar or Juniper" {
  route = Route.of(chart.link(:kittiwake, :alder))
  expect not crosses(route, chart.atolls[Int(each(chart.Isle.fulmar, chart.Isle.juniper))])
}

test "every channel that can be dug stays on the chart, and off the other islands" {
  var astray = List<Text>()
  for from in chart.Isle.all {
    for to in chart.Isle.all {
      if from == to { continue }
      route = Route.of(chart.link(from, to))
      for step in 0..=100 {
        at = route.at(F32(step) / 100)
        expect 0 < at.x < 1440 and 0 < at.y < 1020
      }

      for other in chart.Isle.all {
        if other != from and other != to and crosses(route, chart.atolls[Int(other)]) {
          astray.push("{from.title} to {to.title} crosses {other.title}")
        }
      }
    }
  }

  expect astray == []
}

test "a route bends further to get around an island" {
  link = chart.link(:juniper, :eider)
  expect not Route.between(chart.atolls[link.from], chart.atolls[link.to]).is_clear(link)
  expect Route.of(link).is_clear(link)
}

test "a route joins its lagoon going clockwise" {
  for link in chart.first_links {
    route = Route.of(link)
    outward = (route.at(1) - chart.atolls[link.to].center).normalize_or_zero()
    expect route.at(0) == chart.atolls[link.from].center
    expect route.heading(1).dot(outward.perpendicular()) > 0.999
  }
}
