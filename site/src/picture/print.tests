import ../world { World }
import ../world_helpers { latest, run }

fn dots_of(patches: [Patch], ink: Ink) -> Int {
  patches.sum(patch => if patch.ink == ink { patch.count } else { 0 })
}

test "a print has a dot for each token that was found, doubled or missed" {
  var world = World()
  world.touch(0)
  run(edit world, 40)
  survey = latest(world)
  (exact, clerks, figures) =
    (patches_of(survey, :census), patches_of(survey, :naive), survey.clerk.audit)
  expect dots_of(exact, found) == 100_000 and exact.all(patch => patch.ink == found)
  expect dots_of(clerks, found) == 100_000 - figures.missed
  expect dots_of(clerks, doubled) == figures.doubles and dots_of(clerks, missed) == figures.missed
  for patch in clerks {
    expect patch.total
      == clerks.sum(other => if other.place == patch.place { other.count } else { 0 })
  }
}

test "there's room for a fern between any two islands" {
  for from in 0..chart.atolls.size {
    for to in 0..chart.atolls.size {
      if from != to { expect Fern.on(Link { from, to }, 1e5).length > 100 }
    }
  }
}
