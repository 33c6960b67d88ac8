// What the page knows, and what a person can do to it.
import shading { Vec2 }
import ./sea/chart
import ./world { World }

pub var world = World()

pub fn step(seconds: F32) { @world.step(seconds) }

pub fn touch(island: Size) { @world.touch(island) }

pub fn tap(point: Vec2) {
  if chart.island_at(point) is some(island) { touch(island) }
}
