// What the page knows, and what a person can do to it.
import ../world { World }

pub var world = World()

pub fn step(seconds: F32) { @world.step(seconds) }

pub fn touch(island: Size) { @world.touch(island) }
