// What the page knows, and what a person can do to it.
import gpu
import ../world { World }

pub var world = World()
pub var has_gpu: Bool? = none

// A browser may take its GPU away, as after a long sleep, and then have none for a while.
task find_gpu {
  loop {
    @has_gpu = await gpu.start()
    if @has_gpu == true {
      await gpu.lost()
      @has_gpu = none
    }

    await sleep(2s)
  }
}

pub fn step(seconds: F32) { @world.step(seconds) }

pub fn touch(island: Size) { @world.touch(island) }
