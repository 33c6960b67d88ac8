// For tests that run a World without opening the page.
import ./sea/survey { Survey }
import ./world { World }

pub fn run(edit world: World, seconds: F32, frames_a_second: Int = 10) {
  for _ in 0..(seconds * F32(frames_a_second)).round().to_int_clamped() {
    world.step(1 / F32(frames_a_second))
  }
}

pub fn latest(world: World) -> Survey { world.survey else panic("a census has begun") }
