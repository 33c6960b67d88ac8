// All that goes on in the world. It has nothing on the GPU, so it outlasts the loss of one.
import ./sea/traffic { Traffic }

pub type World { pub readonly traffic: Traffic }

pub fn World.new() -> World { World { traffic: Traffic() } }

pub fn World.step(edit self, seconds: F32) { @traffic.step(seconds) }
