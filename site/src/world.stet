// All that goes on in the world. It has nothing on the GPU, so it outlasts the loss of one.
import ./rules/channel { Link }
import ./rules/network { Network, Refusal }
import ./rules/reach
import ./sea/survey { Survey }
import ./sea/traffic { Notch, Traffic }

// These are the viewer's seconds, which slow motion doesn't stretch.
const notice_seconds: F32 = 7

// Tells for a while of a touch that was refused, for either reason.
pub data Notice { island: Size, refusal: Refusal, seconds_left: F32 = notice_seconds }

// `survey` is the latest census, which may be finished. If that was called off there's no survey,
// and `called_off` is the island where it began.
pub type World {
  pub readonly traffic: Traffic,
  pub readonly survey: Survey? = none,
  pub readonly called_off: Size? = none,
  pub readonly notice: Notice? = none,
}
  // No census goes unwatched, or is collected before its survey has seen it finish.
  claim @is_surveying() == (@traffic.network.origin is not none)
  // Only a touch replaces the survey, so a finished census lasts until the next one begins. One
  // that's unfinished can be called off as well.
  claim every method except [touch, call_off] { @has_survey_of(old self) }
  // A census that was called off has no survey to finish or to print, until a touch begins another.
  claim @called_off is none or @survey is none
  claim every method except [touch, call_off] { @called_off == old @called_off }
  // An island is only said to have recorded while that census is under way.
  claim if @notice is some(notice) and notice.refusal is :already_recorded { @is_surveying() }

spec fn World.is_surveying(self) -> Bool {
  @survey is some(latest) and latest.census.finished_at is none
}

spec fn World.has_survey_of(self, before: World) -> Bool {
  if before.survey is some(was) {
    @survey is some(now)
      and now.origin == was.origin
      and if was.census.finished_at is not none { identical(now.census, was.census) }
  }
}

pub fn World.new() -> World { World { traffic: Traffic() } }

pub fn World.touch(edit self, island: Size) {
  require island < @traffic.network.islands.size
  spec before = old @traffic.network
  spec can_reach_all = reach.reaches_all(island, before.islands.size, before.links())

  // A refused touch leaves the traffic and the last census as they were.
  claim if can_reach_all and not before.islands[island].has_recorded() {
    @notice is none and (before.origin is not none or @survey?.origin == island)
  } else {
    identical(self, World { ..old self, notice: @notice })
  }

  // No touch goes unanswered. A refused one gets a notice of its own, with all its time to run.
  claim if not can_reach_all or before.islands[island].has_recorded() {
    @notice is some(notice)
      and notice.island == island
      and notice.seconds_left == 7
      and (notice.refusal is :already_recorded) == before.islands[island].has_recorded()
  }

  // A second source joins the census that's under way, and doesn't begin another.
  claim if before.origin is not none { @has_survey_of(old self) }

  is_first = @traffic.network.origin is none
  @traffic.touch(island) catch refusal {
    @notice = Notice { island, refusal }
    return
  }

  @notice = none
  if is_first {
    (@survey, @called_off) = (Survey(@traffic.network, island), none)
  }

  @watch(0)
}

pub fn World.can_call_off(self) -> Bool {
  claim result == @is_surveying()

  @traffic.network.origin is not none
}

// The clerk's round ends too, since it's part of the survey.
pub fn World.call_off(edit self) {
  claim if (old self).is_surveying() {
    @survey is none and @notice is none and @called_off == old @survey?.origin
  } else {
    identical(self, old self)
  }

  if not @can_call_off() { return }
  @called_off = @survey?.origin
  (@survey, @notice) = (none, none)
  @traffic.call_off()
}

// A new channel may be just what a refused island lacked, so the notice goes.
pub fn World.open(edit self, link: Link) {
  @traffic.open(link)
  @notice = none
  @watch(0)
}

pub fn World.close(edit self, link: Link) { @traffic.close(link) }

pub fn World.set_speed(edit self, link: Link, notch: Notch) { @traffic.set_speed(link, notch) }

pub fn World.set_storm(edit self, is_on: Bool) { @traffic.set_storm(is_on) }

pub fn World.step(edit self, seconds: F32) {
  claim Network.touch never called

  @traffic.step(seconds)
  @watch(seconds)
}

// A notice always answers the latest touch, so it's as old as that is.
pub fn World.age_notice(edit self, since_touch: Duration) {
  claim identical(self, World { ..old self, notice: @notice })

  if edit @notice is some(notice) {
    notice.seconds_left = notice_seconds - F32(since_touch.float_seconds())
  }

  if @notice is some(notice) and notice.seconds_left <= 0 { @notice = none }
}

// The survey has to see a finished census before the network forgets it.
fn World.watch(edit self, seconds: F32) {
  if edit @survey is some(latest) { latest.watch(@traffic.network, seconds) }
  @traffic.clear_finished_census()
  is_over = @traffic.network.origin is none
  if is_over and @notice?.refusal == Refusal.already_recorded { @notice = none }
}
