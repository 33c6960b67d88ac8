// One channel's history in a census: its account, when its marker left and arrived, and the first
// token that it recorded. The times are in seconds since the census began.
import ../rules/account { Account }
import ../rules/channel { Channel }

pub data Trip { left_at: F32, arrived_at: F32 }

// `progress` is how far the marker has come, from 0 to 1. `first_reading` is what the channel's
// odometer read at `since`, which is when the census began or the channel was dug.
pub type Passage {
  since: F32,
  first_reading: Int,
  pub readonly account: Account,
  pub readonly left_at: F32? = none,
  pub readonly arrived_at: F32? = none,
  pub readonly progress: F32 = 0,
  pub readonly first_token: Trip? = none,
}

pub fn Passage.new(stream: Channel, account: Account, now: F32) -> Passage {
  Passage { since: now, first_reading: stream.odometer, account }
}

pub fn Passage.watch(edit self, stream: Channel, account: Account, now: F32) {
  @account = account
  if @first_token is none and not stream.record.is_empty() {
    @first_token = Trip { left_at: now - @crossing_seconds(stream, now), arrived_at: now }
  }

  if stream.marker == :unsent or @arrived_at is not none { return }
  @left_at = @left_at else now
  match stream.parcels.first_where(parcel => parcel.cargo is :marker) {
    some(marker) => @progress = stream.progress_of(marker)
    none => (@arrived_at, @progress) = (now, 1)
  }
}

// Tokens carry no times, and may have left before the census began. So this goes by the channel's
// average speed.
fn Passage.crossing_seconds(self, stream: Channel, now: F32) -> F32 {
  (now - @since) * channel.length / F32(stream.odometer - @first_reading)
}
