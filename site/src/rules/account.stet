// A channel's figures in a census, which show why the census is exact.
import ./channel { Link }
import ./network { Network }

// `sent` is known once the island at the channel's start has recorded, `received` once the one at
// its end has, and `recorded` once its marker has arrived.
pub data Account { link: Link, sent: Int?, received: Int?, recorded: Int? }

// No more was received than sent, and the difference is just what was recorded.
pub spec fn Account.balances(self) -> Bool {
  @sent is some(sent)
    and @received is some(received)
    and @recorded is some(recorded)
    and received <= sent
    and sent - received == recorded
}

// An account for each channel, in the network's order.
pub fn accounts_of(network: Network) -> List<Account> {
  claim result.size == network.channels.size
  claim if network.is_finished() {
    every index, channel in network.channels {
      result[index].balances()
        and result[index].link == channel.link
        and result[index].sent == channel.sent
        and result[index].received == channel.received
        and result[index].recorded == channel.record.size
    }
  }

  network.channels.map(channel => {
    (start, end) = (network.islands[channel.link.from], network.islands[channel.link.to])
    Account {
      link: channel.link,
      sent: if start.has_recorded() { channel.sent } else { none },
      received: if end.has_recorded() { channel.received } else { none },
      recorded: if channel.marker == :arrived { channel.record.size } else { none },
    }
  })
}
