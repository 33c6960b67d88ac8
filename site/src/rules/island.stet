// An island holds tokens for a while, and lets them go in the order that they came.
import ./tokens { Token, copies }

// What made an island record.
pub type Cause = touch | marker(from: Size)

// `record` is what the island held when it joined the census that's under way, if it has.
pub type Island {
  pub readonly held: List<Token>,
  pub readonly record: List<Token>? = none,
  pub readonly cause: Cause? = none,
}

pub fn Island.new(take held: List<Token>) -> Island { Island { held } }

pub fn Island.has_recorded(self) -> Bool { @record is not none }

// How many copies of a token are on the island.
pub spec fn Island.carries(self, token: Token) -> Int { copies(@held, token) }

// How many copies of a token the census has recorded here, or has yet to catch up with.
pub spec fn Island.answers_for(self, token: Token) -> Int {
  if @record is some(record) { copies(record, token) } else { copies(@held, token) }
}

pub fn Island.admit(edit self, tokens: [Token]) { @held.extend(tokens) }

// Gives up the tokens that have waited longest, or all that it has if that's fewer.
pub fn Island.release(edit self, most: Size) -> List<Token> {
  claim result + @held == old @held and result.size == min(most, old @held.size)
  claim @record == old @record
  claim every token: Token {
    @carries(token) == old @carries(token) - copies(result, token)
  }

  count = min(most, @held.size)
  leaving: List<Token> = copy @held[..count]
  @held.remove_range(0, count)
  leaving
}

pub fn Island.record_holdings(edit self, cause: Cause) { (@record, @cause) = (copy @held, cause) }

pub fn Island.forget(edit self) { (@record, @cause) = (none, none) }
