// Tokens are numbered from 0, so that a count can be checked token by token.
pub type Token = u32

// How many times a token appears in a list.
pub spec fn copies(tokens: [Token], token: Token) -> Int { tokens.count(other => other == token) }

// The tokens from `first` up to `end`, but not including it.
pub fn numbered(first: Token, end: Token) -> List<Token> {
  claim every token: Token {
    copies(result, token) == if first <= token < end { 1 } else { 0 }
  }

  var tokens = List<Token>()
  for token in first..end { tokens.push(token) }
  tokens
}
