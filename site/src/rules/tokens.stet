// Tokens are numbered from 0, so that a count can be checked token by token.
pub type Token = u32

// How many times a token appears in a list.
pub spec fn copies(tokens: [Token], token: Token) -> Int { tokens.count(other => other == token) }
