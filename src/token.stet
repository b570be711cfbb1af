// The session token. Each replica numbers the edits that it accepts from organizers, and edits are
// passed on in that order. So one count for each replica names a whole set of edits.

// `counts[origin]` stands for the first so many edits that replica `origin` accepted.
pub data Token { counts: List<Size> = [] }

// A new session's token is empty, and counts no edits from anywhere.
pub fn Token.count(self, origin: Int) -> Size { @counts.get(origin) else 0 }

// Whether this token stands for every edit that the other one does.
pub fn Token.covers(self, other: Token) -> Bool {
  claim result == every origin in 0..other.counts.size { @count(origin) >= other.count(origin) }

  for origin, count in other.counts {
    if @count(origin) < count { return false }
  }

  true
}

test "a token covers another only if no count is lower" {
  token = Token { counts: [2, 1] }
  expect token.covers(each(Token {}, token, Token { counts: [1, 1, 0] }))
  expect not token.covers(each(Token { counts: [0, 2] }, Token { counts: [2, 1, 1] }))
}
