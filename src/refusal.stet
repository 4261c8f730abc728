// Why a request was refused. A refused request changes nothing.

pub type Code =
  | bad_request  // The line isn't a request, or isn't one that can be sent now.
  | bad_token
  | bad_change  // A change doesn't fit the text that it was written against.
  | not_allowed
  | outdated  // Things aren't as they were for the update whose fingerprint was sent.
  | unknown_proposal
  | unknown_clause
  | closed  // The proposal has been accepted, rejected or withdrawn.
  | needs_rework
  | collision
  | too_large
  | try_later

// The code is for programs, and the message is for people.
pub data Refusal { code: Code, message: Text }

pub fn Refusal.new(code: Code, take message: Text) -> Refusal { Refusal { code, message } }
