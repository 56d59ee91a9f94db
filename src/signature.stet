// The people who use the ledger, and the mark that they leave on what they do.
import json { Json }

// `number` is what sign-in gives the server library as the caller's role.
pub table Role | number: Int {
  colorist     | 1
  supervisor   | 2
}

// Whose token made a change, and when. No request can supply either part.
pub data Signature is Json { by: Text, at: Moment }
