// An approved shade, which says how much of each dye a fabric needs.
import json { Json }
import unicode
import ./signature { Signature }

// The dyehouse's own name for a shade or a lot, such as NAVY-12. Each has only one spelling.
pub type Code = Text where 1 <= it.size <= 40, is_code(it), "must have only A to Z, 0 to 9 and -"

fn is_code(text: Str) -> Bool { text.bytes.all(byte => byte is 'A'..='Z' | '0'..='9' | '-') }

pub type DyeName = Text
  where 1 <= it.size <= 80, unicode.trim(it) == it, "can't begin or end with a space"

pub const max_dyes = 32

pub type Percent = Decimal(4)
pub type Depth = Percent where 0 < it <= 100
pub type Cap = Percent where 0 <= it <= 100

pub type CoarsePercent = Decimal(2)
pub type Tolerance = CoarsePercent where 0 <= it <= 100

// The tolerance is a share of this dye's own weight, and not of the fabric's.
pub data ShadeDye is Json { percent_of_fabric: Depth, tolerance_percent: Tolerance }

pub type ShadeDyes = Map<DyeName, ShadeDye> where 1 <= it.size <= max_dyes

pub data Shade { revision: Int, dyes: ShadeDyes, cap_percent_of_fabric: Cap, approved: Signature }
