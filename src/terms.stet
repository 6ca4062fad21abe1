// The kinds of value that several modules share, with the limits that input has to meet.
import json { Json }
import sql { Row }
import time { Date }
import server/owned

// Names something in a path, as NLRTM does a port. It has one spelling, so it can't be added twice.
pub type Code = Text where is_code(it), "must be 1 to 32 capital letters, digits or hyphens"

fn is_code(text: Str) -> Bool {
  1 <= text.size <= 32 and text.bytes.all(byte => byte is 'A'..='Z' | '0'..='9' | '-')
}

// As it's painted on the box, such as ACMU1234567. The check digit isn't tested.
pub type BoxNumber = Text where is_box_number(it), "must be 4 capital letters and then 7 digits"

fn is_box_number(text: Str) -> Bool {
  text.size == 11
    and text.bytes[..4].all(byte => byte is 'A'..='Z')
    and text.bytes[4..].all(byte => byte.is_digit())
}

pub type Name = Text where 1 <= it.char_count() <= 100

// A booking for one type can't be filled with another.
pub type BoxType =
  | dry_20
  | dry_40
  | high_cube_40
  | high_cube_45
  | reefer_20
  | reefer_40
  | open_top_20
  | open_top_40
  | flat_rack_20
  | flat_rack_40
  | tank_20

pub BoxType is Json
pub BoxType is Row

pub type Usd = Decimal(2)
pub type DailyRent = Usd where 0 <= it <= 1_000
pub type Charge = Usd where 0 <= it <= 1_000_000
pub type BoxCount = Int where 0 <= it <= 1_000_000
pub type MinimumDays = Int where 0 <= it <= 36_500

// Reads a list's `after` and `limit` from the query string.
pub type Paging = owned.Wanted<200>

// Every port goes by UTC's calendar.
pub fn today() -> Date { time.date(Clock.now()) }
