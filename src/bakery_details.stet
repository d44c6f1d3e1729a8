// The bakery's own settings. A form shows the message that follows each `where`.
import json { Json }

pub type BakeryName = Text
  where not it.is_blank() and it.char_count() <= 40, "Enter a name of up to 40 characters."

pub type Directions = Text where it.char_count() <= 500, "Keep this to 500 characters."

pub type Currency = Text
  where it.size == 3 and it.bytes.all(letter => letter is 'A'..='Z'),
    "Enter three capital letters, such as USD."

pub type NoticeDays = Int where 0 <= it <= 30, "Enter a number of days from 0 to 30."
pub type Horizon = Int where 30 <= it <= 365, "Enter a number of days from 30 to 365."

pub data Bakery {
  name: BakeryName = "Cake Order Calendar",
  directions: Directions = "",  // Where and when to pick up, which may be the baker's home address.
  time_zone: Text = "UTC",
  currency: Currency = "USD",
  notice_days: NoticeDays = 1,  // From a customer's order to the first day that it may be baked.
  open_days: Horizon = 90,      // From today to the last pickup date that's offered.
  moves_cakes: Bool = false,    // Whether an order that doesn't fit may move a cake to make room.
}

pub Bakery is Json
