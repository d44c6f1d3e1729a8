// A cake as the baker describes it. A form shows the message that follows each `where`.
import ../share/hours { Hours }

pub type CakeName = Text
  where not it.is_blank() and it.char_count() <= 60, "Enter a name of up to 60 characters."

pub type Description = Text where it.char_count() <= 300, "Keep this to 300 characters."

pub type Money = Decimal(2)
pub type Price = Money where 0 <= it <= 100_000_000, "Enter a price from 0 to 100,000,000."

// A cake is made in one day, so its work has to fit in one.
pub type Work = Hours where 0 < it <= 24, "Enter more than 0 hours, and at most 24."
pub type DaysAhead = Int where 0 <= it <= 90, "Enter a number of days from 0 to 90."

// How the page draws the cake.
pub type Look = vanilla | chocolate | strawberry | lemon | carrot | pistachio | blueberry | caramel

pub data Cake {
  name: CakeName,
  description: Description = "",
  look: Look = :vanilla,
  price: Price,
  work: Work,
  days_ahead: DaysAhead,  // With 0, it has to be made on the day of its pickup.
}
