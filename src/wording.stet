// What a customer writes on an order. A form shows the message that follows each `where`.
import json { Json }

pub type Inscription = Text where it.char_count() <= 50, "A cake has room for 50 characters."

pub type PickupName = Text
  where not it.is_blank() and it.char_count() <= 100, "Enter a name of up to 100 characters."

pub type Phone = Text where it.char_count() <= 30, "Enter a number of up to 30 characters."
pub type Note = Text where it.char_count() <= 500, "Keep the note to 500 characters."

pub data Wording {
  inscription: Inscription = "",
  name: PickupName,
  phone: Phone = "",
  note: Note = "",
}

pub Wording is Json
