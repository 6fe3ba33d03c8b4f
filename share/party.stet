// A party is the guests who leave together. A form shows the message that follows each `where`.

pub type PartyName = Text
  where not it.is_blank() and it.char_count() <= 80, "Enter a name of up to 80 characters."

pub type Villa = Text
  where not it.is_blank() and it.char_count() <= 20, "Enter a villa, in up to 20 characters."

pub type Headcount = Int where 1 <= it <= 99, "Enter a number from 1 to 99."
pub type Note = Text where it.char_count() <= 500, "Keep the note to 500 characters."

pub data Guests { name: PartyName, villa: Villa, headcount: Headcount = 2, note: Note = "" }
