// The quantities that the server and the page both use. A form shows the message that follows each
// `where`.

pub const map_width = 1000
pub const map_height = 700

pub type Across = Int where 0 <= it <= map_width, "Enter a number from 0 to 1000."
pub type Down = Int where 0 <= it <= map_height, "Enter a number from 0 to 700."

pub type Name = Text
  where not it.is_blank() and it.char_count() <= 100, "Enter a name of up to 100 characters."
