// The names that clients give things. Each kind has its own type, so that two can't be swapped.

pub type InstrumentName = distinct Text where is_name(it)
pub type StandardName = distinct Text where is_name(it)
pub type Technician = distinct Text where is_name(it)

const max_name_size = 64

// A name is one word of printable ASCII, so it can't break up or forge a line of a reply.
fn is_name(text: Str) -> Bool {
  1 <= text.size <= max_name_size and text.bytes.all(byte => byte is '!'..='~')
}
