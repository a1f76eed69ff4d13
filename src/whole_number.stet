// Reads the numbers that a packet holds in four bytes: probe ids, boot counts and sequence numbers.

// What such a number must be, for the messages that refuse one.
pub const description: LogLine = "a whole number from 0 to 4294967295"

// Takes digits alone, which may begin with zeros.
pub fn parse_digits(text: Str) -> u32? {
  claim if result is some(number) { number == value_of_digits(text, 10) }

  u32.of(try text.parse_digits(10))
}
