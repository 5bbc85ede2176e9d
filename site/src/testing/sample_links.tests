// The codes of links to "Last orders", as it was sent and as anyone could rewrite it.
import crc
import ../design { Design }
import ../link
import ../village { Village }
import ./samples { last_orders }

// It has a gold seal for 2, and is as the first release that had links wrote it.
pub const link_in_two = "v1.S.000000000000000000000000000002200000000000000000000000."
  + "R10.I.LVJK.IV1IK6.001E001Z001r001s000W001n001q001c001d001q001r.f08b5b56"

// It has a gold seal for 3.
pub const link_in_three = forged(:solution, "IV0IV7IK6")

pub type Part = version | office | map | showers | stock | wishes | solution | title

// Rewrites one part of a code, and gives it a checksum to match.
pub fn forged(part: Part, text: Str, code: Str = link_in_two) -> Text {
  var parts: List<Text> = code.split('.').list()[..Part.all.size].map(written => "{written}")
  parts[Int(part)] = text
  body = parts.join(".")
  "{body}.{crc.crc32(0, body).hex(8)}"
}

// The same two letters have to finish the design. The title is forged, so it needn't be allowed.
pub fn link_titled(title: Str, design: Design = last_orders()) -> Text {
  code = link.code_for(Village { ..link.read(link_in_two), design }) else panic("it was finished")
  digits = "0123456789ABCDEFGHIJKLMNOPQRSTUVWXYZabcdefghijklmnopqrstuvwxyz"
  var written = ""
  for character in title.chars {
    for place in reverse 0..4 { written.push(digits[Int(character) / 62.pow(place) % 62]) }
  }

  forged(:title, written, code: code)
}
