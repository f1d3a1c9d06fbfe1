// Sizes, colors and rolls of vinyl.
import unicode

// Every size is a whole number of millimeters, and is at most a kilometer.
pub type Distance = Int where 0 <= it <= 1_000_000
pub type Extent = Int where 1 <= it <= 1_000_000

// A name as someone typed it.
pub type Name = Text
  where it.size <= 200, "is too long", not unicode.trim(it).is_empty(), "can't be blank"

// The label on a roll, which is also its part of a URL.
pub type RollId = Text where is_label(it), "must be 1 to 64 letters, digits, - or _"

fn is_label(text: Str) -> Bool {
  1 <= text.size <= 64 and text.bytes.all(c => c.is_letter() or c.is_digit() or c is '-' | '_')
}

// "Red" and "red " are one color, or a sign's pieces would wait for a roll that's already there.
pub fn color_named(name: Name) -> Text { unicode.name_key(name) }

// A batch keeps its case, since taking two batches for one would spoil a sign.
pub fn batch_named(name: Name) -> Text { unicode.trim(name) }

// Nothing can be cut within `margin` of either edge.
pub data Roll {
  color: Text,
  batch: Text,
  width: Extent,
  margin: Distance,
  length: Extent,  // when it was entered
  used: Distance = 0,
  is_retired: Bool = false,
} where 2 * margin < width and used <= length

pub fn Roll.remaining(self) -> Distance { @length - @used }

pub fn Roll.is_in_stock(self) -> Bool { not @is_retired and @used < @length }
