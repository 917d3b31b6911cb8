// Slates, and the lots that the quarry sells them in. Sizes are in millimetres. A form shows the
// message that follows each `where`.
import fields
import json { Json }

pub type SlateLength = Int where 100 <= it <= 1_200, "Enter a length from 100 to 1,200 mm."
pub type SlateWidth = Int where 50 <= it <= 1_000, "Enter a width from 50 to 1,000 mm."
pub type SlateCount = Int where 0 <= it <= 100_000, "Enter a count from 0 to 100,000."

pub type Pounds = Decimal(2)
pub type Price = Pounds where 0.01 <= it <= 1_000, "Enter a price from £0.01 to £1,000."

pub type Amount = Pounds
  where 0.01 <= it <= 10_000_000, "Enter an amount from £0.01 to £10,000,000."

pub type Name = Text
  where not it.is_blank() and it.char_count() <= 60, "Enter a name of up to 60 characters."

pub type Note = Text where it.char_count() <= 500, "Keep this to 500 characters."

pub table Colour | label: Str {
  blue_grey      | "Blue-grey"
  heather        | "Heather"
  green          | "Sea green"
  silver         | "Silver grey"
  charcoal       | "Charcoal"
  rustic         | "Rustic"
}

pub data Slate { length: SlateLength, width: SlateWidth }

// Leftover slates of one size. `count` is how many are left, and `price` is for one of them.
pub data Lot {
  key number: Int,
  slate: Slate,
  name: Name,
  colour: Colour,
  count: SlateCount,
  price: Price,
  note: Note = "",
}

// The whole of a lot is meant for the board.
pub Slate is Json, fields.Fields
pub Lot is Json, fields.Fields

// What staff may change about a lot.
pub data LotDetails { name: Name, colour: Colour, count: SlateCount, price: Price, note: Note = "" }

pub fn Lot.new(number: Int, slate: Slate, details: LotDetails) -> Lot {
  LotDetails { name, colour, count, price, note } = details
  Lot { number, slate, name, colour, count, price, note }
}

pub fn Lot.details(self) -> LotDetails {
  // An edit is compared with this, so it's only refused after a sale if this has the count.
  claim result.count == @count and result.price == @price

  LotDetails { name: @name, colour: @colour, count: @count, price: @price, note: @note }
}
