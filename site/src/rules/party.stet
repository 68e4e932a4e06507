// The parties that come in every shift, and who's in them. No two are of one size, so a party is
// known by its size. Its members count from 0, and someone who's alone is member 0 of a party of 1.

// A party is due this many seconds into the shift. `twins` are those of its members who are twins.
pub data Booking { size: Int, second: Int, twins: List<Int> = [] }

// They come in this order.
pub const bookings: List<Booking> = [
  Booking { size: 2, second: 20 },
  Booking { size: 3, second: 50 },
  Booking { size: 4, second: 80, twins: [0, 1] },
]

// This member, along with their twin if they have one. Those who are alike have the same face, and
// want a box each of the same pair.
pub fn alike(size: Int, member: Int) -> List<Int> {
  // Parties: the first two of the party of four are twins, and nobody else is.
  claim result == if size == 4 and 0 <= member < 2 { [0, 1][..] } else { [member][..] }

  for booking in bookings {
    if booking.size == size and booking.twins.has(member) { return booking.twins }
  }

  [member]
}

// The member who pays for everyone. That's the last who has no twin, so their pair is sold just
// once.
pub fn payer(size: Int) -> Int {
  for member in reverse 0..size {
    if alike(size, member).size == 1 { return member }
  }

  panic("no party is made up of twins alone")
}
