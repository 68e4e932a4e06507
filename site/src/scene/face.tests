import ../rules/shoes { Pair, Style }

test "twins look alike, and no other two members of a party do" {
  (number, size) = (each(0..28), each(2..=4))
  has_twins = size == 4
  var order = Style.all[..size].map(style => Pair { style, half_sizes: 14 })
  if has_twins { order[1] = order[0] }
  customer = Customer { number, spot: 0, order, arrived_at: 0 }
  faces = List.filled_by(size, member => looks(customer, member))
  expect (faces[0] == faces[1]) == has_twins
  expect Set.of(faces.map(face => face % skins.size)).size == size - Int(has_twins)
}
