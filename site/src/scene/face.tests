import ../rules/shoes { Pair, Style }

test "twins look alike, and no other two members of a party do" {
  (number, has_twins) = (each(0..28), each(false, true))
  var order = Style.all[..4].map(style => Pair { style, half_sizes: 14 })
  if has_twins { order[1] = order[0] }
  party = Customer { number, spot: 0, order, arrived_at: 0 }
  faces = List.filled_by(4, member => looks(party, member))
  expect (faces[0] == faces[1]) == has_twins
  expect Set.of(faces.map(face => face % skins.size)).size == (if has_twins { 3 } else { 4 })
}
