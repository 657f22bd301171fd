test letter {
  0   => "A"
  25  => "Z"
  26  => "AA"
  52  => "BA"
  701 => "ZZ"
  702 => "AAA"
}

const home = Label { text: "A", x: 100, y: 100 }

test "labels that only touch don't overlap" {
  expect not any_overlap([home, Label { text: "Café", x: each(Pixels(82.5), 117.5), y: 100 }])
  expect any_overlap([home, Label { text: "Café", x: each(Pixels(82.51), 117.49), y: 100 }])
  expect not any_overlap([home, Label { ..home, y: each(Pixels(88), 112) }])
  expect any_overlap([home, Label { ..home, y: each(Pixels(88.01), 111.99) }])
}

test "a moved letter doesn't take the place of one that was clear" {
  below = Label { ..home, y: 112 }
  var letters = [home, home, below]
  spread(edit letters, [])
  expect letters == [home, Label { ..home, y: 88 }, below]
}

test "49 letters find room around one spot, and the next stays where it is" {
  var letters = List.filled(50, home)
  spread(edit letters, [])
  expect not any_overlap(letters[..49]) and letters[49] == home
  expect letters.all(moved => 64 <= moved.x <= 136 and 64 <= moved.y <= 136)
}
