import ./lineups { twin_of }

// How far apart two colors are, with red, green and blue each from 0 to 255.
fn distance(a: Str, b: Str) -> Int {
  [1, 3, 5].sum(at => (channel(a, at) - channel(b, at)).pow(2)).isqrt()
}

fn channel(color: Str, at: Int) -> Int {
  color[at..at + 2].parse_digits(16) else panic("a color is in hex")
}

test "a guest's color is far from any opponent's, and from the scoreboard's" {
  guest = twin_of(:sage)
  opponent = each(Resident.all.map(resident => Keeper.resident(resident)) + [guest])
  (sides, half) = each(
    (Sides { west: guest, east: opponent }, Half.west),
    (Sides { west: opponent, east: guest }, Half.east),
  )

  expect distance(color_on(sides, half), color_on(sides, half.other())) > 180
  expect distance(color_on(sides, half), stage.ink) > 180
}

test "a guest wears a hat that none of the seven does, in every pose" {
  guest = twin_of(:sage)
  expect Resident.all.all(resident => hat(:resident(resident)) != hat(guest))
  for pose in [standing(guest, orange), cheering(guest, orange), sitting(guest, orange)] {
    expect pose.contains(hat(guest)) and pose.contains(orange)
  }
}
