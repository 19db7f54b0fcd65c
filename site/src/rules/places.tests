import ./helpers { yarn_of }

// Her place is the capital letter.
fn corrected(earlier: Str, letters: Str) -> Text {
  cell = earlier.bytes.find_where(letter => letter < 'a') else panic("she has a place")
  place = same_place_in(yarn_of(letters), yarn_of(earlier.lower_ascii()), Cell(cell))
  "{letters[..place]}{letters[place..place + 1].upper_ascii()}{letters[place + 1..]}"
}

test corrected {
  // Her run is too short, comes whole to the other end, or joins its twin.
  "abBbbc", "abbc"           => "aBbc"
  "aAabcbad", "bcbadaaa"     => "bcbadaAa"
  "aBbcbbad", "abbbbad"      => "abbBbad"

  // The order of the colors tells her run from its twin, though that's nearer.
  "abcBad", "aaabcbad"       => "aaabcBad"
  "abcBad", "aeebcbaeed"     => "aeebcBaeed"

  // Where the order leaves it open, she gets the nearest place, counted from either end.
  "abbCcb", "abcbccb"        => "abcbCcb"
  "aBbbbc", "abbdbbc"        => "aBbdbbc"
  "abbbBc", "abbdbbc"        => "abbdbBc"
  "aabbAabb", "aaccccbbaabb" => "aaccccbbAabb"

  // If her run has been painted out, its twin stands in.
  "aBbcbbad", "aeecbbad"     => "aeecBbad"

  // A solid yarn has more of its color left than any run, and a color that's gone keeps its number.
  "aaAa", "baaab"            => "bAaab"
  "aabBc", "aac"             => "Aac"
}

fn most_in_order(one: [Shade], other: [Shade]) -> Int {
  var most = List.filled(other.size + 1, 0)
  for shade in one {
    above = copy most
    for at, match_with in other {
      most[at + 1] = if shade == match_with { above[at] + 1 } else { max(above[at + 1], most[at]) }
    }
  }

  most[other.size]
}

test "from no other cell of her color do more of the colors come in their old order" (
  earlier: Yarn,
  yarn: Yarn,
  began_at: Cell,
) {
  cell = began_at % earlier.size()
  order = colors_from(earlier, cell)
  hers = most_in_order(order, colors_from(yarn, same_place_in(yarn, earlier, cell)))
  for other, shade in yarn.cells {
    expect shade != earlier.cells[cell] or most_in_order(order, colors_from(yarn, other)) <= hers
  }
}
