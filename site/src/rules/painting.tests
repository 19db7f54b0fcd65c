import ./helpers { spell, yarn_of }

expect spell(painted(yarn_of("aaaaa"), 3, 1, 2).cells) == "accca"
expect spell(painted(yarn_of("aaa"), 2, 14, 1).cells) == "aab"
expect spell(resized(yarn_of("aab"), 5).cells) == "aabbb"
expect spell(resized(yarn_of("abc"), 2).cells) == "ab"
expect spell(lengthened(yarn_of("abc"), 1).cells) == "abbc"
expect lengthened(yarn_of("ab".repeat(48)), 1) == yarn_of("ab".repeat(48))
expect spell(shortened(yarn_of("abc"), 1).cells) == "ac"
expect shortened(yarn_of("a"), 0) == yarn_of("a")
