test headline {
  20 => "A standing ovation!"
  19 => "Bravo, bravissima!"
  17 => "Bravo, bravissima!"
  16 => "The crowd is charmed"
  13 => "The crowd is charmed"
  12 => "A smashing time"
  8  => "A smashing time"
  7  => "Fetch the broom"
  0  => "Fetch the broom"
}
