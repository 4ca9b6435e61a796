import ./floor { Spot }

fn numbered(number: Int) -> Plate {
  Plate { number, spot: Spot { x: 0, y: 0 }, side: :left, spin: 1 }
}

fn brush(edit figures: Figures, number: Int, is_correct: Bool = true) {
  figures.record(Pass { plate: numbered(number), is_correct, spin_change: 0 })
}

test "a figure closes once it has taken in every spinning plate" {
  spinning = [1, 2, 3].map(numbered)
  var figures = Figures()
  for number in [1, 2, 2, 1] { brush(edit figures, number) }
  expect not figures.close(spinning)
  expect (figures.count_stars(spinning), figures.applause) == (2, 20)

  brush(edit figures, 3)
  expect figures.close(spinning)
  expect (figures.count_stars(spinning), figures.applause) == (0, 90)
  expect (figures.closed, figures.largest) == (1, 3)
}

test "a new plate makes the figure longer, and a fallen one makes it shorter" {
  var figures = Figures()
  for number in [1, 2] { brush(edit figures, number) }
  expect not figures.close([1, 2, 3].map(numbered))
  expect figures.count_stars([2, 3].map(numbered)) == 1
  expect figures.close([numbered(2)])
}

test "a wrong pass undoes a correct one, and costs nothing more" {
  var figures = Figures()
  brush(edit figures, 1)
  for _ in 0..3 { brush(edit figures, 1, is_correct: false) }
  expect figures.applause == 0 and not figures.has_star(numbered(1))
}

test "a wrong pass leaves the other stars, and a smaller figure leaves the largest" {
  var figures = Figures()
  for number in [1, 2, 3] { brush(edit figures, number) }
  expect figures.close([1, 2, 3].map(numbered))

  for number in [1, 2] { brush(edit figures, number) }
  brush(edit figures, 1, is_correct: false)
  expect figures.close([numbered(2)])
  expect (figures.closed, figures.largest, figures.applause) == (2, 3, 120)
}
