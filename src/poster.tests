import ./layouts { Layout }
import ./samples { picture_of }

const euler = Chart { layout: :triangle, first: 41, last: 1640 }

test "a poster has a badge, a title, a key to the inks that it uses, and the ranking" {
  expect picture_of(euler, 1, top: 1, min_length: 20).labels.map(label => label.text).join("|")
    == "1|41 to 1,640 in a triangle|prime|not prime|#|Formula|n|Direction|Primes|Richness|Surprise|"
      + "1|n² + n + 41|0 to 39|down|40 of 40|5.61 × usual|12.30"
}

test "numbers are written inside their own cells, once there's room" {
  expect not picture_of(euler, 26).labels.any(label => label.text == "41")

  picture = picture_of(euler, 27)
  for at, label in picture.labels[..euler.count()] {
    cell = picture.grid.place(euler.cell_of(41 + at))
    expect label.text == "{41 + at}" and cell.union(label.bounds()) == cell
  }
}

test "unless a size is chosen, each of a million numbers is a pixel" {
  expect usual_cell_size(Chart { layout: each(Layout.all), first: 1, last: 1_000_000 }) == 1
}
