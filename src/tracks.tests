import ./rate_card { full_weight }
import ./samples { board, card, large, shirt, small }

// Draws the shirt's first eight seconds, with each weight in halves and a dot for off screen.
fn drawn(appearances: [Appearance]) -> Text {
  lay_out(card(), appearances, "shirt", 8)
    .map(weight => if weight is some(seen) { "{seen * 2 / full_weight}" } else { "." })
    .join("")
}

test "a record covers its start and not its end" {
  expect drawn([]) == "........"
  expect drawn([shirt(1, 3), shirt(7, 8, large)]) == ".22....4"
}

test "another placement's records are left out" {
  expect drawn([board(0, 8), shirt(2, 4)]) == "..22...."
}

test "where records overlap, the highest weight counts, in either order" {
  expect drawn([shirt(0, 6, small), shirt(2, 4, large)]) == "114411.."
  expect drawn([shirt(2, 4, large), shirt(0, 6, small)]) == "114411.."
}
