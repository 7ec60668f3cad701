// Touch-ups whose stroke doesn't end where it began.
import test_tabs { css }
import ./driving { draw, open_bare, pick, stone_board }
import ./reading { expect_figures, meters, repeats, stone_extent }

with test_tabs

test "a narrow spike is added as it was shown" {
  set_time_limit(120s)
  (copies, turn) = each((1, 8.76), (4, 8.85))
  tab = open_bare("Square")
  pick(tab, "Add", copies)
  draw(tab, stone_board, [(-12, -110), (0, -170), (12, -110)])
  expect -170 <= stone_extent(tab)[2] <= -163 and tab.count(css(".note.digs")) == 1
  expect repeats(tab) == "{copies}" and meters(tab.texts(css("dd"))[0]).is_near(turn, 0.03)
}

test "a narrow notch is removed as it was shown" {
  set_time_limit(120s)
  tab = open_bare("Square")
  tab.click("Remove")
  draw(tab, stone_board, [(-12, -135), (0, -75), (12, -135)])
  expect_figures(tab, 1, 0.79, 1.75, 8.68)
  tab.click("Undo")
  draw(tab, stone_board, [(-10, -140), (-4, -110), (-4, -60), (4, -60), (4, -110), (10, -140)])
  expect_figures(tab, 1, 0.61, 1.75, 8.66)
}

test "a stroke whose ends cross loses its tails" {
  set_time_limit(120s)
  tab = open_bare("Square")
  tab.click("Remove")
  draw(tab, stone_board, [(-60, -90), (40, -90), (40, -150), (-40, -150), (-40, -70)])
  expect_figures(tab, 1, 0.90, 1.75, 8.44)
}
