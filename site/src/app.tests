import test_tabs { css, open_tab }

with test_tabs

test "the three mosaics and the sliders can all be seen at once" {
  (width, height) = each((390, 760), (1280, 720), (1920, 1000))
  tab = open_tab("/")
  tab.resize(width, height)
  expect not tab.overflows_horizontally(css("html"))

  top = tab.bounding_box(css("#audience")).y
  for part in [".transport", ".sliders"] {
    box = tab.bounding_box(css(part))
    expect box.y + box.height - top <= F64(height)
  }
}

test "nothing that's pressed at random breaks the page" {
  set_time_limit(120s)
  tab = open_tab("/")
  tab.set_frame_rate(4)
  tab.run_random_steps(60)
}
