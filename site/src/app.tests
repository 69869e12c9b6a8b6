import test_tabs { css, open_tab }
import ./address { write_routine }
import ./performance { Performance }
import ./point { Point }
import ./reading { number, shift }
import ./rig { Flyer, routine_of }

with test_tabs

test "the three mosaics and the sliders can all be seen at once" {
  (width, height) = each((390, 760), (1280, 720), (1920, 1000))
  tab = open_tab(each("/", "/?ghosts=on"))
  tab.resize(width, height)
  expect not tab.overflows_horizontally(css("html"))

  top = tab.bounding_box(css("#audience")).y
  for part in [".transport", ".sliders"] {
    box = tab.bounding_box(css(part))
    expect box.y + box.height - top <= F64(height)
  }
}

test "at 1280 by 800, the page needs no scrolling" {
  tab = open_tab(each("/?routine=95-125-85-86", "/?routine=94-112-95-112&ghosts=on"))
  tab.resize(1280, 800)
  page = tab.bounding_box(css("main"))
  expect page.y + page.height <= 800.0 and not tab.overflows_horizontally(css("html"))
}

// These have the longest border, no border at all, the hardest landing and the hardest catch.
test "all three mosaics show the same instant of an extreme routine" {
  set_time_limit(120s)
  routine = each(
    routine_of((95, 108), (94, 108)),
    routine_of((95, 97), (94, 125)),
    routine_of((75, 75), (95, 123)),
    routine_of((95, 95), (86, 103)),
  )
  scenes = Performance(routine).scenes
  tab = open_tab("/?routine={write_routine(routine)}")
  for instant in [75, 125, 140, scenes.size - 1] {
    tab.type("Time", "{instant}")
    scene = scenes[instant]
    expect tab.count(css("#border .tile.lit"))
      == scenes[..instant + 1].count(past => past.both_fly())
    expect shift(tab, "#traveler .world") + shift(tab, "#traveler .flyer.galla") == Point {}
    for mosaic in ["#audience", "#traveler"] {
      for flyer in Flyer.all {
        bar = "{mosaic} .trapeze.{flyer.name} circle"
        expect shift(tab, "{mosaic} .flyer.{flyer.name}") == Point.of(scene.place(flyer))
        expect Point(number(tab, bar, "cx"), number(tab, bar, "cy"))
          == Point.of(scene.bars.of(flyer).at)
      }
    }
  }
}

test "nothing that's pressed at random breaks the page" {
  set_time_limit(120s)
  tab = open_tab("/")
  tab.set_frame_rate(4)
  tab.run_random_steps(60)
}
