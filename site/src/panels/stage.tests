import test_tabs { css, wait }
import ../helpers { climb, clock_in, crowded_counter, grab, hold }

with test_tabs

test "on a phone, she stays in view from one end of the wall to the other" {
  set_time_limit(120s)
  (width, height) = each((390, 800), (320, 600), (844, 390))
  tab = clock_in()
  tab.resize(width, height)
  tab.set_frame_rate(10)
  for _ in 0..4 {
    clerk = tab.bounding_box(css(".clerk"))
    expect clerk.x >= 0.0 and clerk.x + clerk.width <= F64(width)
    expect tab.bounding_boxes(css("footer button")).all(button => not button.overlaps(clerk))
    hold(tab, "right", 1s)
  }

  expect not tab.overflows_horizontally(css("html"))
}

test "the map has a dot for each wanted box, and a line for her hand" {
  tab = clock_in()
  tab.resize(390, 800)
  expect tab.count(css(".wall-map circle")) == 6
  expect tab.count(css(".wall-map circle[cx='900']")) == 2
  expect tab.attribute(css(".wall-map path"), "d") == "M426 0v112M408 91.2h36"
}

test "parties stand in groups, and their boxes are marked apart on the wall and the map" {
  set_time_limit(120s)
  tab = crowded_counter()
  expect tab.count(css(".arriving")) == 4 and tab.count(css(".arriving .coat")) == 9
  expect tab.count(css(".wanted")) == 16 and tab.count(css(".wanted.for-party")) == 12

  // Each box shows as many heads as there are in its party.
  expect tab.count(css(".for-party .head")) == 6 * 3 + 6 * 4
  tab.resize(390, 800)
  expect tab.count(css(".wall-map polygon")) == 12 and tab.count(css(".wall-map circle")) == 4
}

test "the twins have the same face, at the counter and on their card" {
  set_time_limit(120s)
  tab = crowded_counter()
  for members in [".arriving g:has(> g:nth-child(4) > .coat) > g", ".spot-1 .heads > .head"] {
    skins =
      List.filled_by(4, i => tab.attribute(css("{members}:nth-child({i + 1}) circle"), "fill"))
    expect skins[0] == skins[1] and Set.of(skins).size == 3
  }
}

test "on the top rung, a pile of five shows whole" {
  set_time_limit(120s)
  tab = clock_in()
  tab.set_frame_rate(10)
  for rungs in [2, 2, 2, 2, 3] {
    climb(tab, rungs)
    grab(tab)
  }

  for (width, height) in [(1280, 800), (1920, 700), (390, 800), (800, 390)] {
    tab.resize(width, height)
    boxes = tab.bounding_boxes(css(".armload > g"))
    expect boxes.size == 5

    // The gap is for the top box, whose corner rises by a third of its height when it tips.
    expect boxes[4].y - boxes[4].height / 3.0 >= tab.bounding_box(css(".window")).y
    for cover in tab.bounding_boxes(css("main > header, .orders li")) {
      expect boxes.all(box => not box.overlaps(cover))
    }
  }
}
