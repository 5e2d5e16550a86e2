import random
import test_tabs { BoundingBox, BrowserTab, becomes_true, css, open_tab, wait }
import ./page_helpers { Script, go_to, play_keys, played, start }
import ./playthroughs {
  county_opening, county_with_wrong_call, crowded_lane, fun_run_missing_a_card,
}
import ./races { Race }

with test_tabs

// Layout is rounded to a fraction of a pixel.
fn is_inside(box: BoundingBox, outer: BoundingBox) -> Bool {
  box.x >= outer.x - 0.1
    and box.y >= outer.y - 0.1
    and box.x + box.width <= outer.x + outer.width + 0.1
    and box.y + box.height <= outer.y + outer.height + 0.1
}

fn resize(tab: BrowserTab, width: Int, height: Int) -> BoundingBox {
  tab.resize(width, height)
  BoundingBox { x: 0.0, y: 0.0, width: F64(width), height: F64(height) }
}

test "on a small phone, the County's first photograph and all the controls are in the window" {
  set_time_limit(3m)
  tab = start("County Classic")
  wait(13s)
  for (width, height) in [(667, 331), (750, 342), (320, 568), (375, 553), (360, 640)] {
    window = resize(tab, width, height)
    controls = tab.bounding_boxes(css(`.lane, .desk, .cards, [aria-label="Pause"]`))
    choices = [tab.bounding_box("43 was first"), tab.bounding_box("64 was first")]
    photo = tab.bounding_box(css(".call"))
    expect controls.size == 10 and not choices[0].overlaps(choices[1])
    for box in choices { expect is_inside(box, window) and is_inside(box, photo) }
    for box in controls { expect is_inside(box, window) and not box.overlaps(photo) }
  }
}

fn boxes(tab: BrowserTab, selector: Str) -> List<BoundingBox> {
  if tab.is_visible(css(selector)) { tab.bounding_boxes(css(selector)) } else { [] }
}

// The funnel and the finish line, back to the last who could be queueing over it.
fn funnel_in(picture: BoundingBox) -> BoundingBox {
  along = (120.0 / 1200.0, 284.0 / 1200.0)
  across = (250.0 / 600.0, 132.0 / 600.0)
  (x, y) = if picture.width > picture.height { (along, across) } else { (across, along) }
  BoundingBox {
    x: picture.x + x.0 * picture.width,
    y: picture.y + y.0 * picture.height,
    width: x.1 * picture.width,
    height: y.1 * picture.height,
  }
}

fn are_apart(boxes: [BoundingBox]) -> Bool {
  boxes.all(box => boxes.count(other => other.overlaps(box)) == 1)
}

// Says what a player couldn't see, reach or read in a window of this size, without scrolling.
fn fault_in(tab: BrowserTab, width: Int, height: Int) -> Text? {
  window = resize(tab, width, height)
  picture = tab.bounding_box(css(".picture"))
  (bars, buttons) = (
    boxes(tab, "header, .coaching, .replay-bar :is(b, input, button)"),
    boxes(tab, ".race :is(button, input)"),
  )
  (lanes, tiles) = (boxes(tab, ".lane"), boxes(tab, ".desk, .cards"))
  (bubbles, photo) = (boxes(tab, ".bubble"), boxes(tab, ".call"))
  words = boxes(tab, ".coaching span, .tile b, .words, .call b")
  stamp = boxes(tab, ".stamp")

  for (is_met, fault) in [
    ((bars + buttons + [picture]).all(box => is_inside(box, window)), "something is off screen"),
    (are_apart(bars + [picture]), "the bars are in the way"),
    (
      boxes(tab, ".picture :is(button, .sign, .call, .stamp)").all(box => is_inside(box, picture)),
      "something is cut off by the picture's edge",
    ),
    (buttons.all(box => box.width >= 24.0 and box.height >= 24.0), "a button is too small"),
    (are_apart(lanes + tiles + photo + stamp), "a control is covered"),
    (bubbles.all(box => not (tiles + photo).any(it => it.overlaps(box))), "a bubble is in the way"),
    (are_apart(bubbles + boxes(tab, ".sign")), "a bubble covers some words"),
    (
      boxes(tab, ".sign").all(sign => lanes.count(it => it.overlaps(sign)) == 1),
      "a sign is under the next lane",
    ),
    (are_apart(photo + stamp + [funnel_in(picture)]), "something hides the funnel"),
    (
      boxes(tab, ".call :is(button, .fuse, .bib-number)").all(box => is_inside(box, photo[0])),
      "something is outside the photograph",
    ),
    (
      words.all(
        box => box.height >= 11.0 and (bars + tiles + bubbles + photo).any(it => is_inside(box, it))
      ) and not tab.overflows_horizontally(css("html, header, .tile, .call button, .exits button")),
      "some words don't fit",
    ),
  ] {
    if not is_met { return "{fault} in {width}x{height}" }
  }

  none
}

test "every race can be played from start to finish, and watched again, in the smallest windows" {
  set_time_limit(5m)
  race = each(Race.all)
  tab = start(race.title, window: (660, 330))

  // The rope goes round the lanes, and bubbles are left for a while, so that several are up at
  // once.
  for turn in 1..=20 {
    wait(2500ms)
    if tab.is_visible("As posted") { break }
    if turn % 2 == 0 { tab.press("{turn / 2 % race.lanes + 1}") }
    if turn % 5 == 0 { tab.press("t") }
    expect fault_in(tab, 320, 550) is none
    expect fault_in(tab, 660, 330) is none
    tab.press("c")
  }

  expect becomes_true(1m, () => tab.is_visible("Watch it again"))
  tab.click("Watch it again")
  end = 250 * ((tab.attribute("Moment in the race", "max") else "").to_int() else panic("no end"))
  for sixth in 1..=6 {
    go_to(tab, end * sixth / 6)
    expect fault_in(tab, 320, 550) is none
    expect fault_in(tab, 660, 330) is none
  }
}

test "a race's busiest moment fits a window of any size, with a mouse or a touch screen" {
  set_time_limit(5m)
  tab = start("County Classic", has_touch_screen: each(false, true))
  play_keys(tab, county_opening, 0, 36_000)
  expect tab.is_visible("1 more waiting") and tab.is_visible("Help 35")
  for (width, height) in window_sizes() { expect fault_in(tab, width, height) is none }
}

test "a replay and its controls fit a window of any size, and a practice fits the smallest" {
  set_time_limit(5m)
  tab = start("County Classic", has_touch_screen: each(false, true))
  play_keys(tab, county_with_wrong_call, 0, 70_000)
  tab.resize(375, 553)
  note = tab.bounding_box(css(".notes button"))
  expect note.height >= 24.0 and note.y < tab.bounding_box(css("h2", text: "As posted")).y
  tab.tap(css(".notes button"))
  go_to(tab, 35_750)
  expect ["Replay", "1 more waiting", "Help 35"].all(words => tab.is_visible(words))
  expect boxes(tab, ".replay-bar :is(b, input, button)").size == 7
  for (width, height) in window_sizes() { expect fault_in(tab, width, height) is none }

  tab.tap("Take over")
  expect tab.is_visible("Practice")
  for (width, height) in [(320, 550), (660, 330), (1280, 800)] {
    expect fault_in(tab, width, height) is none
  }
}

fn window_sizes() -> List<(Int, Int)> {
  // These are the smallest, some long and thin, and those on each side of a change in the styles.
  var sizes: List<(Int, Int)> = [
    (320, 550), (320, 703), (320, 704), (320, 1200), (550, 550), (551, 550), (800, 800), (801, 801),
    (800, 1800), (660, 330), (660, 448), (660, 449), (660, 659), (801, 512), (801, 513),
    (2400, 330), (2400, 448), (2400, 449), (2400, 513), (2400, 527), (2400, 528), (1280, 703),
    (1280, 704), (2560, 1440),
  ]
  var rng = random.new(1)
  for _ in 0..15 {
    sizes.push((rng.between(320, 900), rng.between(550, 1100)))
    sizes.push((rng.between(660, 1300), rng.between(330, 620)))
  }

  sizes
}

fn watch_at(tab: BrowserTab, time: Int) {
  wait(1m)
  tab.click("Watch it again")
  go_to(tab, time)
}

test "on a phone, two bubbles in one lane can both be read and pressed" {
  set_time_limit(3m)
  tab = played("Four Schools Cup", crowded_lane, 24_500)
  (width, height) = each((320, 550), (660, 330))
  expect fault_in(tab, width, height) is none
  tab.click(css(".bubble:not(.chat)"))
  tab.click(css(".bubble.chat"))
  expect tab.texts(css(".bubble")) == ["Help is coming", "Sorry, marshal!"]
  expect fault_in(tab, width, height) is none

  watch_at(tab, 24_500)
  expect tab.count(css(".bubble")) == 2 and fault_in(tab, width, height) is none
}

// Points just inside each of a control's edges. A step fails if the pointer would land on something
// else.
fn point_all_over(tab: BrowserTab, target: Str) {
  box = tab.bounding_box(target)
  for y in [1.0, box.height - 1.0] { tab.point_at(target, box.width / 2.0, y) }
  for x in [1.0, box.width - 1.0] { tab.point_at(target, x, box.height / 2.0) }
}

test "on a desk, two bubbles in one lane both show whole, and a click on either goes to it" {
  set_time_limit(3m)
  tab = played("Four Schools Cup", crowded_lane, 24_500)
  (width, height) = each((1024, 768), (1280, 800), (1920, 1080))
  expect fault_in(tab, width, height) is none
  for bubble in ["Help 15", "No swapping!"] { point_all_over(tab, bubble) }

  // Each is clicked at the edge that's next to the other.
  (bubble, x, said) = each(
    ("Help 15", 1.0, "Help is coming, No swapping!"),
    ("No swapping!", tab.bounding_box("No swapping!").width - 1.0, "Help 15, Sorry, marshal!"),
  )
  tab.point_at(bubble, x, 18.0)
  tab.click(bubble)
  expect tab.texts(css(".words")).join(", ") == said
}

// Moments in the County Classic, and the swings that lead to them. Between them they have a bubble
// on each spot that can have one, and pairs that are from one to three spots apart.
const bubble_moments: List<(Int, Int, Script)> = [
  (22_500, 1, [(13_500, "3"), (18_750, "1"), (19_750, "3")]),
  (22_750, 1, [(15_500, "3"), (18_750, "2"), (19_750, "3")]),
  (53_500, 2, [(26_500, "4"), (39_250, "2")]),
  (66_250, 2, [(6750, "4"), (36_500, "3"), (56_500, "4"), (62_750, "3")]),
  (
    55_750,
    2,
    [
      (9000, "2"), (22_750, "4"), (24_000, "3"), (26_000, "1"), (29_750, "4"), (38_250, "3"),
      (40_500, "4"), (42_500, "2"), (47_750, "3"), (49_500, "1"), (49_750, "4"), (52_500, "3"),
    ],
  ),
]

test "wherever runners stop, each bubble, sign and desk shows whole and takes its own clicks" {
  set_time_limit(5m)
  (time, least_bubbles, swings) = each(bubble_moments)
  tab = played("County Classic", swings, time)
  expect tab.count(css(".bubble")) >= least_bubbles
  var controls = tab.texts(css(".words"))
  for lane in 1..=4 {
    controls += ["Desk {lane}", css(`[aria-label="Lane ` + "{lane}" + `"] .sign`)]
  }

  // Words take up most of the ground where it's smallest, which these are in its three layouts.
  for (width, height) in [(320, 550), (551, 550), (850, 851)] {
    expect fault_in(tab, width, height) is none
    for control in controls { point_all_over(tab, control) }
  }

  for (width, height) in [(660, 330), (800, 1800), (2400, 527), (2560, 1440)] {
    expect fault_in(tab, width, height) is none
  }
}

test "a bubble stays where it is as another comes and goes beside it" {
  set_time_limit(3m)
  tab = start("Four Schools Cup")
  (width, height) = each((320, 550), (660, 330), (1280, 800))
  tab.resize(width, height)
  play_keys(tab, crowded_lane, 0, 24_000)
  alone = tab.bounding_box("Help 15")
  for (pause, bubbles) in [(500ms, 2), (5s, 1)] {
    wait(pause)
    expect tab.count(css(".bubble")) == bubbles and tab.bounding_box("Help 15") == alone
  }
}

test "on a phone, a bubble at the very end of a lane leaves the desks clear" {
  set_time_limit(3m)

  // The rope holds up the second of two friends, so they don't meet until the desk.
  tab = played("Four Schools Cup", [(7500, "2"), (10_500, "12")], 13_750)
  expect not tab.is_visible(css(".bubble"))
  wait(250ms)
  expect tab.is_visible("No swapping!")
  for (width, height) in [(320, 550), (551, 550), (660, 330)] {
    expect fault_in(tab, width, height) is none
  }

  watch_at(tab, 14_000)
  expect tab.is_visible("No swapping!")
  for (width, height) in [(320, 550), (551, 550), (660, 330)] {
    expect fault_in(tab, width, height) is none
  }
}

test "on a phone, a double press on Take over doesn't fall through to the desk that replaces it" {
  set_time_limit(3m)
  tab = fun_run_missing_a_card()
  tab.resize(320, 550)
  tab.click(css(".notes button"))
  button = tab.bounding_box("Take over")
  if each("mouse", "finger") == "mouse" {
    tab.point_at("Take over", button.width / 2.0, 4.0)
    tab.double_click("Take over")
  } else {
    for _ in 0..2 {
      tab.finger_down(css("main"), button.x + button.width / 2.0, button.y + 4.0)
      tab.finger_up()
      wait(150ms)
    }
  }

  expect tab.is_visible("Practice") and tab.bounding_box("Desk 2").overlaps(button)
  expect tab.count(css(".desk[aria-pressed=true]")) == 0
}

test "on a phone the lanes stand side by side, within reach, and no screen scrolls sideways" {
  set_time_limit(3m)
  tab = open_tab("/")
  tab.set_frame_rate(4)
  tab.resize(390, 780)
  expect not tab.overflows_horizontally(css("html"))
  tab.click("The Fun Run")
  tab.click("Start the race")
  (first, second) = (tab.bounding_box("Lane 1"), tab.bounding_box("Lane 2"))
  expect first.y == second.y and first.width >= 44.0 and first.x + first.width <= second.x
  desk = tab.bounding_box("Desk 2")
  expect desk.y + desk.height <= 780.0 and not tab.overflows_horizontally(css("html"))
  wait(60s)
  expect tab.is_visible("As posted") and not tab.overflows_horizontally(css("html"))
}

test "a race is in view, though its button had to be scrolled to" {
  tab = open_tab("/")
  tab.set_frame_rate(4)
  tab.resize(844, 390)
  tab.click("County Classic")
  tab.click("Start the race")
  picture = tab.bounding_box(css(".picture"))
  expect picture.y > 0.0 and picture.y + picture.height <= 390.0
}

// A window that's too short for a race, and has to be scrolled a little to see the whole ground.
fn scrolled_county() -> BrowserTab {
  tab = start("County Classic")
  tab.resize(667, 290)
  tab.scroll_by(css(".coaching"), 0.0, 60.0)
  wait(1s)
  tab
}

test "the foot of the ground is still in view after an interruption" {
  tab = scrolled_county()
  before = tab.bounding_box(css(".picture"))
  expect before.y + before.height <= 290.0
  tab.hide()
  tab.show()
  tab.click("Carry on")
  after = tab.bounding_box(css(".picture"))
  expect after.y + after.height <= 290.0
}

test "no way of pausing and carrying on moves the page, and the next screen starts at its top" {
  set_time_limit(3m)
  tab = scrolled_county()
  before = tab.bounding_box(css(".picture"))
  for key in ["p", "escape", "enter"] {
    for is_away in [false, true] {
      if is_away {
        tab.hide()
        tab.show()
      } else {
        tab.press("p")
      }

      expect tab.is_visible("Paused") and tab.bounding_box(css(".picture")) == before
      tab.press(key)
      expect not tab.is_visible("Paused") and tab.bounding_box(css(".picture")) == before
    }
  }

  tab.press("p")
  tab.click("All races")
  expect tab.bounding_box(css("main")).y == 0.0
}

test "the forecast has a tick for each runner due, and then counts down to closing time" {
  tab = start("The Fun Run")
  wait(20s)

  // The last two finish at 20.967 and 22.238 seconds, and the desks close 40 seconds after that.
  expect tab.count(css(".forecast path")) == 2
  expect tab.attribute(css(".forecast path:last-child"), "d") == some("M-22238 1v8")
  wait(3s)
  expect tab.is_visible("Closing in 39 s")
}
