import test_tabs { BoundingBox, BrowserTab, css, wait }
import ./page_helpers

with test_tabs

// Layout is rounded to a fraction of a pixel.
fn is_inside(box: BoundingBox, outer: BoundingBox) -> Bool {
  box.x >= outer.x - 0.1
    and box.y >= outer.y - 0.1
    and box.x + box.width <= outer.x + outer.width + 0.1
    and box.y + box.height <= outer.y + outer.height + 0.1
}

fn resize(tab: BrowserTab, width: Int, height: Int) -> BoundingBox {
  tab.resize(width, height)
  BoundingBox { x: 0.0, y: 0.0, width: F64(width), height: F64(height) }
}

test "on a small phone, the County's first photograph and all the controls are in the window" {
  set_time_limit(3m)
  tab = page_helpers.start("County Classic")
  wait(13s)
  for (width, height) in [(667, 331), (750, 342), (320, 568), (375, 553), (360, 640)] {
    window = resize(tab, width, height)
    controls = tab.bounding_boxes(css(`.lane, .desk, .cards, [aria-label="Pause"]`))
    choices = [tab.bounding_box("43 was first"), tab.bounding_box("64 was first")]
    photo = tab.bounding_box(css(".call"))
    expect controls.size == 10 and not choices[0].overlaps(choices[1])
    for box in choices { expect is_inside(box, window) and is_inside(box, photo) }
    for box in controls { expect is_inside(box, window) and not box.overlaps(photo) }
  }
}
