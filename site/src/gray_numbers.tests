// For a second after a photograph goes, the next one's numbers are gray, and no press that begins
// then may call it.
import random
import test_tabs { BrowserTab, css, wait }
import ./page_helpers { in_photo, notes, play_keys, score, takes_calls }
import ./playthroughs { county_at, county_opening, perfect_county }

with test_tabs

// `letter` is A or Z, whichever is beside the number.
type Means = mouse | finger | space | enter | letter

fn call(tab: BrowserTab, bib: Int, means: Means = :letter) {
  match means {
    :mouse => tab.click("{bib} was first")
    :finger => tab.tap("{bib} was first")
    :space | :enter => tab.press_in("{bib} was first", means.name)
    :letter => tab.press(if in_photo(tab).find(bib) == some(0) { "a" } else { "z" })
  }
}

// Lets the race finish, and returns what went wrong with those two photographs.
fn notes_on_photos(tab: BrowserTab) -> List<Text> {
  wait(80s)
  expect tab.is_visible("What went wrong")
  notes(tab).filter(note => { ["17 beat 5", "14 beat 84"].any(pair => note.contains(pair)) })
}

test "a press that's doubled, or a moment late, doesn't call the next photograph" {
  set_time_limit(3m)
  tab = county_at(36_000)
  expect in_photo(tab) == [5, 17]
  if each("doubled", "late") == "doubled" { tab.press("z") } else { wait(750ms) }
  expect in_photo(tab) == [14, 84]
  tab.press("z")
  expect in_photo(tab) == [14, 84]
}

test "after a call, the next photograph takes no key, click or tap until a second is up" {
  set_time_limit(3m)
  means = each(Means.all)
  tab = county_at(36_000)
  call(tab, 17, means)
  for _ in 0..4 {
    expect in_photo(tab) == [14, 84] and not takes_calls(tab)
    call(tab, 84, means)
    wait(250ms)
  }

  expect in_photo(tab) == [14, 84] and takes_calls(tab)
  call(tab, 14, means)
  expect in_photo(tab).is_empty() and notes_on_photos(tab).is_empty()
}

test "after a photograph runs out, the next takes no call until a second is up" {
  set_time_limit(3m)
  tab = county_at(37_000)
  call(tab, 84)
  wait(500ms)
  call(tab, 84)
  expect not takes_calls(tab)
  wait(250ms)
  expect takes_calls(tab)
  call(tab, 14)
  expect in_photo(tab).is_empty()
  expect notes_on_photos(tab) == ["26.75 s Number 17 beat 5, but their photograph wasn't called."]
}

test "a photograph that appears during that second waits out the rest of it" {
  set_time_limit(3m)
  tab = county_at(35_250)
  call(tab, 17)
  expect in_photo(tab).is_empty()
  play_keys(tab, county_opening, 35_250, 35_500)
  call(tab, 84)
  expect in_photo(tab) == [14, 84] and not takes_calls(tab)
  wait(750ms)
  call(tab, 84)
  expect notes_on_photos(tab)
    == ["35.50 s Number 14 beat 84, but their photograph was called the other way."]
}

test "a photograph that doesn't follow another can be called the moment that it appears" {
  set_time_limit(3m)
  tab = county_at(26_750)
  expect in_photo(tab) == [5, 17] and takes_calls(tab)
  call(tab, 17)
  expect in_photo(tab).is_empty()
  play_keys(tab, county_opening, 26_750, 35_500)
  expect in_photo(tab) == [14, 84] and takes_calls(tab)
  call(tab, 14)
  expect in_photo(tab).is_empty() and notes_on_photos(tab).is_empty()
}

// The steps below are the halves of a press on this number, which is the lower of its two.
const number = "84 was first"

fn key_name(means: Means) -> Str {
  if means == :letter { "z" } else { means.name }
}

fn put_down(tab: BrowserTab, means: Means) {
  match means {
    :mouse => {
      tab.hover(number)
      tab.pointer_down()
    }
    :finger => tab.finger_down(number, 10.0, 10.0)
    else => {
      tab.focus(number)
      tab.key_down(key_name(means))
    }
  }
}

// A key that has been held for a while repeats.
fn lift(tab: BrowserTab, means: Means) {
  match means {
    :mouse => tab.pointer_up()
    :finger => tab.finger_up()
    else => {
      tab.key_repeat(key_name(means))
      tab.key_up(key_name(means))
    }
  }
}

fn give_up(tab: BrowserTab, means: Means) {
  match means {
    :mouse => tab.point_at(css(".coaching"), 10.0, 10.0)
    :finger => return tab.cancel_touch()
    else => tab.focus("14 was first")
  }

  lift(tab, means)
}

fn is_called(tab: BrowserTab) -> Bool { not tab.is_visible("Who was first?") }

test "a press that begins too soon is dropped, though it's held until the second is up" {
  set_time_limit(3m)
  tab = county_at(36_000)
  call(tab, 17)
  wait(750ms)
  means = each(Means.mouse, :finger)
  put_down(tab, means)
  wait(250ms)
  lift(tab, means)
  expect in_photo(tab) == [14, 84] and takes_calls(tab)
  call(tab, 84, means)
  expect in_photo(tab).is_empty()
}

test "Space that goes down too soon calls nobody, and a call at 37 s still wins three stars" {
  set_time_limit(3m)
  tab = county_at(36_000)
  tab.press("t")
  call(tab, 17)
  wait(750ms)
  if each("too soon", "in time") == "too soon" {
    tab.focus("84 was first")
    tab.key_down("space")
    wait(250ms)
    tab.key_up("space")
    expect in_photo(tab) == [14, 84]
    tab.press("a")
  } else {
    wait(250ms)
    tab.press_in("14 was first", "space")
  }

  expect in_photo(tab).is_empty()
  play_keys(tab, perfect_county, 37_000, 80_000)
  expect score(tab) == ("90 of 90", 3)
}

test "Enter calls a photograph, though a click on it was begun too soon and given up" {
  set_time_limit(3m)
  tab = county_at(36_000)
  call(tab, 17)
  tab.hover("14 was first")
  tab.pointer_down()
  tab.point_at(css(".coaching"), 10.0, 10.0)
  tab.pointer_up()
  wait(2s)
  tab.press_in("14 was first", "enter")
  expect in_photo(tab).is_empty()
}

// What becomes of a press that began too soon. One that's `held` is lifted during the next press.
type Fate = never_made | lifted_in_wait | lifted_after_wait | given_up | held

test "a press on a number counts just when it began outside the wait, whatever came before it" {
  set_time_limit(3m)
  (in_time, round) = (each(Means.all), each(0..Fate.all.size))
  var rng = random.stream(round, Int(in_time)), order = Means.all.map(it => it)
  rng.shuffle(edit order)

  // Over the rounds, each means meets each fate ahead of each means that's in time.
  too_soon = order.map(means => (means, Fate.all[(Int(means) + round) % Fate.all.size]))
  tab = county_at(36_000)
  tab.press("z")
  wait(750ms)
  for (means, fate) in too_soon {
    if fate != :never_made { put_down(tab, means) }
    if fate == :lifted_in_wait { lift(tab, means) }
    expect not is_called(tab)
  }

  wait(250ms)
  for (means, fate) in too_soon {
    if fate == :given_up { give_up(tab, means) }
    if fate == :lifted_after_wait or (fate == :held and means == in_time) { lift(tab, means) }
    expect not is_called(tab)
  }

  // Enter and the letters count as they go down, and the others as they lift.
  put_down(tab, in_time)
  for (means, fate) in too_soon {
    if fate == :held and means != in_time { lift(tab, means) }
    expect is_called(tab) == (in_time is :enter | :letter)
  }

  lift(tab, in_time)
  expect is_called(tab)
}

test "of two fingers on the numbers, only the one that went down in time calls" {
  set_time_limit(3m)
  tab = county_at(36_000)
  tab.press("z")
  wait(750ms)
  tab.finger_down(number, 10.0, 10.0, finger: 1)
  wait(250ms)
  tab.finger_down(each(number, "14 was first"), 40.0, 10.0, finger: 2)
  tab.finger_up(finger: 1)
  expect not is_called(tab)
  tab.finger_up(finger: 2)
  expect is_called(tab)
}
