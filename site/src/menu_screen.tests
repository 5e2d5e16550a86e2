import test_tabs { BrowserTab, css, open_tab, wait }
import ./page_helpers { counts, stars, start, totals }

with test_tabs

fn switch_to(tab: BrowserTab, lane: Int) { tab.double_click("Lane {lane}") }

test "a race's best stars are kept through a worse try and a reload" {
  tab = start("The Fun Run")
  wait(12s)
  switch_to(tab, 2)
  wait(5s)
  switch_to(tab, 1)
  wait(30s)
  expect tab.is_visible("Nothing at all.") and stars(tab, "h1") == 3

  tab.click("Run it again")
  tab.click("Start the race")
  wait(80s)
  expect stars(tab, "h1") < 3
  tab.reload()
  expect stars(tab, "li:nth-child(1)") == 3 and stars(tab, "ol") == 3
  expect tab.texts(css(".next b")) == ["Junior Trials"]

  // The rope and the cards needn't be explained again.
  tab.click("Four Schools Cup")
  expect tab.count(css("dialog li")) == 5 and tab.count(css("dialog li p")) == 3
}

test "the next race follows the results, and Escape backs out of its briefing" {
  tab = start("The Fun Run")
  wait(80s)
  tab.click("Next race")
  expect tab.is_visible("36 runners, 3 lanes, 2 volunteers and 8 cards")
  tab.press("escape")
  expect tab.is_visible("The Finish Chutes")
}

test "a race that's given up earns nothing, and the next one starts afresh" {
  tab = start("Junior Trials")
  wait(10s)
  tab.press("q")
  tab.click("Pause")
  tab.click("All races")
  wait(5s)
  expect stars(tab, "ol") == 0
  tab.click("Junior Trials")
  tab.click("Start the race")
  expect counts(tab)[0] == "0/36" and tab.count(css(".desk[aria-pressed=true]")) == 0
}

test "at a relaxed pace, ten seconds are six of the race's" {
  tab = open_tab("/")
  tab.set_frame_rate(4)
  tab.click("The Fun Run")
  tab.click("Relaxed pace")
  tab.click("Start the race")
  wait(10s)
  expect counts(tab)[0] == "3/28"
}

test "the sound can be turned off, and stays off" {
  tab = open_tab("/")
  tab.click("The Fun Run")
  expect tab.is_checked("Sound")
  tab.click("Sound")
  tab.reload()
  tab.click("The Fun Run")
  expect not tab.is_checked("Sound") and not tab.is_checked("Relaxed pace")
}

test "the demonstration plays by itself" {
  tab = open_tab("/")
  tab.set_frame_rate(4)
  first = tab.texts(css(".finisher .bib-number"))
  wait(3s)
  expect first.size > 10 and tab.texts(css(".finisher .bib-number")) != first
}

test "random use never breaks the page" {
  set_time_limit(3m)
  tab = start("District Final")
  wait(14s)
  tab.run_random_steps(80)
}

test "the stars that are saved count the blocked line, as those on the results do" {
  tab = start("The Fun Run")
  wait(80s)
  expect totals(tab)[0] == "28 of 28" and stars(tab, "h1") == 1
  tab.click("All races")
  expect stars(tab, "ol") == 1
}
