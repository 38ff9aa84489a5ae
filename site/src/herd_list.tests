import test_tabs { BrowserTab, css }
import ./driving { open_page }

with test_tabs

fn goal(tab: BrowserTab) -> Text { tab.texts(css(".goal"))[0] }

test "once all three are fed, the goal says that Willow joins, until the season is left" {
  tab = open_page()
  for button in ["Call the herd", "Skip"] { tab.click(button) }
  expect goal(tab) == "Willow joins next season, wanting ferns and tree ferns."
  tab.click("Replan")
  expect goal(tab) == "Feed them all, and Willow will join, wanting ferns and tree ferns."
  for button in ["Call the herd", "Skip", "Next season"] { tab.click(button) }
  expect goal(tab) == "Feed them all, and Moss will join, wanting ferns."
}
