import test_tabs { css }
import ../game { open_at }
import ../years/scripted { clumsy_housewarming, flawless_year, moments }

with test_tabs

test "the year shows which dinner it is" {
  tab = open_at(clumsy_housewarming, :may_day, :laying)
  expect tab.texts(css(".year .past")) == ["Housewarming"]
  expect tab.texts(css(".year [aria-current=step]")) == ["May Day"]
}

test "the notebook has a page for the neighbors who aren't at the table too" {
  tab = open_at(clumsy_housewarming, :may_day, :laying)
  tab.click("jug for Stork")
  tab.click("Notebook")
  expect tab.texts(css("dialog [aria-label='Notes on Bear'] li")) == [
    "Can’t stomach peas you saw",
    "Can’t sit by the fire you saw",
    "Drinks from the bowl and crock",
  ]
  tab.press("escape")
  tab.click("Manners")
  expect tab.count(css(".manners li")) == 10
  expect tab.texts(css(".manners b"))[6..]
    == ["You may ask.", "You may say sorry.", "You may tell.", "You may check."]
  tab.click("Close")
  expect tab.count(css("dialog[open]")) == 0 and tab.count(css(".room .pottery.jug")) == 1
}

test "starting over asks first, and then forgets everything" {
  tab = open_at(clumsy_housewarming, :may_day, :laying)
  tab.click("Start over")
  tab.click("Keep playing")
  expect tab.is_visible("Your May Day Supper")
  tab.click("Start over")
  tab.click("Start a new tale")
  tab.click("Begin as Fox")
  expect tab.is_visible("Your Housewarming") and tab.count(css(".need")) == 0
}

test "at 320 pixels wide, the three buttons are wholly in view all year" {
  set_time_limit(120s)
  has_touch_screen = each(false, true)
  for (occasion, stage) in moments {
    tab = open_at(flawless_year(:fox), occasion, stage, has_touch_screen: has_touch_screen)
    tab.resize(320, 568)
    buttons = tab.bounding_boxes(css(".top-bar button"))
    expect buttons.size == 3 and buttons.all(it => it.x >= 0.0 and it.x + it.width <= 320.0)
    expect not tab.overflows_horizontally(css("html, .top-bar, .year"))
    tab.close()
  }
}
