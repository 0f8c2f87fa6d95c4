import test_tabs { css, open_tab }

with test_tabs

test "the player chooses who to be, and is still that animal after a reload" {
  tab = open_tab("/")
  tab.click("Tortoise")
  tab.click("Begin as Tortoise")
  tab.reload()
  expect tab.texts(css("h1")) == ["Your Housewarming"]
  expect tab.count(css(".room.home-tortoise")) == 3
}
