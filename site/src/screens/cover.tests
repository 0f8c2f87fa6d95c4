import test_tabs { open_blank_tab }
import ../measuring { measure }

test "the frontispiece shows what its label says" with test_tabs {
  tab = open_blank_tab()
  tab.set_reduced_motion(true)
  tab.visit("/")
  pictures = [1, 2, 3].map(it => measure(tab, ".frontispiece .room:nth-of-type({it})"))
  pictures[0].expect_of(:stork, :plate, :pea_soup)
  pictures[1].expect_of(:fox, :jar, :fish_broth)
  pictures[2].expect_of(:hare, :bowl, :grape_juice)
  expect pictures.map(it => it.fit()) == [:too_shallow, :out_of_reach, :eats]
}
