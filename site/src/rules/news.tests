test "a guest writes before every dinner but the first, and from the third the Magpie tells on another" {
  hero = each(Animal.all)
  news = Occasion.all.map(it => news_before(hero, it, []))
  expect news.map(it => it.map(memory => memory.source.name).join(" "))
    == ["", "letter", "letter gossip", "letter gossip", "letter gossip"]
  expect news[2..].all(it => it[0].animal != it[1].animal)
}

test "an animal tells each of its needs once, and then has no more news" {
  (animal, occasion) = (each(Animal.all), each(Occasion.all))
  var told = List<Memory>()
  for _ in 0..3 {
    told.push(fresh_news([animal], :confided, occasion, told) else panic("there's more to tell"))
  }

  expect needs(animal).all(need => told.any(it => it.trouble == need))
  expect fresh_news([animal], :confided, occasion, told) is none
}
