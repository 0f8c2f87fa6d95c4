// What the player hears without watching: letters, the Magpie's gossip and a host's confidences.
import ./animals { Animal }
import ./judging { Memory, Source }
import ./occasions { Occasion }
import ./troubles { is_true_of, needs }

// Something about one of these animals that hasn't come up yet. Where the search starts depends on
// the occasion, so that the news isn't always about the same guest or the same kind of thing.
pub fn fresh_news(
  about: [Animal],
  source: Source,
  occasion: Occasion,
  memories: [Memory],
) -> Memory? {
  claim if result is some(news) { news.source == source and news.occasion == occasion }
  claim if result is some(news) {
    about.has(news.animal) and is_true_of(news.trouble, news.animal)
  }

  claim if result is some(news) {
    not memories.any(it => it.foretells(news.animal, news.trouble))
  }

  turn = Int(occasion)
  for i in 0..about.size {
    animal = about[(i + turn) % about.size]
    all = needs(animal)
    for j in 0..all.size {
      trouble = all[(j + turn + Int(source)) % all.size]
      if not memories.any(it => it.foretells(animal, trouble)) {
        return Memory { animal, trouble, source, occasion }
      }
    }
  }

  none
}

// The first dinner is laid in perfect ignorance. From the second on, one guest writes ahead, and
// from the third, the Magpie has something to say about another.
pub fn news_before(hero: Animal, occasion: Occasion, memories: [Memory]) -> List<Memory> {
  claim result.all(it => it.occasion == occasion and it.source is :letter | :gossip)
  claim result.all(it => occasion.guests(hero).has(it.animal) and is_true_of(it.trouble, it.animal))
  claim result.size <= 2 and (result.size < 2 or result[0].source != result[1].source)

  var news = List<Memory>(), guests = occasion.guests(hero)
  if occasion == :housewarming { return news }
  if fresh_news(guests, :letter, occasion, memories) is some(letter) {
    news.push(letter)
    guests.retain(it => it != letter.animal)
  }

  if occasion == :may_day { return news }
  if fresh_news(guests, :gossip, occasion, memories) is some(gossip) { news.push(gossip) }
  news
}
