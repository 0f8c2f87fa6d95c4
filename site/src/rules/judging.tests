const fox_with_jar = Place { animal: :fox, seat: :window, food: :pea_soup, vessel: :jar }

fn memory(animal: Animal, trouble: Trouble, source: Source) -> Memory {
  Memory { animal, trouble, source, occasion: :housewarming }
}

test "a first mistake is forgiven" {
  expect judge(fox_with_jar, []) == :forgiving(:out_of_reach(:jar))
}

test "it's an insult if the guest was watched, or spoke or wrote of it" {
  warning = memory(
    :fox,
    :out_of_reach(:jug),
    each(Source.watched, Source.confided, Source.letter, Source.asked),
  )
  expect judge(fox_with_jar, [warning]) == :offended(:out_of_reach(:jar), warning)
}

test "gossip, another animal's trouble and another kind of trouble are no grounds" {
  memories = [
    memory(:fox, :out_of_reach(:jar), :gossip),
    memory(:bear, :out_of_reach(:jar), :watched),
    memory(:fox, :discomfort(:fire), :watched),
  ]
  expect judge(fox_with_jar, memories) == :forgiving(:out_of_reach(:jar))
}

test "a new, larger mistake doesn't excuse an old, small one" {
  warning = memory(:fox, :discomfort(:fire), :watched)
  place = Place { ..fox_with_jar, seat: :fire }
  expect judge(place, [warning]) == :offended(:discomfort(:fire), warning)
}

test "a favorite food delights only a guest who has no trouble" {
  expect judge(Place { ..fox_with_jar, vessel: :plate }, []) == :content
  expect judge(Place { ..fox_with_jar, vessel: :plate, food: :minnows }, []) == :delighted
  expect judge(Place { ..fox_with_jar, food: :minnows }, []) is :forgiving(_)
}
