// The news that arrives before a dinner: a guest's letter, and the Magpie's gossip.
import ../art/thumbnails { Envelope, Portrait }
import ../rules/judging { Memory, Source }
import ../rules/tale { Move, Tale }
import ../words/speeches { complaint }

pub view Post(tale: Tale, on.play: Move) {
  for news in [Source.letter, :gossip].filter_map(it => tale.heard(it)) key news.source {
    if news.source == :gossip {
      <Gossip news={news}/>
    } else if tale.has_learned(news) {
      <blockquote class="letter">
        <p>
          "Dear {tale.hero.title}, I shall be glad to come. One small thing: {complaint(news.animal, news.trouble)}"
        </p>
        <p class="signature">"Yours, {news.animal.title}"</p>
      </blockquote>
    } else {
      <button class="plain envelope" on.click={on.play(:open_letter(news.occasion))}>
        <Envelope/>
        "Open a letter from {news.animal.title}"
      </button>
    }
  }
}

view Gossip(news: Memory) {
  <blockquote class="gossip">
    // A magpie is a crow in a smarter coat.
    <Portrait animal={:crow}/>
    <p>
      <b>"Magpie whispers: "</b>
      "I overheard {news.animal.title} say, “{complaint(news.animal, news.trouble)}” But you never heard it from me."
    </p>
    <small>"This counts toward the moral, and a check won’t mention it."</small>
  </blockquote>
}
