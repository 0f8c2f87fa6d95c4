// The first screen, which tells the old fable and asks who the player will be.
import ../art/diner { Diner }
import ../art/room { Room }
import ../rules/animals { Animal }
import ./pickers { AnimalPicker }

pub view Cover(on.begin: Animal) {
  var hero = Animal.fox

  <main class="cover">
    <hgroup>
      <h1>"Accident " <i>"or"</i> " Insult"</h1>
      <p>"A fable in five dinners"</p>
    </hgroup>
    <div
      class="frontispiece"
      role="img"
      aria-label="A stork can’t drink from a plate, a fox can’t reach into a jar, and a hare drinks happily from a bowl."
    >
      <Room host={:fox} occasion={:may_day} seat={:fire}>
        <Diner
          animal={:stork}
          vessel={some(:plate)}
          food={some(:pea_soup)}
          mood={:cross}
          is_eating={true}
        />
      </Room>
      <Room host={:fox} occasion={:may_day} seat={:lantern}>
        <Diner
          animal={:fox}
          vessel={some(:jar)}
          food={some(:fish_broth)}
          mood={:troubled}
          is_eating={true}
        />
      </Room>
      <Room host={:fox} occasion={:may_day} seat={:window}>
        <Diner
          animal={:hare}
          vessel={some(:bowl)}
          food={some(:grape_juice)}
          mood={:happy}
          is_eating={true}
        />
      </Room>
    </div>
    <p class="premise">
      "You are new to the wood, and your neighbors are coming to dinner. Some dish is bound to go wrong. "
      "They will forgive whatever you couldn’t have known, but they remember what you’ve seen and what they’ve told you. "
      "And they have tables of their own."
    </p>
    <div class="casting">
      <AnimalPicker label="Who will you be?" chosen={@hero} on.choose={@hero = value}/>
      <button class="primary large" on.click={on.begin(@hero)}>"Begin as {@hero.title}"</button>
    </div>
  </main>
}
