import ./art/dishes { Morsels }
import ./game
import ./screens/cover { Cover }
import ./screens/fitting_room { FittingRoom }

view Page() {
  <div class="book light">
    <Morsels/>
    if game.tale is some(tale) {
      <main>
        <h1>"{tale.hero.title}’s {tale.occasion.title}"</h1>
        <FittingRoom/>
      </main>
    } else {
      <Cover on.begin={game.begin(value)}/>
    }
  </div>
}
