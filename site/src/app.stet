import ./art/dishes { Morsels }
import ./screens/fitting_room { FittingRoom }

view Page() {
  <main class="light">
    <Morsels/>
    <FittingRoom/>
  </main>
}
