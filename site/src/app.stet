import widgets/dialog
import widgets/tooltips
import ./art/dishes { Morsels }
import ./game
import ./presses { ignore_stray_presses }
import ./screens/cover { Cover }
import ./screens/dining { Dining }
import ./screens/ending { Ending }
import ./screens/laying { Laying }
import ./screens/top_bar { TopBar }
import ./screens/visiting { Visiting }

view Page() {
  <div class="book light" on.mount={ignore_stray_presses()}>
    <Morsels/>
    if game.tale is some(tale) {
      <TopBar tale={tale} on.play={game.play(value)} on.start_over={game.start_over()}/>
      match tale.stage {
        :laying => <Laying key={(tale.hero, tale.occasion)} tale={tale} on.play={game.play(value)}/>
        :dining => <Dining tale={tale} on.play={game.play(value)}/>
        :visiting | :parting => if tale.visits.last() is some(visit) {
          <Visiting key={visit.occasion} tale={tale} visit={visit} on.play={game.play(value)}/>
        }
        :over => <Ending tale={tale} on.start_over={game.start_over()}/>
      }
    } else {
      <Cover on.begin={game.begin(value)}/>
    }
    <dialog.ConfirmDialog/>
    <tooltips.Tooltips/>
  </div>
}
