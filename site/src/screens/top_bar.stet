// The bar over every screen of a tale, with the year so far and the two things to look up.
import icons { Icon }
import widgets/dialog
import ../art/thumbnails { Portrait }
import ../rules/occasions { Occasion, neighbors }
import ../rules/tale { Move, Tale }
import ./notes { Notes, standing }

type Sheet = notebook | manners

pub view TopBar(tale: Tale, on.play: Move, on.start_over) {
  var open: Sheet? = none

  action ask_to_start_over() {
    skip if running

    if await dialog.confirm(
      "Start a new tale?",
      detail: "Your neighbors will forget everything, and so will your notebook.",
      accept: "Start a new tale",
      decline: "Keep playing",
    ) {
      await on.start_over()
    }
  }

  <header class="top-bar">
    <span class="name"><Portrait animal={tale.hero}/><b>"Accident " <i>"or"</i> " Insult"</b></span>
    <ol class="year" aria-label="The year’s dinners">
      for occasion in Occasion.all {
        is_now = occasion == tale.occasion and tale.stage != :over
        <li
          class.past={not is_now and Int(occasion) <= Int(tale.occasion)}
          aria-current={if is_now { some("step") } else { none }}
        >
          <span>{occasion.short_title}</span>
        </li>
      }
    </ol>
    <div class="tools">
      <button class="ghost" on.click={@open = :notebook}>
        <Icon name={icons.notebook_pen}/><span>"Notebook"</span>
      </button>
      <button class="ghost" on.click={@open = :manners}>
        <Icon name={icons.scale}/><span>"Manners"</span>
      </button>
      <button class="ghost" on.click={ask_to_start_over()}>
        <Icon name={icons.rotate_ccw}/><span>"Start over"</span>
      </button>
    </div>
  </header>
  if @open is some(sheet) {
    title = if sheet == :notebook { "Your notebook" } else { "Manners in the wood" }
    <dialog.Dialog class="reference" aria-label={title} on.close={@open = none}>
      <header>
        <h2>{title}</h2>
        <button class="ghost icon" aria-label="Close" on.click={@open = none}>
          <Icon name={icons.x}/>
        </button>
      </header>
      match sheet {
        :notebook => <Notebook tale={tale} on.play={on.play(value)}/>
        :manners => <Manners/>
      }
    </dialog.Dialog>
  }
}

view Notebook(tale: Tale, on.play: Move) {
  for animal in neighbors(tale.hero) {
    <section class="notebook-page">
      <Portrait animal={animal} mood={standing(tale, animal)}/>
      <h3>{animal.title}</h3>
      <Notes tale={tale} animal={animal} on.play={on.play(value)}/>
    </section>
  }
}

view Manners() {
  <ul class="manners">
    <li>
      <b>"Believe your eyes. "</b>
      "Mouths and vessels are drawn to scale. A snout can lap with its tongue, but a beak needs a third of its length in the soup. Morsels only need reaching."
    </li>
    <li>
      <b>"Everyone has their ways. "</b>
      "Each animal has a food that they love, one that they can’t stomach, and a seat that doesn’t suit their build."
    </li>
    <li>
      <b>"Ignorance is forgiven. "</b>
      "Guests take offense only if they saw you watch them struggle, or told you, or wrote to you. They assume that you read your letters."
    </li>
    <li>
      <b>"Mind the Magpie. "</b>
      "The Magpie’s whispers are true. Your guests don’t know that you’ve heard them, and a check of your table leaves them out, but the moral counts them all the same."
    </li>
    <li>
      <b>"Put two and two together. "</b>
      "If a guest couldn’t reach into a vessel, don’t try one that’s at least as narrow and as deep. If the soup was too shallow, don’t serve it as shallow again."
    </li>
    <li>
      <b>"An insult is repaid only once. "</b>
      "An offended guest will have you to dinner, and do the same to you. A host with a grudge finds out what won’t suit you, even if they’ve never seen it or been told by you. Delight them before their turn comes, and they’ll let it go."
    </li>
    <li>
      <b>"You may ask. "</b>
      "While you lay each table, you may ask one guest about vessels, food or seats. They’ll answer truly, and expect you to remember from that dinner on."
    </li>
    <li>
      <b>"You may say sorry. "</b>
      "After each dinner, you may apologize to one guest who took offense at it, but each neighbor hears just one apology a year. They’ll wait for the next dinner that they’re asked to. Give no offense there, and they’ll let it go. Offend them again, and they’ll have both dinners to repay. If they aren’t asked again, they’ll take your word on trust."
    </li>
    <li>
      <b>"You may tell. "</b>
      "Once you’ve answered your host, at any visit but the last, you may tell the table one of your own needs. Only your host and their other guest will remember it, and they’ll take care over it whenever they mean well."
    </li>
    <li>
      <b>"You may check. "</b>
      "Once your table is laid, press “Check my table” to hear who would take offense, and why. It won’t tell you of accidents that they’d forgive. If their warning is in a letter that’s still sealed, checking opens it. Check as often as you like, and serve anyway if you choose. It doesn’t use up your question."
    </li>
  </ul>
}
