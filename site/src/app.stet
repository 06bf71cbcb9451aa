// The page's frame. The rules are in rules/, the state is in game.stet and the parts are in views/.
import icons { Icon }
import site
import widgets/toasts
import widgets/tooltips
import ./choices
import ./game
import ./links
import ./order_paper { listings }
import ./progress
import ./views/chooser { Chooser }
import ./views/panel { Panel }
import ./views/stage { Stage }

// The site works in any folder of its host.
const config = site.Config { base: "./" }

view Page() {
  var is_choosing = false

  <div class="page dark">
    <header>
      <h1>"The Reluctant Speaker"</h1>
      <p class="tally">
        <Icon name={icons.star}/>
        "{progress.total_stars} of {3 * listings.size}"
        <span class="sr-only">" stars"</span>
      </p>
      <button class="ghost" on.click={choices.begin_todays()}>
        <Icon name={icons.calendar_days}/>"Today's chase"
      </button>
      <button on.click={@is_choosing = true}><Icon name={icons.scroll_text}/>"All chases"</button>
      <button
        class="ghost icon"
        aria-label="Copy a link to this chase"
        data-tip="Copy a link to this chase"
        on.click={links.copy_link(game.sitting.setup)}
      >
        <Icon name={icons.link}/>
      </button>
    </header>
    <main>
      <Stage/>
      <Panel on.browse={@is_choosing = true}/>
    </main>
    if @is_choosing { <Chooser on.close={@is_choosing = false}/> }
    <toasts.ToastList/>
    <tooltips.Tooltips/>
  </div>
}
