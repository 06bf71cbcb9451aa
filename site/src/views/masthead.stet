// The bar along the top of the page.
import icons { Icon }
import /site/src/choices
import /site/src/game
import /site/src/order_paper { listings }
import /site/src/progress
import /site/src/results
import /site/src/sharing

pub view Masthead(on.browse, on.journal, on.help) {
  <header>
    <h1>"The Reluctant Speaker"</h1>
    <p class="tagline">"Corner him, one letter at a time."</p>
    <p class="tally">
      <Icon name={icons.star}/>
      "{progress.total_stars} of {3 * listings.size}"
      <span class="sr-only">" stars"</span>
    </p>
    <nav>
      <button on.click={on.browse()}><Icon name={icons.scroll_text}/>"All chases"</button>
      <button
        class.caught={results.is_todays_caught}
        aria-describedby="todays-mark"
        on.click={choices.begin_todays()}
      >
        <Icon
          name={if results.is_todays_caught { icons.circle_check } else { icons.calendar_days }}
        />
        "Today's chase"
        <span id="todays-mark" hidden>
          if results.is_todays_caught { "Caught" }
        </span>
      </button>
      <button on.click={on.journal()}><Icon name={icons.book_open}/>"Journal"</button>
      <IconButton
        label="Copy a link to this chase"
        icon={icons.link}
        on.click={sharing.copy_link(game.sitting.setup)}
      />
      <IconButton label="How to play" icon={icons.circle_question_mark} on.click={on.help()}/>
    </nav>
  </header>
}

view IconButton(label: Str, icon: icons.Drawing, ...button) {
  <button class="ghost icon" aria-label={label} data-tip={label} ...><Icon name={icon}/></button>
}
