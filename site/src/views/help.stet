// How to play.
import widgets/dialog
import widgets/shortcuts
import /site/src/keys
import ./heading { DialogHeading }

pub view Help(on.close) {
  <dialog.Dialog class="help" aria-label="How to play" on.close={on.close()}>
    <DialogHeading title="How to play" on.close={on.close()}/>
    <ol>
      <li>
        <b>"Change one letter of one usher,"</b>
        " to make another word on the map. Click the word, pick a letter on his card, or just type."
        " If both ushers can reach it, the selected one goes. They can't share a word."
      </li>
      <li>
        <b>"The Speaker changes a letter, or stays put."</b>
        " He always picks whatever delays his capture longest."
      </li>
      <li>
        <b>"Land on his word before your turns run out."</b>
        " It can always be done from the start. An exit that an usher could reach next is shut to him."
      </li>
    </ol>
    <figure>
      <Compass/>
      <figcaption>
        "Each direction changes one letter. A move goes any distance along a straight corridor, even past someone."
      </figcaption>
    </figure>
    <shortcuts.Sheet class="wide-only" commands={keys.commands}/>
  </dialog.Dialog>
}

view Compass() {
  <svg
    viewBox="0 0 400 130"
    role="img"
    aria-label="CAT leads across to BAT and HAT, down and left to COT, and down and right to CAP"
  >
    <path d="M340 24 H130 L82 106 M130 24 L178 106"/>
    <Sample word="CAT" x={130} y={24}/>
    <Sample word="BAT" x={235} y={24}/>
    <Sample word="HAT" x={340} y={24}/>
    <Sample word="COT" x={82} y={106}/>
    <Sample word="CAP" x={178} y={106}/>
    <text class="note" x="287" y="60">"first letter"</text>
    <text class="note" x="50" y="68">"middle letter"</text>
    <text class="note" x="204" y="76">"last letter"</text>
  </svg>
}

view Sample(word: Str, x: Int, y: Int) {
  <rect x={x - 30} y={y - 15} width="60" height="30" rx="8"/>
  <text class="word" x={x} y={y + 7}>{word}</text>
}
