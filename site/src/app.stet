// The page's frame. The rules are in rules/, the state is in game.stet and the parts are in views/.
import ./views/panel { Panel }
import ./views/stage { Stage }

view Page() {
  <div class="page dark">
    <header>
      <h1>"The Reluctant Speaker"</h1>
    </header>
    <main>
      <Stage/>
      <Panel/>
    </main>
  </div>
}
