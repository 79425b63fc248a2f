import widgets/tooltips { Tooltips }
import ./board { Board }
import ./chooser { Chooser }
import ./commands
import ./game
import ./help { Help }
import ./hint { Hint }
import ./panel { Panel }

view Page() {
  <main on.keydown={commands.press(event)}>
    <header>
      <h1>"The Goat Mows Here"</h1>
      <b id="name" aria-hidden="true">{game.level.title}</b>
      <p>"She eats all she can reach. Spare the tulips."</p>
      <Chooser/>
    </header>
    <div class="garden"><Board/><Hint/></div>
    <Panel/>
    if commands.shows_help { <Help on.close={commands.close_help()}/> }
    <Tooltips/>
  </main>
}
