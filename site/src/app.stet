import ./board { Board }
import ./game
import ./hint { Hint }
import ./planner { Planner }

view Page() {
  <main>
    <header>
      <h1>"The Goat Mows Here"</h1>
      <p>"She eats all she can reach. Spare the tulips."</p>
    </header>
    <div class="garden"><Board/><Hint/></div>
    <aside>
      <hgroup><h2>{game.level.title}</h2><p>{game.level.advice}</p></hgroup>
      <Planner/>
    </aside>
  </main>
}
