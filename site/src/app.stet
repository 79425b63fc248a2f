import widgets/tooltips { Tooltips }
import ./board { Board }
import ./chooser { Chooser }
import ./hint { Hint }
import ./panel { Panel }

view Page() {
  <main>
    <header>
      <h1>"The Goat Mows Here"</h1>
      <p>"She eats all she can reach. Spare the tulips."</p>
      <Chooser/>
    </header>
    <div class="garden"><Board/><Hint/></div>
    <Panel/>
    <Tooltips/>
  </main>
}
