// Unmarked Jars at the Well: a pouring riddle in which the jars' sizes have to be deduced first.
import ./route { Well }
import ./scene { Scene }

live game = Well.gate.deal(Well.gate.first_seed)

view Page() {
  <div class="page light">
    <h1>"Unmarked Jars at the Well"</h1>
    <Scene game={@game}/>
  </div>
}
