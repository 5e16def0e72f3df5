// Unmarked Jars at the Well: a pouring riddle in which the jars' sizes have to be deduced first.
import ./scene { Scene }
import ./session
import ./tags { JarTags }

view Page() {
  <div class="page light">
    <h1>"Unmarked Jars at the Well"</h1>
    <main class="yard">
      <p class="message" role="status">{session.message}</p>
      <Scene game={session.game}/>
      <JarTags game={session.game}/>
    </main>
  </div>
}
