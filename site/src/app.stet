// Unmarked Jars at the Well: a pouring riddle in which the jars' sizes have to be deduced first.
import ./book { LedgerBook }
import ./hand
import ./scene { Scene }
import ./session
import ./tags { JarTags }

view Page() {
  <div class="page light">
    <h1>"Unmarked Jars at the Well"</h1>
    <main class="camp">
      <div class="yard">
        <Message/>
        <Scene game={session.game}/>
        <JarTags game={session.game}/>
      </div>
      <div class="desk">
        <LedgerBook game={session.game}/>
      </div>
    </main>
  </div>
}

view Message() {
  <p class="message" role="status">
    if hand.lacks_jar {
      "Pick up a jar first, and then choose where to take it."
    } else {
      {session.message}
    }
  </p>
}
