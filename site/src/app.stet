// Unmarked Jars at the Well: a pouring riddle in which the jars' sizes have to be deduced first.
import widgets/dialog
import widgets/tabs
import widgets/toasts
import widgets/tooltips
import ./book { LedgerBook }
import ./help { Help }
import ./keys
import ./message { Message }
import ./old_saves
import ./saving
import ./scene { Scene }
import ./score { Farewell, ScoreBar }
import ./session
import ./slate { Slate }
import ./sound { SoundSwitch }
import ./tags { JarTags }
import ./trail { Trail }

task mend_old_saves { old_saves.give_back_stars() }

view Page() {
  <div
    class="page"
    class.light={session.well.light == :day}
    class.dark={session.well.light == :night}
    on.keydown={keys.press(event)}
  >
    <Masthead/>
    <Trail/>
    <main>
      <tabs.Panel id="wells" class="panel">
        <Camp key={session.deal}/>
      </tabs.Panel>
    </main>
    if saving.has_notice { <UnsavedNotice/> }
    <dialog.ConfirmDialog/>
    <toasts.ToastList/>
    <tooltips.Tooltips/>
  </div>
}

view Masthead() {
  <header class="masthead">
    <hgroup>
      <h1>"Unmarked Jars at the Well"</h1>
      <p>"Deduce each jar's size. Then water the camels."</p>
    </hgroup>
    <SoundSwitch/>
    <Help/>
  </header>
}

view UnsavedNotice() {
  <div class="unsaved" role="alert">
    <p>"Your changes couldn't be saved on this device."</p>
    <button class="small" on.click={saving.dismiss_notice()}>"Dismiss"</button>
  </div>
}

view Camp() {
  <div class="camp">
    <div class="yard">
      <Message game={session.game}/>
      <Scene game={session.game}/>
      if session.game.is_won() { <Farewell/> } else { <JarTags game={session.game}/> }
    </div>
    <div class="desk">
      <ScoreBar/>
      if session.game.known_jars() is none { <Slate game={session.game}/> }
      <LedgerBook game={session.game}/>
    </div>
  </div>
}
