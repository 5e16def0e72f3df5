// The button that explains the game.
import icons { Icon }
import widgets/dialog
import widgets/shortcuts
import ./keys

pub view Help() {
  var is_open = false

  <button class="ghost small" aria-label="How to play" on.click={@is_open = true}>
    <Icon name={icons.circle_help}/><span class="wide-only">"How to play"</span>
  </button>
  if @is_open {
    <dialog.Dialog class="help" aria-label="The rules" on.close={@is_open = false}>
      <header>
        <h2>"How to play"</h2>
        <button class="ghost icon" aria-label="Close" on.click={@is_open = false}>
          <Icon name={icons.x}/>
        </button>
      </header>
      <Rules/>
      <h3>"Keys"</h3>
      <shortcuts.Sheet commands={keys.commands}/>
    </dialog.Dialog>
  }
}

view Rules() {
  <p>
    "The caravan's jars have lost their markings. Each takes a whole number of liters, but only "
    "the smallest has a known size. Their shapes tell you nothing, and two may be the same size."
  </p>
  <h3>"First, find the sizes"</h3>
  <p>
    "Drag a jar, or press it and then press where it should go. The well fills it, the palm takes "
    "what you don't want, and another jar takes all that fits."
  </p>
  <p>
    "A pour ends when one jar runs dry, the other brims, or both happen at once. The ledger writes "
    "down what that means, with B for the size of Blue. If two 3-liter jarfuls go into Blue and "
    "leave room, then "<i>"B > 6"</i>". When one size is left, it's chalked on the jar."
  </p>
  <h3>"Reckon on the slate"</h3>
  <p>
    "The slate keeps just the clues that you need, each with its pour's number. They're made as "
    "simple as they can be, with the chalked sizes put in."
  </p>
  <p>
    "Suppose a size for a jar, and each clue that names it says whether it holds, or fails, or what "
    "is left of it. Each is judged alone, so putting them together is up to you. Supposing is free. "
    "Choose “?” to take a size back, or “Rub out” for all of them. By keyboard, tab to a jar's "
    "letter and use the arrows. The keys below rest until you tab away."
  </p>
  <h3>"Then, water the camels"</h3>
  <p>"Once every jar is chalked, bring each camel a jar that has exactly its ration."</p>
  <h3>"By night"</h3>
  <p>"You still get the statements, but you have to work out each size and chalk it yourself."</p>
  <p>
    "When a size that you suppose makes a clue fail by itself, “Strike out” on the slate strikes it "
    "in the ledger, and takes it back for your next try. That's free, and chalks nothing."
  </p>
  <h3>"Stars"</h3>
  <p>
    "Filling, emptying, pouring and serving each take a move, and so does a hint or a refused chalk "
    "mark. Par is what the guide needs, knowing no more than you. Match it for three stars, or take "
    "at most half as many again for two."
  </p>
}
