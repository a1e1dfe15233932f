// The rules in plain words, and the keyboard's shortcuts.
import widgets/dialog
import widgets/shortcuts { Command }
import ./ascent
import ./game/edits
import ./game/hints
import ./notice

type Action = climb | hint | undo | redo | help

var is_open = false
var listener = shortcuts.Listener()

live commands = [
  Command { id: Action.climb, label: "Send Pip up, or skip ahead", keys: "c" },
  Command { id: Action.hint, label: "Hint", keys: "h" },
  Command { id: Action.undo, label: "Undo", keys: "mod+z" },
  Command { id: Action.redo, label: "Redo", keys: "mod+shift+z" },
  Command { id: Action.help, label: "How to play", keys: "?" },
]

pub fn press(key: KeyEvent) {
  chosen = @listener.press(key, @commands) else return
  match chosen {
    :climb => if not key.repeat { ascent.start_or_skip() }
    :hint => hints.ask()
    :undo => edits.undo()
    :redo => edits.redo()
    :help => @is_open = true
  }
}

pub view Help() {
  <button class="ghost" on.click={@is_open = true}>"How to play"</button>
  if @is_open {
    <dialog.Dialog class="help" aria-label="How to play" on.close={@is_open = false}>
      <h2 tabindex="-1" autofocus>"How to play"</h2>
      <notice.InDialog/>
      <p>
        "Pip has to take breakfast to every balcony before noon. Thread clouds on to the pole to "
        "make her a stair. Each one rises by its thickness, and turns by its width, in slices. "
        "Eight slices make a full turn, and she crosses one a minute."
      </p>
      <dl class="rules">
        <dt>"Balconies"</dt>
        <dd>"Some slice of a step has to be level with each balcony, and in its direction."</dd>
        <dt>"Headroom"</dt>
        <dd>
          "Wherever Pip stands, even on the doorstep, she needs a gap below every step overhead. "
          "That includes steps that she won't reach, or that have melted."
        </dd>
        <dt>"Melting"</dt>
        <dd>
          "A cloud that's marked “till 11:48” can be stood on at 11:48, and is gone at 11:49."
        </dd>
        <dt>"Flipping"</dt>
        <dd>
          "Flip a lopsided cloud, and the stair winds the other way from there up. Unless it's the "
          "first step, the one below has to be one slice wide, and thick enough to leave headroom."
        </dd>
      </dl>
      <h3>"Making a tower"</h3>
      <dl class="rules">
        <dt>"The draft"</dt>
        <dd>
          "“Make a tower” opens the workshop, with a draft that begins as a copy of the tower you "
          "last played. It's kept in this browser, and Undo takes back any change."
        </dd>
        <dt>"Changing it"</dt>
        <dd>
          "Under Puzzle, set its name, up to ten clouds and four balconies, and Pip's gap and "
          "start. Under Stair, build and climb as on any tower. A new balcony hangs on your stair."
        </dd>
        <dt>"Advice"</dt>
        <dd>
          "Under the name you can put a nudge or a greeting, of up to 80 characters. Whoever opens "
          "your tower sees it under the title."
        </dd>
        <dt>"Ways up"</dt>
        <dd>
          "The workshop counts the winning stairs that have no step to spare. The fewer there "
          "are, the harder the tower."
        </dd>
        <dt>"Sharing"</dt>
        <dd>
          "Once there's a way up, Share gives you an address to send to a friend. It holds the "
          "whole tower and nothing of your stair, and later changes don't alter it."
        </dd>
      </dl>
      <shortcuts.Sheet commands={@commands}/>
      <footer>
        <button class="primary" on.click={@is_open = false}>"Back to the tower"</button>
      </footer>
    </dialog.Dialog>
  }
}
