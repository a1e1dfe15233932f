// Shows the draft's address, to copy and send to a friend.
import browser
import widgets/dialog
import ./made/code
import ./made/design { Advice, Design }
import ./notice

pub view ShareButton(made: Design, has_way_up: Bool) {
  // It's a copy, so the address that's showing stays put if another tab changes the draft.
  var offer: Offer? = none

  fn share() {
    text = code.share(made) else panic("a draft with no way up can't be shared")
    @offer = Offer {
      name: made.name,
      advice: made.advice,
      address: "{window.origin}{window.location.pathname}?made={text}",
    }
  }

  <button disabled={not has_way_up} on.click={share()}>"Share"</button>
  if @offer is some(shown) { <ShareDialog offer={shown} on.close={@offer = none}/> }
}

data Offer { name: Text, advice: Advice?, address: Text }

view ShareDialog(offer: Offer, on.close) {
  var outcome = ""

  action copy_address() {
    skip if running

    is_copied = await Clipboard.write(offer.address)
    @outcome = if is_copied {
      "Copied."
    } else {
      "This browser wouldn't copy it, so select it and copy it yourself."
    }
  }

  <dialog.Dialog class="share" aria-label="Share this tower" on.close={on.close()}>
    <h2>{offer.name}</h2>
    if offer.advice is some(advice) { <p class="offered-advice">{advice}</p> }
    <p>
      "This address holds the whole tower, and nothing of your stair. It stays the same puzzle, "
      "whatever you do to the draft."
    </p>
    <textarea aria-label="Address" readonly value={offer.address}></textarea>
    <notice.InDialog/>
    <p role="status">{@outcome}</p>
    <footer>
      <button on.click={on.close()}>"Done"</button>
      <button class="primary" autofocus on.click={copy_address()}>"Copy the address"</button>
    </footer>
  </dialog.Dialog>
}
