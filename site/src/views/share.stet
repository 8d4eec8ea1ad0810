// Passing on the player's line.
import browser
import icons { Icon }
import widgets/dialog { Dialog }
import widgets/toasts
import ../state/game
import ../state/sharing { Copier }

pub view ShareButton() {
  var uncopied_link: Text? = none

  fn share() {
    link = sharing.link_to_line()
    if await Copier.copy_text(link) is :copied {
      toasts.show("Link copied. It opens this map, with your line.", kind: :success)
    } else {
      @uncopied_link = link
    }
  }

  <button class="share" disabled={game.round.line.is_empty()} on.click={await share()}>
    <Icon name={icons.share_2}/>"Share my line"
  </button>
  if @uncopied_link is some(link) {
    <CopyByHand link={link} on.close={@uncopied_link = none}/>
  }
}

view CopyByHand(link: Str, on.close) {
  <Dialog aria-label="Copy the link by hand" on.close={on.close()}>
    <div class="by-hand">
      <h2>"Copy the link by hand"</h2>
      <p>"The link couldn't be copied for you. It takes all of this to open your line."</p>
      <textarea
        aria-label="Link to your line"
        readonly
        autofocus
        value={link}
        on.mount={element.select()}
      ></textarea>
      <button class="primary" on.click={on.close()}>"Back to the map"</button>
    </div>
  </Dialog>
}
