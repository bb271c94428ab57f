// The button that brings a card forward, from either of the lists that it may be in.
import ../rules/script { Id }
import ../state/session

pub view NowButton(inject: Id, title: Str, ...button) {
  <button
    class="small end"
    aria-label="Now: {title}"
    on.click={session.play(:bring_forward(inject))}
    ...
  >
    "Now"
  </button>
}
