// The button that brings a card forward, from either of the lists that it may be in.
import ../rules/outlook { NowState }
import ../rules/script { Id }
import ../state/session

pub view NowButton(inject: Id, title: Str, state: NowState) {
  if state is :absent { return }
  <button
    class="small end"
    aria-label="Now: {title}"
    disabled={state is :disabled}
    on.click={session.play(:bring_forward(inject))}
  >
    "Now"
  </button>
}
