// The words that stay for as long as any play isn't saved.
import ./save

pub view Unsaved() {
  if save.is_unsaved {
    <p class="unsaved" role="alert">
      <b>"Your play isn’t saved."</b>" "<span>"Storage is full or blocked."</span>
    </p>
  }
}
