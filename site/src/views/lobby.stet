// What shows between meetings.
import ../desk

pub view Lobby() {
  <div class="row">
    <button class="primary" on.click={desk.call_to_order([])}>"Call to order"</button>
    <button on.click={desk.start_practice()}>"Try a practice meeting"</button>
  </div>
}
