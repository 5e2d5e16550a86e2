import ./picture { Picture }
import ./session

view Page() {
  <main class="light"><Picture scene={session.scene}></Picture></main>
}
