// Stet's own notices, such as that storage is full. Left alone, they lie over the foot of the
// window, where the buttons are. So each screen gives them room of their own.
import notices { Notices }

pub view Messages() {
  <Notices class="messages"/>
  <Notices status class="messages"/>
}
