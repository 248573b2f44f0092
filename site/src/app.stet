import widgets/toasts

import ./screens/dressing { Dressing }

view Page() {
  <main class="light">
    <Dressing/>
    <toasts.ToastList/>
  </main>
}
