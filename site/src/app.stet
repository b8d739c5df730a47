import widgets/dialog
import widgets/toasts
import ./rules/choices { Choices }
import ./views/overview { Overview }

// A canceled meeting never comes back without a yes.
claim before Choices.revive(_, _, _) { dialog.confirm returned true }

view Page() {
  <div class="page">
    <header class="masthead"><h1>"Repeating Calendars Compared"</h1></header>
    <main><Overview/></main>
    <dialog.ConfirmDialog/>
    <toasts.ToastList/>
  </div>
}
