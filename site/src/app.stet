import widgets/dialog
import widgets/toasts
import widgets/tooltips
import ./views/almanac { Calendar, Weather }
import ./views/hillside { Hillside }
import ./views/shed { Shed }

view Page() {
  <div class="page">
    <header>
      <h1>"The " <em>"Hydrangea"</em> " Hillside"</h1>
    </header>
    <main class="stage">
      <Hillside/>
      <div class="almanac"><Calendar/><Weather/></div>
      <Shed/>
    </main>
    <dialog.ConfirmDialog/>
    <toasts.ToastList/>
    <tooltips.Tooltips/>
  </div>
}
