import widgets/dialog
import widgets/toasts
import widgets/tooltips
import ./keys
import ./rules/notebook { Notebook }
import ./state
import ./views/almanac { Almanac, agrees_to_clear }
import ./views/guest_book { GuestBook }
import ./views/help { Help }
import ./views/hillside { Hillside }
import ./views/postcard { Postcard }
import ./views/shed { Shed }
import ./views/tester_card { TesterCard }
import ./views/uses { Uses }
import ./views/visitor_card { OwnHillCard, VisitorCard }

// A garden is only cleared if it's the very one that the gardener agreed to clear.
claim before state.start_over(cleared) {
  agrees_to_clear(cleared) returned true and dialog.confirm returned true
}

// Nothing else but Undo takes a change out of a journal.
claim never uses Notebook.keep_changes except [state.undo, state.start_over]

view Page() {
  <div class="page" on.keydown={keys.press_on_page(event)}>
    <header>
      <h1>"The " <em>"Hydrangea"</em> " Hillside"</h1>
      <GuestBook/>
      <Help/>
      <Postcard/>
    </header>
    <main class="stage">
      <Hillside/>
      <Almanac/>
      <Shed/>
    </main>
    <aside>
      if state.visitor is some(visitor) { <VisitorCard visitor={visitor}/> } else { <OwnHillCard/> }
      <TesterCard/>
      <Uses/>
    </aside>
    <dialog.ConfirmDialog/>
    <toasts.ToastList/>
    <tooltips.Tooltips/>
  </div>
}
