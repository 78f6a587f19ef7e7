import widgets/dialog
import widgets/toasts
import widgets/tooltips
import ./keys
import ./rules/notebook { Notebook, are_only_rains_after }
import ./state
import ./views/almanac { Calendar, Weather, agrees_to_clear }
import ./views/guest_book { GuestBook }
import ./views/help { Help }
import ./views/hillside { Hillside }
import ./views/postcard { Postcard }
import ./views/shed { Shed }
import ./views/tester_card { TesterCard }
import ./views/visitor_card { OwnHillCard, VisitorCard, agrees_to_go_back }

// A garden is only cleared if it's the very one that the gardener agreed to clear.
claim before state.start_over(cleared) {
  agrees_to_clear(cleared) returned true and dialog.confirm returned true
}

// Except by Undo, no use of a tool is erased unless the gardener agreed, for that very diary.
claim before state.go_back(seen, count) {
  are_only_rains_after(seen, count)
    or (dialog.confirm returned true
      and (agrees_to_clear(seen) returned true or agrees_to_go_back(seen, count) returned true))
}

claim never uses Notebook.keep_moves except [state.undo, state.go_back]

view Page() {
  <div class="page" on.keydown={keys.press_on_page(event)}>
    <header>
      <h1>"The " <em>"Hydrangea"</em> " Hillside"</h1>
      <GuestBook/>
      <Help/>
      <Postcard/>
    </header>
    <main class="stage">
      <Hillside/>
      <div class="almanac"><Calendar/><Weather/></div>
      <Shed/>
    </main>
    <aside>
      if state.visitor is some(visitor) { <VisitorCard visitor={visitor}/> } else { <OwnHillCard/> }
      <TesterCard/>
    </aside>
    <dialog.ConfirmDialog/>
    <toasts.ToastList/>
    <tooltips.Tooltips/>
  </div>
}
