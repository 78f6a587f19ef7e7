// Going from one garden to another.
import ./answer
import ./hand
import ./rules/visitors { Visitor, visitors }
import ./saves
import ./state

pub live pleased = saves.notebook.pleased

// The next one who hasn't been pleased, going round to any who were skipped.
pub live next_visitor: Visitor? = {
  here = visitors.find_where(it => it.title == state.title) else 0
  (visitors[here..] + visitors[..here]).first_where(it => not @pleased.has(it.title))
}

pub fn open(title: Str) {
  saves.open(title)
  hand.put_tools_away()
  answer.hide()
}
