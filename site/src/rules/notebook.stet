// All that's saved, which every tab shares. A tab can miss what another has written here, so each
// change comes with the journal that the gardener was looking at.
import json { Json }
import ./schedule { Change, Schedule, changes_from }
import ./season_laws { rains_in }
import ./step { Step }
import ./timeline { Timeline }
import ./visitors { request_for }

// A garden is known by its title.
pub data Notebook {
  open: Text? = none,
  // The steps that older pages saved. They stand in for a garden's journal until it has one.
  older_steps: Map<Text, List<Step>> = Map(),
  journals: Map<Text, SavedJournal> = Map(),
  pleased: List<Text> = [],
  // This notebook took the place of one that couldn't be read, and the page has to go on saying so.
  owes_warning: Bool = false,
}

pub Notebook is Json {
  older_steps as "diaries"
  owes_warning as "shows_loss"
}

// A save with a part that has no place in a notebook can't be read, since the next save would drop
// that part.
pub fn read_notebook(text: Str) -> Notebook? {
  // Nothing is left out of what's read, but a byte-order mark.
  claim if result is some(notebook) { json.means_strictly(json.unmarked(text), notebook) }

  // Whatever this page writes opens as it was.
  claim every notebook: Notebook {
    if json.spells(text, notebook) { result == notebook }
  }

  json.decode_strict<Notebook>(text) catch _ { return none }
}

// The changes that were made in a garden, in order. Going to another season isn't one.
pub data Journal { title: Text, changes: List<Change> }

// A journal is saved under its title, with the season that's shown.
pub data SavedJournal { changes: List<Change>, season: Size }
pub SavedJournal is Json

pub fn Notebook.journal(self, title: Str) -> Journal {
  claim result.title == title
  claim if @journals.get(title) is some(saved) {
    result.changes == saved.changes
  } else {
    result.changes == changes_from(request_for(title), @older_steps.get(title) else [])
  }

  if @journals.get(title) is some(saved) { return Journal { title, changes: saved.changes } }
  Journal { title, changes: changes_from(request_for(title), @older_steps.get(title) else []) }
}

// An older save opens at its last season.
pub fn Notebook.season(self, title: Str) -> Size {
  if @journals.get(title) is some(saved) { return saved.season }
  (@older_steps.get(title) else []).count(step => step == :rain)
}

// Returns false if the journal isn't as it was seen.
pub fn Notebook.add_change(edit self, seen: Journal, change: Change) -> Bool {
  // A change, and any rosette that it won, is only saved in the garden that it was judged in.
  claim result == ((old self).journal(seen.title) == seen)
  claim if result {
    @journal(seen.title).changes == seen.changes + [change]
      and is_rosette_fair(old self, self, seen.title)
  } else {
    self == old self
  }

  claim are_others_kept(old self, self, seen.title)

  if @journal(seen.title) != seen { return false }
  season = season_of(change, seen.changes) + if change == :rain { 1 } else { 0 }
  @write(seen.title, SavedJournal { changes: seen.changes + [change], season })
  true
}

// This erases nothing, so it doesn't matter what the gardener had seen.
pub fn Notebook.show_season(edit self, title: Str, season: Size) {
  claim @journal(title) == (old self).journal(title) and @season(title) == season
  claim is_rosette_fair(old self, self, title) and are_others_kept(old self, self, title)

  @write(title, SavedJournal { changes: @journal(title).changes, season })
}

// Goes back to a journal's first changes, and to the season in which the next was made. Returns
// false if it isn't as it was seen.
pub fn Notebook.keep_changes(edit self, seen: Journal, count: Size) -> Bool {
  require count <= seen.changes.size

  // No change is erased that the gardener hasn't seen.
  claim result == ((old self).journal(seen.title) == seen)
  claim if result {
    @journal(seen.title).changes == seen.changes[..count]
  } else {
    self == old self
  }

  claim if result and seen.changes.get(count) is some(undone) {
    @season(seen.title) == match undone {
      :add(made_in, _) | :strike(made_in, _) => made_in
      :rain => rains_in(seen.changes[..count])
    }
  }

  claim @pleased == old @pleased and are_others_kept(old self, self, seen.title)

  if @journal(seen.title) != seen { return false }
  changes = seen.changes[..count]
  season = if seen.changes.get(count) is some(undone) { season_of(undone, changes) } else { 0 }
  @journals[seen.title] = SavedJournal { changes, season }
  true
}

// The season that a change was made in. For a rain, that was the last.
fn season_of(change: Change, earlier: [Change]) -> Size {
  match change {
    :add(season, _) | :strike(season, _) => season
    :rain => earlier.count(it => it == :rain)
  }
}

fn Notebook.write(edit self, title: Str, take saved: SavedJournal) {
  if shows_pleasure(title, saved) and not @pleased.has(title) { @pleased.push(title) }
  @journals[title] = saved
}

fn shows_pleasure(title: Str, saved: SavedJournal) -> Bool {
  claim if Schedule(saved.changes) returns schedule and request_for(title) returns asked {
    if Timeline(asked, schedule, saved.season) returns timeline {
      result == (timeline.shown.game.verdict == :pleased)
    }
  }

  request = request_for(title)

  // Nobody visits the gardener's own hill, which may be centuries old.
  not request.is_free()
    and Timeline(request, Schedule(saved.changes), saved.season).shown.game.verdict == :pleased
}

// No rosette is lost, and one is won just if the season that's now shown has its visitor pleased.
spec fn is_rosette_fair(before: Notebook, after: Notebook, changed: Str) -> Bool {
  after.journals.get(changed) is some(saved) and every title: Text {
    after.pleased.has(title)
      == (before.pleased.has(title) or (title == changed and shows_pleasure(changed, saved)))
  }
}

spec fn are_others_kept(before: Notebook, after: Notebook, changed: Str) -> Bool {
  after.older_steps == before.older_steps and every title: Text {
    title == changed or after.journals.get(title) == before.journals.get(title)
  }
}
