// All that's saved, which every tab shares. A tab can miss what another has written here, so each
// change comes with the diary that the gardener was looking at.
import json { Json }
import ./game { Step }
import ./schedule { Change, Schedule, changes_from }
import ./season_laws { rains_in }
import ./timeline { Timeline }
import ./visitors { request_for }

// A garden is known by its title.
pub data Notebook {
  open: Text? = none,
  // The clicks that older pages saved. They stand in for a garden's journal until it has one.
  diaries: Map<Text, List<Step>> = Map(),
  journals: Map<Text, Journal> = Map(),
  pleased: List<Text> = [],
  // This notebook took the place of one that couldn't be read, and the page is still saying so.
  shows_loss: Bool = false,
}

pub Notebook is Json

// A save with a part that has no place in a notebook can't be read, since the next save would drop
// that part.
pub fn read_notebook(text: Str) -> Notebook? {
  // Nothing is left out of what's read, but a byte-order mark.
  claim if result is some(notebook) { json.means_strictly(json.unmarked(text), notebook) }

  // Whatever this page writes opens as it was.
  claim every notebook: Notebook {
    if json.spells(text, notebook) { result == notebook }
  }

  json.decode_strict<Notebook>(text) catch _ { return none }
}

// The changes that were made in a garden, in order, and the season that's shown.
pub data Journal { changes: List<Change>, season: Size }
pub Journal is Json

// It leaves out the season that's shown, since going to another is no change.
pub data Diary { title: Text, changes: List<Change> }

pub fn Notebook.diary(self, title: Str) -> Diary {
  claim result.title == title
  claim if @journals.get(title) is some(journal) {
    result.changes == journal.changes
  } else {
    result.changes == changes_from(request_for(title), @diaries.get(title) else [])
  }

  if @journals.get(title) is some(journal) { return Diary { title, changes: journal.changes } }
  Diary { title, changes: changes_from(request_for(title), @diaries.get(title) else []) }
}

// An older save opens at its last season.
pub fn Notebook.season(self, title: Str) -> Size {
  if @journals.get(title) is some(journal) { return journal.season }
  (@diaries.get(title) else []).count(step => step == :rain)
}

// Returns false if the diary isn't as it was seen.
pub fn Notebook.add_change(edit self, seen: Diary, change: Change) -> Bool {
  // A change, and any rosette that it won, is only saved in the garden that it was judged in.
  claim result == ((old self).diary(seen.title) == seen)
  claim if result {
    @diary(seen.title).changes == seen.changes + [change]
      and is_rosette_fair(old self, self, seen.title)
  } else {
    self == old self
  }

  claim are_others_kept(old self, self, seen.title)

  if @diary(seen.title) != seen { return false }
  season = season_of(change, seen.changes) + if change == :rain { 1 } else { 0 }
  @write(seen.title, Journal { changes: seen.changes + [change], season })
  true
}

// This erases nothing, so it doesn't matter what the gardener had seen.
pub fn Notebook.show_season(edit self, title: Str, season: Size) {
  claim @diary(title) == (old self).diary(title) and @season(title) == season
  claim is_rosette_fair(old self, self, title) and are_others_kept(old self, self, title)

  @write(title, Journal { changes: @diary(title).changes, season })
}

// Goes back to a diary's first changes, and to the season in which the next was made. Returns false
// if it isn't as it was seen.
pub fn Notebook.keep_changes(edit self, seen: Diary, count: Size) -> Bool {
  require count <= seen.changes.size

  // No change is erased that the gardener hasn't seen.
  claim result == ((old self).diary(seen.title) == seen)
  claim if result { @diary(seen.title).changes == seen.changes[..count] } else { self == old self }

  claim if result and seen.changes.get(count) is some(undone) {
    @season(seen.title) == match undone {
      :add(made_in, _) | :strike(made_in, _) => made_in
      :rain => rains_in(seen.changes[..count])
    }
  }

  claim @pleased == old @pleased and are_others_kept(old self, self, seen.title)

  if @diary(seen.title) != seen { return false }
  changes = seen.changes[..count]
  season = if seen.changes.get(count) is some(undone) { season_of(undone, changes) } else { 0 }
  @journals[seen.title] = Journal { changes, season }
  true
}

// The season that a change was made in. For a rain, that was the last.
fn season_of(change: Change, earlier: [Change]) -> Size {
  match change {
    :add(season, _) | :strike(season, _) => season
    :rain => earlier.count(it => it == :rain)
  }
}

fn Notebook.write(edit self, title: Str, take journal: Journal) {
  if shows_pleasure(title, journal) and not @pleased.has(title) { @pleased.push(title) }
  @journals[title] = journal
}

fn shows_pleasure(title: Str, journal: Journal) -> Bool {
  claim if Schedule(journal.changes) returns schedule and request_for(title) returns asked {
    if Timeline(asked, schedule, journal.season) returns timeline {
      result == (timeline.shown.game.verdict == :pleased)
    }
  }

  request = request_for(title)

  // Nobody visits the gardener's own hill, which may be centuries old.
  not request.is_free()
    and Timeline(request, Schedule(journal.changes), journal.season).shown.game.verdict == :pleased
}

// No rosette is lost, and one is won just if the season that's now shown has its visitor pleased.
spec fn is_rosette_fair(before: Notebook, after: Notebook, changed: Str) -> Bool {
  after.journals.get(changed) is some(journal) and every title: Text {
    after.pleased.has(title)
      == (before.pleased.has(title) or (title == changed and shows_pleasure(changed, journal)))
  }
}

spec fn are_others_kept(before: Notebook, after: Notebook, changed: Str) -> Bool {
  after.diaries == before.diaries and every title: Text {
    title == changed or after.journals.get(title) == before.journals.get(title)
  }
}
